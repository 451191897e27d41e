// The lemmas that the format's laws use.

part of format

spec fn longest_fields(layout: Layout, fields: [Field]) -> Int {
  fields.sum(field => longest_field(layout.variants.all, field.shape))
}

proof fn repeating_multiplies(layout: Layout, fields: [Field], count: Int) {
  require count >= 0
  claim longest_fields(layout, repeated(fields, count)) == count * longest_fields(layout, fields)

  if count > 0 { repeating_multiplies(layout, fields, count - 1) }
}

proof fn writing_out_keeps_the_limit(layout: Layout, parts: [Part]) {
  claim longest_fields(layout, fields_in(parts)) == longest_record(layout.variants.all, parts)

  if parts.size > 0 {
    prove parts == [parts[0]] + parts[1..]
    writing_out_keeps_the_limit(layout, parts[1..])
    if parts[0] is :array(_, size, item) {
      writing_out_keeps_the_limit(layout, item)
      repeating_multiplies(layout, fields_in(item), size)
    }
  }
}

proof fn no_case_is_longer(layout: Layout, cases: [List<Part>], tag: Int) {
  require 0 <= tag < cases.size
  claim longest_record(layout.variants.all, cases[tag]) <= longest_case(layout.variants.all, cases)

  if tag < cases.size - 1 { no_case_is_longer(layout, cases[..cases.size - 1], tag) }
}

proof fn field_is_within_limit(layout: Layout, fields: [Field], token: Token) {
  require fields.size > 0, fits(fields[0].shape, token)
  require longest_fields(layout, fields) <= u32.max_value()
  claim written_field(fields[0].shape, token).size
      + longest_fields(layout, after_token(layout, fields, token))
    <= longest_fields(layout, fields)

  if token is :number(number) {
    if fields[0].shape is :count(limit, parts) {
      writing_out_keeps_the_limit(layout, parts)
      repeating_multiplies(layout, fields_in(parts), number)
    }

    if fields[0].shape is :tag(_, variant) and layout.variants.all.get(variant) is some(found) {
      writing_out_keeps_the_limit(layout, layout.case(variant, number))
      if number < found.cases.size { no_case_is_longer(layout, found.cases, number) }
    }
  }
}

proof fn written_is_within_limit(layout: Layout, fields: [Field], tokens: [Token]) {
  require is_within_limits(layout, fields, tokens)
  require longest_fields(layout, fields) <= u32.max_value()
  decreases tokens.size
  claim written_fields(layout, fields, tokens).size <= longest_fields(layout, fields)

  if tokens.size > 0 {
    field_is_within_limit(layout, fields, tokens[0])
    written_is_within_limit(layout, after_token(layout, fields, tokens[0]), tokens[1..])
  }
}

proof fn field_is_read(
  layout: Layout,
  coming: [Field],
  done: [Token],
  token: Token,
  left: Int,
  rest: [u8],
) {
  require coming.size > 0, fits(coming[0].shape, token), left >= 0

  spec field = written_field(coming[0].shape, token)
  claim parse_fields(layout, coming, done, field.size + left, field + rest)
    == parse_fields(layout, after_token(layout, coming, token), done + [token], left, rest)
}

proof fn fields_are_read(
  layout: Layout,
  coming: [Field],
  done: [Token],
  tokens: [Token],
  later: [Field],
  left: Int,
  rest: [u8],
) {
  require fields_left(layout, coming, tokens) == later, left >= 0
  decreases tokens.size

  spec fields = written_fields(layout, coming, tokens)
  claim parse_fields(layout, coming, done, fields.size + left, fields + rest)
    == parse_fields(layout, later, done + tokens, left, rest)

  if tokens.size > 0 {
    others = written_fields(layout, after_token(layout, coming, tokens[0]), tokens[1..])
    field_is_read(layout, coming, done, tokens[0], others.size + left, others + rest)
    fields_are_read(
      layout,
      after_token(layout, coming, tokens[0]),
      done + [tokens[0]],
      tokens[1..],
      later,
      left,
      rest,
    )
  }
}

proof fn record_starts_with(
  layout: Layout,
  tokens: [Token],
  later: [Field],
  left: Int,
  rest: [u8],
) {
  spec fields = written_fields(layout, fields_in(layout.parts), tokens)

  require fields_left(layout, fields_in(layout.parts), tokens) == later
  require left >= 0, fields.size + left <= layout.limit

  claim parse(layout, big_endian_bytes(fields.size + left, 4) + fields + rest)
    == parse_fields(layout, later, tokens, left, rest)

  fields_are_read(layout, fields_in(layout.parts), [], tokens, later, left, rest)
}

// Fields that have all of their tokens can be followed by any others.
pub proof fn fields_join(
  layout: Layout,
  fields: [Field],
  tokens: [Token],
  later: [Field],
  others: [Token],
) {
  require is_within_limits(layout, fields, tokens)
  decreases tokens.size
  claim is_within_limits(layout, fields + later, tokens + others)
    == is_within_limits(layout, later, others)
  claim written_fields(layout, fields + later, tokens + others)
    == written_fields(layout, fields, tokens) + written_fields(layout, later, others)

  if tokens.size > 0 {
    prove after_token(layout, fields + later, tokens[0])
      == after_token(layout, fields, tokens[0]) + later
    fields_join(layout, after_token(layout, fields, tokens[0]), tokens[1..], later, others)
  }
}

// The first field's token and its size in the stream, if the stream has all of it.
spec fn first_token(coming: [Field], stream: [u8]) -> (Token, Int)? {
  shape = (try coming.first()).shape
  width = width_of(shape)
  if width > stream.size { return none }

  number = big_endian(stream[..width])
  if shape is not :bytes(_) { return (Token.number(number), width) }
  if width + number > stream.size { return none }
  (Token.bytes(stream[width..][..number]), width + number)
}

proof fn parsed_fields_fit(
  layout: Layout,
  coming: [Field],
  done: [Token],
  left: Int,
  stream: [u8],
) {
  decreases stream.size
  claim if parse_fields(layout, coming, done, left, stream) is :decoded(tokens, _) {
    done.is_prefix_of(tokens) and is_within_limits(layout, coming, tokens[done.size..])
  }

  if first_token(coming, stream) is some((token, size)) {
    parsed_fields_fit(
      layout,
      after_token(layout, coming, token),
      done + [token],
      left - size,
      stream[size..],
    )
  }
}

proof fn fields_end_at(layout: Layout, coming: [Field], done: [Token], left: Int, stream: [u8]) {
  require left >= 0
  decreases stream.size
  claim ends_at(parse_fields(layout, coming, done, left, stream), stream, left)

  if first_token(coming, stream) is some((token, size)) and size <= left {
    fields_end_at(
      layout,
      after_token(layout, coming, token),
      done + [token],
      left - size,
      stream[size..],
    )
  }
}

pub proof fn parse_is_final(layout: Layout, stream: [u8], later: [u8]) {
  spec outcome = parse(layout, stream)
  claim outcome is :unfinished or parse(layout, stream + later) == followed_by(outcome, later)

  if stream.size >= 4 {
    fields_are_final(
      layout,
      fields_in(layout.parts),
      [],
      big_endian(stream[..4]),
      stream[4..],
      later,
    )
  }
}

pub proof fn fields_are_final(
  layout: Layout,
  coming: [Field],
  done: [Token],
  left: Int,
  stream: [u8],
  later: [u8],
) {
  decreases stream.size

  spec outcome = parse_fields(layout, coming, done, left, stream)
  claim outcome is :unfinished
    or parse_fields(layout, coming, done, left, stream + later) == followed_by(outcome, later)

  if first_token(coming, stream) is some((token, size)) {
    fields_are_final(
      layout,
      after_token(layout, coming, token),
      done + [token],
      left - size,
      stream[size..],
      later,
    )
  }
}
