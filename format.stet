// What a stream means, said for the whole stream at once, with no buffers and no state. None of
// this is compiled: it's what the reader is proved against.

part proofs/format

import ./layout {
  Field, Layout, Part, Shape, Value, fields_after, fields_in, longest_field, longest_record,
  longest_case, repeated,
}

// Unlike a List, this can be of any size.
pub spec data Stream { bytes: List<u8> }

// What one field holds. It's a Value whose number or bytes can be of any size.
pub spec type Token = number(Int) | bytes(List<u8>)

pub spec fn as_tokens(values: [Value]) -> [Token] { values.map(value => as_token(value)) }

pub spec fn as_token(value: Value) -> Token {
  match value {
    :number(number) => :number(number)
    :bytes(bytes) => :bytes(bytes)
  }
}

// What becomes of the record at the front of a stream. `rest` is what hasn't been consumed by then.
// `left` is how many more bytes a refused record has, going by its length prefix.
pub spec type Outcome =
  | unfinished
  | decoded(tokens: List<Token>, rest: List<u8>)
  | too_long(rest: List<u8>, left: Int)
  | too_many_items(rest: List<u8>, left: Int)
  | unknown_case(rest: List<u8>, left: Int)
  | malformed(rest: List<u8>, left: Int)

pub spec fn parse(layout: Layout, stream: [u8]) -> Outcome {
  if stream.size < 4 { return :unfinished }
  length = big_endian(stream[..4])
  if length > layout.limit { return :too_long(stream[4..], length) }
  parse_fields(layout, fields_in(layout.parts), [], length, stream[4..])
}

// Parses the fields that are `coming`, which have to take up exactly `left` bytes.
pub spec fn parse_fields(
  layout: Layout,
  coming: [Field],
  done: [Token],
  left: Int,
  stream: [u8],
) -> Outcome {
  decreases stream.size

  if coming.size == 0 {
    return if left == 0 { :decoded(done, stream) } else { :malformed(stream, left) }
  }

  width = width_of(coming[0].shape)
  if width > left { return :malformed(stream, left) }
  if width > stream.size { return :unfinished }

  (number, after, rest) = (big_endian(stream[..width]), left - width, stream[width..])
  match coming[0].shape {
    :count(limit, _) if number > limit => :too_many_items(rest, after)
    :tag(case_count, _) if number >= case_count => :unknown_case(rest, after)
    :number(_) | :count(_, _) | :tag(_, _) => {
      parse_fields(
        layout,
        fields_after(layout, coming, number),
        done + [Token.number(number)],
        after,
        rest,
      )
    }
    :bytes(limit) => {
      if number > limit { return :too_long(rest, after) }
      if number > after { return :malformed(rest, after) }
      if number > rest.size { return :unfinished }
      parse_fields(
        layout,
        coming[1..],
        done + [Token.bytes(rest[..number])],
        after - number,
        rest[number..],
      )
    }
  }
}

// Each field starts with a number of this many bytes.
pub spec fn width_of(shape: Shape) -> Int {
  match shape {
    :number(width) => width
    :bytes(_) | :count(_, _) => 4
    :tag(_, _) => 1
  }
}

// Parses the record that starts once `count` bytes have been passed over.
pub spec fn parse_after(layout: Layout, count: Int, stream: [u8]) -> Outcome {
  if 0 <= count <= stream.size { parse(layout, stream[count..]) } else { :unfinished }
}

// The same outcome, in a stream that goes on with these bytes.
pub spec fn followed_by(outcome: Outcome, later: [u8]) -> Outcome {
  match outcome {
    :unfinished => :unfinished
    :decoded(tokens, rest) => :decoded(tokens, rest + later)
    :too_long(rest, left) => :too_long(rest + later, left)
    :too_many_items(rest, left) => :too_many_items(rest + later, left)
    :unknown_case(rest, left) => :unknown_case(rest + later, left)
    :malformed(rest, left) => :malformed(rest + later, left)
  }
}

// A record as a producer writes it.
pub spec fn written(layout: Layout, tokens: [Token]) -> [u8] {
  fields = written_fields(layout, fields_in(layout.parts), tokens)
  big_endian_bytes(fields.size, 4) + fields
}

pub spec fn written_fields(layout: Layout, fields: [Field], tokens: [Token]) -> [u8] {
  decreases tokens.size

  if fields.size == 0 or tokens.size == 0 { return [] }
  written_field(fields[0].shape, tokens[0])
    + written_fields(layout, after_token(layout, fields, tokens[0]), tokens[1..])
}

spec fn written_field(shape: Shape, token: Token) -> [u8] {
  match token {
    :number(number) => if number >= 0 { big_endian_bytes(number, width_of(shape)) } else { [] }
    :bytes(bytes) => big_endian_bytes(bytes.size, 4) + bytes
  }
}

spec fn after_token(layout: Layout, fields: [Field], token: Token) -> [Field] {
  fields_after(layout, fields, if token is :number(number) { number } else { 0 })
}

// The fields that are still to come after these tokens, if each of them fits its own.
pub spec fn fields_left(layout: Layout, fields: [Field], tokens: [Token]) -> [Field]? {
  decreases tokens.size

  if tokens.size == 0 { return fields }
  if fields.size == 0 or not fits(fields[0].shape, tokens[0]) { return none }
  fields_left(layout, after_token(layout, fields, tokens[0]), tokens[1..])
}

// Whether each field has one token that fits it, including those that a count or a tag brings in.
pub spec fn is_within_limits(layout: Layout, fields: [Field], tokens: [Token]) -> Bool {
  fields_left(layout, fields, tokens) is some(left) and left.size == 0
}

spec fn fits(shape: Shape, token: Token) -> Bool {
  match shape {
    :number(width) => token is :number(number) and 0 <= number < pow256(width)
    :bytes(limit) => token is :bytes(bytes) and bytes.size <= limit
    :count(limit, _) => token is :number(count) and 0 <= count <= limit
    :tag(case_count, _) => token is :number(tag) and 0 <= tag < min(case_count, 256)
  }
}

// A record that's within its fields' limits is never refused. It's read exactly as it was written,
// and what comes after it is left for the next one.
pub proof fn what_is_written_is_read(layout: Layout, tokens: [Token], rest: [u8]) {
  require layout.limit == longest_record(layout.variants.all, layout.parts)
  require is_within_limits(layout, fields_in(layout.parts), tokens)
  claim parse(layout, written(layout, tokens) + rest) == :decoded(tokens, rest)

  writing_out_keeps_the_limit(layout, layout.parts)
  written_is_within_limit(layout, fields_in(layout.parts), tokens)
  record_starts_with(layout, tokens, [], 0, rest)
}

// Wherever an unknown tag or a count over its limit stands, if all is well before it, the record is
// refused as soon as that has been consumed. `left` is how much more the record's prefix promises.
pub proof fn a_bad_tag_or_count_is_refused(
  layout: Layout,
  tokens: [Token],
  coming: [Field],
  number: Int,
  left: Int,
  rest: [u8],
) {
  require fields_left(layout, fields_in(layout.parts), tokens) == coming, coming.size > 0, left >= 0

  spec width = width_of(coming[0].shape)

  require 0 <= number < pow256(width)

  spec fields =
    written_fields(layout, fields_in(layout.parts), tokens) + big_endian_bytes(number, width)

  require fields.size + left <= layout.limit

  spec outcome = parse(layout, big_endian_bytes(fields.size + left, 4) + fields + rest)
  claim if coming[0].shape is :tag(case_count, _) and number >= case_count {
    outcome == :unknown_case(rest, left)
  }

  claim if coming[0].shape is :count(limit, _) and number > limit {
    outcome == :too_many_items(rest, left)
  }

  record_starts_with(layout, tokens, coming, width + left, big_endian_bytes(number, width) + rest)
}

// Whatever the stream holds, no record is decoded with a field that's over its limit.
pub proof fn what_is_read_is_within_limits(layout: Layout, stream: [u8]) {
  claim if parse(layout, stream) is :decoded(tokens, _) {
    is_within_limits(layout, fields_in(layout.parts), tokens)
  }

  if stream.size >= 4 {
    parsed_fields_fit(layout, fields_in(layout.parts), [], big_endian(stream[..4]), stream[4..])
  }
}

// A record ends where its length prefix says, whatever is in it. So one that's decoded takes no
// byte of the next, and passing over what's left of one that's refused leads to the next.
pub proof fn a_record_ends_where_it_says(layout: Layout, stream: [u8]) {
  require stream.size >= 4
  claim ends_at(parse(layout, stream), stream, 4 + big_endian(stream[..4]))

  fields_end_at(layout, fields_in(layout.parts), [], big_endian(stream[..4]), stream[4..])
}

spec fn ends_at(outcome: Outcome, stream: [u8], end: Int) -> Bool {
  match outcome {
    :unfinished => stream.size < end
    :decoded(_, rest) => 0 <= end <= stream.size and rest == stream[end..]
    :too_long(rest, left)
      | :too_many_items(rest, left)
      | :unknown_case(rest, left)
      | :malformed(rest, left) =>
        0 <= left <= end and end - left <= stream.size and rest == stream[end - left..]
  }
}
