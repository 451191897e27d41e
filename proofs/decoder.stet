// The definitions and lemmas that the decoder's proofs use.

part of decoder

// What `shift_in` works out.
spec fn shifted(number: Int, bytes: [u8]) -> Int {
  last = bytes.last() else return number
  (shifted(number, bytes[..bytes.size - 1]) * 256 + last) % (1 << 64)
}

// Whether this decoder is the earlier one with these bytes added to its current stage.
spec fn Decoder.has_added(self, earlier: Decoder, bytes: [u8]) -> Bool {
  opaque
  identical(@stage, earlier.stage)
    and @left == earlier.left
    and identical(@cursor, earlier.cursor)
    and identical(@values, earlier.values)
    and @needed == earlier.needed - bytes.size
    and match @stage {
      :body => @body == earlier.body + bytes and @number == earlier.number
      :skipping => @body == earlier.body and @number == earlier.number
      else => @body == earlier.body and @number == shifted(earlier.number, bytes)
    }
}

proof fn adds_more(a: Decoder, b: Decoder, c: Decoder, bytes: [u8], byte: u8) {
  require b.has_added(a, bytes)

  about b.has_added(a, bytes), c.has_added(b, [byte])
  claim c.has_added(b, [byte]) == c.has_added(a, bytes + [byte])
}

proof fn adds_same(a: Decoder, b: Decoder, c: Decoder, bytes: [u8]) {
  require b.has_added(a, bytes), c.has_added(a, bytes)

  about b.has_added(a, bytes), c.has_added(a, bytes)
  claim identical(b, c)
}

// The outcome once the current stage has ended with this number or this body.
spec fn Decoder.outcome_after(
  self,
  layout: Layout,
  number: Int,
  body: [u8],
  rest: [u8],
) -> Outcome {
  coming = @cursor.coming(layout)
  match @stage {
    :record_prefix => {
      if number > layout.limit {
        :too_long(rest, number)
      } else {
        parse_fields(layout, coming, @tokens(), number, rest)
      }
    }
    :number => parse_fields(layout, coming, @tokens() + [Token.number(number)], @left, rest)
    :head if coming.size == 0 => :unfinished
    :head => match coming[0].shape {
      :count(limit, _) if number > limit => :too_many_items(rest, @left)
      :tag(case_count, _) if number >= case_count => :unknown_case(rest, @left)
      :number(_) | :count(_, _) | :tag(_, _) => {
        parse_fields(
          layout,
          fields_after(layout, coming, number),
          @tokens() + [Token.number(number)],
          @left,
          rest,
        )
      }
      :bytes(limit) => {
        if number > limit { return :too_long(rest, @left) }
        if number > @left { return :malformed(rest, @left) }
        if not (0 <= number <= rest.size) { return :unfinished }
        done = @tokens() + [Token.bytes(rest[..number])]
        parse_fields(layout, coming[1..], done, @left - number, rest[number..])
      }
    }
    :body => parse_fields(layout, coming, @tokens() + [Token.bytes(body)], @left, rest)
    else => parse(layout, rest)
  }
}

proof fn shifted_from_zero(bytes: [u8]) {
  require bytes.size <= 8

  about shifted(0, bytes)
  claim shifted(0, bytes) == big_endian(bytes)
}

proof fn shifted_twice(number: Int, first: [u8], second: [u8]) {
  claim shifted(shifted(number, first), second) == shifted(number, first + second)
}

// At the start of a record, a decoder's outcome is just what the format says.
pub proof fn fresh_decoder_parses(decoder: Decoder, layout: Layout, stream: [u8]) {
  require decoder.is_fresh()
  claim decoder.outcome(layout, stream) == parse(layout, stream)
}

proof fn adding_keeps_outcome(
  before: Decoder,
  after: Decoder,
  layout: Layout,
  piece: [u8],
  stream: [u8],
) {
  require after.has_added(before, piece), before.is_valid(), before.needed > 0
  claim after.outcome(layout, stream) == before.outcome(layout, piece + stream)

  if stream.size >= after.needed { shifted_twice(before.number, piece, stream[..after.needed]) }
}

proof fn adding_follows(before: Decoder, after: Decoder, layout: Layout, piece: [u8]) {
  require after.has_added(before, piece), before.is_valid(), before.needed > 0
  claim after.follows(before, layout, piece)
  claim after.needed == 0 or after.is_valid()

  prove every later: Stream {
    after.outcome(layout, later.bytes) == before.outcome(layout, piece + later.bytes)
  } by {
    adding_keeps_outcome(before, after, layout, piece, later.bytes)
  }
}

proof fn follows_on(a: Decoder, b: Decoder, c: Decoder, layout: Layout, first: [u8], second: [u8]) {
  require b.follows(a, layout, first), c.follows(b, layout, second)
  claim c.follows(a, layout, first + second)
}

// Once a record's fate is settled, no later byte changes it.
pub proof fn outcome_is_final(decoder: Decoder, layout: Layout, stream: [u8], later: [u8]) {
  spec outcome = decoder.outcome(layout, stream)
  claim outcome is :unfinished
    or decoder.outcome(layout, stream + later) == followed_by(outcome, later)

  if stream.size >= decoder.needed {
    (piece, rest) = (stream[..decoder.needed], stream[decoder.needed..])
    (done, left, number) = (decoder.tokens(), decoder.left, shifted(decoder.number, piece))
    prove (stream + later)[decoder.needed..] == rest + later
    parse_is_final(layout, rest, later)
    coming = decoder.cursor.coming(layout)
    fields_are_final(layout, coming, done, number, rest, later)
    fields_are_final(layout, coming, done + [Token.bytes(decoder.body + piece)], left, rest, later)
    fields_are_final(layout, coming, done + [Token.number(number)], left, rest, later)
    if coming.size > 0 {
      fields_are_final(
        layout,
        fields_after(layout, coming, number),
        done + [Token.number(number)],
        left,
        rest,
        later,
      )
      if 0 <= number <= rest.size {
        body = Token.bytes(rest[..number])
        fields_are_final(layout, coming[1..], done + [body], left - number, rest[number..], later)
      }
    }
  }
}
