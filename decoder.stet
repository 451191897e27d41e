// Splits a stream of bytes into the values of a record's fields. It can stop after any byte and
// carry on later, so it never has to gather a record in one place first.

part proofs/decoder

import ./cursor { Cursor }
import ./format {
  Token, Outcome, Stream, fields_are_final, followed_by, as_tokens, parse, parse_after,
  parse_fields, parse_is_final,
}
import ./layout { Layout, Value, fields_after, prefix_size }
import ./refusal { Refusal }

pub type Stage =
  // What a decoder can be in the middle of reading. A head is a field's length, count or tag, and a
  // body is the bytes of a text or a list.
  | record_prefix
  | number
  | head
  | body
  // It's passing over the rest of a refused record.
  | skipping
  // It has stopped.
  | complete
  | refused(Refusal)

pub type Decoder {
  pub readonly stage: Stage = :record_prefix,

  // The bytes that the current stage still needs, which is 0 only when the decoder has stopped.
  needed: u64 = prefix_size,

  // The bytes of the record that come after the current stage.
  pub readonly left: u64 = 0,

  // It's at the field whose head is being read, or past one whose number or body is.
  cursor: Cursor = Cursor.new(),

  // What has arrived in the current stage. A body is the very list that the record will own.
  number: u64 = 0,
  body: List<u8> = [],

  // The fields that are finished. Once the record is complete, its reader moves their lists out.
  pub values: List<Value> = [],
}
  claim if @stage is :complete { @left == 0 }

pub fn Decoder.new() -> Decoder {
  claim result.is_fresh()

  Decoder {}
}

pub fn Decoder.has_stopped(self) -> Bool { @needed == 0 }

pub fn Decoder.is_between_records(self) -> Bool {
  @stage is :record_prefix and @needed == prefix_size
}

// Gets ready for a record that starts at the next byte.
pub fn Decoder.restart(edit self) {
  claim @is_fresh()

  @stage = :record_prefix
  @needed = prefix_size
  @left = 0
  @number = 0
  @cursor.restart()
  @values.clear()
}

// Restarts from any stage, and frees the text or the list that was arriving.
pub fn Decoder.drop_connection(edit self) {
  claim @is_fresh()

  @body = []
  @restart()
}

// If a record was refused, sets out to pass over as much of it as its prefix says is left.
pub fn Decoder.skip(edit self) {
  claim if (old self).is_valid() { @is_valid() }
  claim if old @stage is not :refused(_) { identical(self, old self) }
  claim every layout: Layout, stream: Stream {
    if old @stage is :refused(_) {
      @outcome(layout, stream.bytes) == parse_after(layout, old @left, stream.bytes)
    }
  }

  if @stage is not :refused(_) { return }
  if @left == 0 { @restart() } else { @begin_stage(:skipping, @left) }
}

// Consumes bytes until they run out or the decoder stops, and returns how many it consumed. It
// takes all that it can of each stage's bytes at once.
pub fn Decoder.feed(edit self, layout: Layout, bytes: [u8]) -> Size {
  claim same as Decoder.plain_feed
  claim result == bytes.size or (result < bytes.size and @has_stopped())
  claim if (old self).is_valid() { @is_valid() and @follows(old self, layout, bytes[..result]) }

  var at: Size = 0
  while at < bytes.size and @needed > 0 {
    invariant identical(self, Decoder.plain_feed.after(at).self)
    invariant if (old self).is_valid() { @is_valid() and @follows(old self, layout, bytes[..at]) }

    end = at + Size(min(@needed, u64(bytes.size - at)))

    // Until the piece's last byte, the plain version only adds to the current stage.
    prove every i in at..end {
      Decoder.plain_feed.after(i).self.has_added(self, bytes[at..i])
    }

    spec before = self
    @add_piece(bytes[at..end])
    prove @has_added(Decoder.plain_feed.after(end - 1).self, [bytes[end - 1]])
    spec added = self
    if @needed == 0 { @finish_stage(layout) }
    proof if (old self).is_valid() {
      adding_follows(before, added, layout, bytes[at..end])
      follows_on(old self, before, added, layout, bytes[..at], bytes[at..end])
      if added.needed == 0 { follows_on(old self, added, self, layout, bytes[..end], []) }
    }

    at = end
  }

  at
}

// What `feed` has to do, one byte at a time.
fn Decoder.plain_feed(edit self, layout: Layout, bytes: [u8]) -> Size {
  for at, byte in bytes {
    if @needed == 0 { return at }

    @add_byte(byte)
    if @needed == 0 { @finish_stage(layout) }
  }

  bytes.size
}

fn Decoder.add_byte(edit self, byte: u8) {
  require @needed > 0
  claim @has_added(old self, [byte])

  match @stage {
    :body => @body.push(byte)
    :skipping => {}
    else => @number = (@number <<% 8) | u64(byte)
  }

  @needed -= 1
}

// This is the one place where bytes are copied out of a buffer.
fn Decoder.add_piece(edit self, piece: [u8]) {
  require piece.size <= @needed
  claim @has_added(old self, piece)

  match @stage {
    :body => @body.extend(piece)
    :skipping => {}
    else => @number = shift_in(@number, piece)
  }

  @needed -= u64(piece.size)
}

// Acts on a stage whose last byte has just been consumed.
fn Decoder.finish_stage(edit self, layout: Layout) {
  require @needed == 0
  claim @is_valid() and @follows(old self, layout, [])

  match @stage {
    :record_prefix => {
      @left = @number
      if @number > layout.limit { return @refuse(:record_too_long(@number, layout.limit)) }
    }
    :number => @values.push(:number(@number))
    :head => {
      shape = @cursor.field(layout).shape
      match shape {
        :bytes(limit) if @number > limit => {
          return @refuse(:field_too_long(@cursor.path(layout), @number, limit))
        }
        :count(limit, _) if @number > limit => {
          return @refuse(:too_many_items(@cursor.path(layout), @number, limit))
        }
        :tag(case_count, _) if @number >= case_count => {
          tag = u8.of(@number) else panic("a tag is one byte")
          return @refuse(:unknown_case(@cursor.path(layout), tag))
        }
        else => @cursor.pass(shape, @number)
      }

      match shape {
        :bytes(_) if @number > 0 => return @begin_body(u32(@number))
        :bytes(_) => @values.push(:bytes([]))
        else => @values.push(:number(@number))
      }
    }
    :body => @values.push(:bytes(@body.take()))
    :skipping => return @restart()
    :complete | :refused(_) => return
  }

  @begin_field(layout)
}

// Moves on to the first field that has no value, or ends the record if there's none.
fn Decoder.begin_field(edit self, layout: Layout) {
  require @needed == 0
  claim @is_valid()
  claim every stream: Stream {
    @outcome(layout, stream.bytes) == parse_fields(
      layout,
      (old @cursor).coming(layout),
      (old self).tokens(),
      old @left,
      stream.bytes,
    )
  }

  field = @cursor.seek(layout) else {
    if @left == 0 { @stage = :complete } else { @refuse(:wrong_length) }
    return
  }

  // A plain number has no say in what comes next, so the cursor needn't wait for it.
  if field.shape is :number(width) {
    @cursor.pass(field.shape, 0)
    @begin_stage(:number, u64(width))
  } else {
    @begin_stage(:head, u64(field.shape.head_size()))
  }
}

fn Decoder.begin_body(edit self, length: u32) {
  @begin_stage(:body, length)
  @body = []

  // A list that grew as the pieces came would copy the earlier ones again.
  if @stage is :body { @body.reserve_exact(length) }
}

// No stage may run past its record, or it would consume bytes of the next one.
fn Decoder.begin_stage(edit self, take stage: Stage, size: u64) {
  proved require stage is not :complete

  if size > @left { return @refuse(:wrong_length) }

  @stage = stage
  @needed = size
  @left -= size
  @number = 0
}

pub fn Decoder.refuse(edit self, take refusal: Refusal) {
  @stage = :refused(refusal)
  @needed = 0
}

// Appends bytes to a big-endian number.
fn shift_in(number: u64, bytes: [u8]) -> u64 {
  claim result == shifted(number, bytes)

  // Most numbers arrive whole.
  if number == 0 {
    if bytes is [byte] { return byte }
    if bytes.size == 2 and bytes.be16(0) is some(whole) { return whole }
    if bytes.size == 4 and bytes.be32(0) is some(whole) { return whole }
    if bytes.size == 8 and bytes.be64(0) is some(whole) { return whole }
  }

  var sum = number
  for at, byte in bytes {
    invariant sum == shifted(number, bytes[..at])

    sum = (sum <<% 8) | u64(byte)
  }

  sum
}

// What will become of the current record, if these are the bytes that come next.
pub spec fn Decoder.outcome(self, layout: Layout, stream: [u8]) -> Outcome {
  match @stage {
    :complete => return :decoded(@tokens(), stream)
    :refused(:record_too_long(_, _) | :field_too_long(_, _, _)) => return :too_long(stream, @left)
    :refused(:too_many_items(_, _, _)) => return :too_many_items(stream, @left)
    :refused(:unknown_case(_, _)) => return :unknown_case(stream, @left)
    :refused(_) => return :malformed(stream, @left)
    else => if stream.size < @needed { return :unfinished }
  }

  @outcome_after(
    layout,
    shifted(@number, stream[..@needed]),
    @body + stream[..@needed],
    stream[@needed..],
  )
}

// Whether this is the earlier decoder with these bytes consumed: whatever comes after them, the
// outcome is the same.
pub spec fn Decoder.follows(self, earlier: Decoder, layout: Layout, bytes: [u8]) -> Bool {
  every later: Stream {
    @outcome(layout, later.bytes) == earlier.outcome(layout, bytes + later.bytes)
  }
}

pub spec fn Decoder.is_valid(self) -> Bool { (@needed == 0) == (@stage is :complete | :refused(_)) }

pub spec fn Decoder.is_fresh(self) -> Bool {
  @stage is :record_prefix
    and @needed == 4
    and @number == 0
    and @values.size == 0
    and @cursor.is_fresh()
}

pub spec fn Decoder.tokens(self) -> [Token] { as_tokens(@values) }
