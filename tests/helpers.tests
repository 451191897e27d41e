// The helpers that tests share, and that see only what a user can. The others are in
// internal_helpers.tests, beside the code.
import bufring { Positive, Reader, Refusal, Ring, Wire, encode }
import codec
import sim

// A count or a size of buffers that makes records straddle them and fill the ring.
pub type Small = Size where 1 <= it <= 9

pub type Name = Text where it.size <= 4

pub data Batch { pair: [u16; 2], note: Name?, tags: List<Name> } where tags.size <= 3

pub const noted = Batch { pair: [1, 2], note: "hi", tags: [] }

pub fn hex(text: Str) -> List<u8> { codec.from_hex(text.replace(" ", "")) else panic("it's hex") }

pub fn send(edit ring: Ring, bytes: [u8]) { expect ring.write(bytes) == bytes.size }

// A ring of five buffers, which has been sent these bytes.
pub fn ring_with(bytes: [u8], size: Positive = 4) -> Ring {
  var ring = Ring.new(5, size)
  send(edit ring, bytes)
  ring
}

// Sends a stream through a new ring of two buffers, and returns its records.
pub fn read_all<R: Wire>(stream: [u8], buffer_size: Int) -> List<R> {
  var ring = Ring.new(2, buffer_size), reader = Reader<R>.new()
  read_rest(stream, edit ring, edit reader)
}

// Sends the rest of a stream, and returns the records that haven't been read yet. It expects the
// last of them to be whole, and every buffer to return.
pub fn read_rest<R: Wire>(stream: [u8], edit ring: Ring, edit reader: Reader<R>) -> List<R> {
  var records = List<R>(), sent: Size = 0
  loop {
    sent += ring.write(stream[sent..])
    while reader.next(edit ring) is some(record) { records.push(record) }
    if sent == stream.size { break }
  }

  expect reader.is_between_records()
  expect ring.free_count() == ring.buffer_count and ring.return_count == ring.fill_count
  records
}

// Expects the records to be read back through buffers of every size.
pub fn expect_round_trip<R: Wire + Equal>(records: [R]) {
  stream = records.flat_map(record => encode(record))
  for size in 1..=stream.size { expect read_all<R>(stream, size) == records }
}

// Returns the refusal of a stream's first record, and how many bytes it leaves unread. It expects
// that to repeat, and the record after it to be `following` if that's given.
pub fn refusal_of<R: Wire + Equal>(stream: [u8], following: R? = none) -> (Refusal, Size) {
  var ring = Ring.new(stream.size, 3), reader = Reader<R>.new()
  _ = ring.write(stream)
  first = next_refusal(edit reader, edit ring)
  expect next_refusal(edit reader, edit ring) == first

  if following is not none {
    reader.skip()
    expect reader.next(edit ring) == following and ring.unread_size() == 0
  }

  first
}

fn next_refusal<R: Wire>(edit reader: Reader<R>, edit ring: Ring) -> (Refusal, Size) {
  _ = reader.next(edit ring) catch refusal { return (refusal, ring.unread_size()) }
  panic("the record should be refused")
}

// Sends the stream through the ring, skipping what's refused. Returns the last record, and how many
// bytes the reader's calls allocated.
pub fn last_record<R: Wire>(stream: [u8], edit ring: Ring, edit reader: Reader<R>) -> (R?, Int) {
  var sent: Size = 0, last: R? = none, allocated = 0
  while sent < stream.size or ring.unread_size() > 0 {
    sent += ring.write(stream[sent..])
    allocated += sim.bytes_allocated(() => {
      next = reader.next(edit ring) catch _ { return reader.skip() }
      if next is not none { last = next }
    })
  }

  (last, allocated)
}

// A sample goes first, so that the ring and the reader already have room for their own bookkeeping.
pub fn measure<R: Wire>(sample: R, stream: [u8], buffer_size: Int) -> (R?, Int) {
  var ring = Ring.new(3, buffer_size), reader = Reader<R>.new()
  for _ in 0..3 { _ = last_record(encode(sample), edit ring, edit reader) }
  last_record(stream, edit ring, edit reader)
}
