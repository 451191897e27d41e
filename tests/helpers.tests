// The helpers that tests share, and that see only what a user can. The others are in
// internal_helpers.tests, beside the code.
import bufring { Positive, Reader, Refusal, Ring, Wire, encode }
import codec

// A count or a size of buffers that makes records straddle them and fill the ring.
pub type Small = Size where 1 <= it <= 9

pub fn hex(text: Str) -> List<u8> { codec.from_hex(text.replace(" ", "")) else panic("it's hex") }

pub fn send(edit ring: Ring, bytes: [u8]) { expect ring.write(bytes) == bytes.size }

// A ring of five buffers, which has been sent these bytes.
pub fn ring_with(bytes: [u8], size: Positive = 4) -> Ring {
  var ring = Ring.new(5, size)
  send(edit ring, bytes)
  ring
}

// Sends a stream through a new ring of two buffers, and returns its records.
pub fn read_all<R: Wire>(stream: [u8], buffer_size: Int) -> List<R> {
  var ring = Ring.new(2, buffer_size), reader = Reader<R>.new()
  read_rest(stream, edit ring, edit reader)
}

// Sends the rest of a stream, and returns the records that haven't been read yet. It expects the
// last of them to be whole, and every buffer to return.
pub fn read_rest<R: Wire>(stream: [u8], edit ring: Ring, edit reader: Reader<R>) -> List<R> {
  var records = List<R>(), sent: Size = 0
  loop {
    sent += ring.write(stream[sent..])
    while reader.next(edit ring) is some(record) { records.push(record) }
    if sent == stream.size { break }
  }

  expect reader.is_between_records()
  expect ring.free_count() == ring.buffer_count and ring.return_count == ring.fill_count
  records
}

// Expects the records to be read back through buffers of every size.
pub fn expect_round_trip<R: Wire + Equal>(records: [R]) {
  stream = records.flat_map(record => encode(record))
  for size in 1..=stream.size { expect read_all<R>(stream, size) == records }
}

// Returns the refusal of a stream's first record, and how many bytes it leaves unread. It expects
// that to repeat, and the record after it to be `following` if that's given.
pub fn refusal_of<R: Wire + Equal>(stream: [u8], following: R? = none) -> (Refusal, Size) {
  var ring = Ring.new(stream.size, 3), reader = Reader<R>.new()
  _ = ring.write(stream)
  first = next_refusal(edit reader, edit ring)
  expect next_refusal(edit reader, edit ring) == first

  if following is not none {
    reader.skip()
    expect reader.next(edit ring) == following and ring.unread_size() == 0
  }

  first
}

fn next_refusal<R: Wire>(edit reader: Reader<R>, edit ring: Ring) -> (Refusal, Size) {
  _ = reader.next(edit ring) catch refusal { return (refusal, ring.unread_size()) }
  panic("the record should be refused")
}
