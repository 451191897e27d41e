// What the tests of arrays, lists, variants and optionals share.
import bufring { Reader, Refusal, Ring, Wire, encode }
import codec

pub fn hex(text: Str) -> List<u8> { codec.from_hex(text.replace(" ", "")) else panic("it's hex") }

// Sends a stream through a ring of two buffers, and expects every buffer to return.
pub fn read_all<R: Wire>(stream: [u8], buffer_size: Int) -> List<R> {
  var ring = Ring.new(2, buffer_size), reader = Reader<R>.new(), records = List<R>(), sent: Size = 0
  while sent < stream.size {
    sent += ring.write(stream[sent..])
    while reader.next(edit ring) is some(record) { records.push(record) }
  }

  expect reader.is_between_records()
  expect ring.free_count() == 2 and ring.return_count == ring.fill_count
  records
}

// Expects the records to be read back through buffers of every size.
pub fn expect_round_trip<R: Wire + Equal>(records: [R]) {
  stream = records.flat_map(record => encode(record))
  for size in 1..=stream.size { expect read_all<R>(stream, size) == records }
}

// Returns the refusal of a stream's first record, and how many bytes it leaves unread. It expects
// that to repeat, and the record after it to be `following` if that's given.
pub fn refusal_of<R: Wire + Equal>(stream: [u8], following: R? = none) -> (Refusal, Size) {
  var ring = Ring.new(stream.size, 3), reader = Reader<R>.new()
  _ = ring.write(stream)
  first = next_refusal(edit reader, edit ring)
  expect next_refusal(edit reader, edit ring) == first

  if following is not none {
    reader.skip()
    expect reader.next(edit ring) == following and ring.unread_size() == 0
  }

  first
}

fn next_refusal<R: Wire>(edit reader: Reader<R>, edit ring: Ring) -> (Refusal, Size) {
  _ = reader.next(edit ring) catch refusal { return (refusal, ring.unread_size()) }
  panic("the record should be refused")
}
