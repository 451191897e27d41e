// Tests reading and skipping records, however they fall across buffers.
import bufring { Reader, Ring, Wire, encode, record_limit }
import ./helpers { Small, read_rest }

type Name = Text where it.size <= 5
data Note { id: u16, from: Name, body: List<u8> } where body.size <= 12

fn note(id: u16, from: Name, body: Str) -> Note { Note { id, from, body: copy body.bytes } }

test "a record that straddles three buffers returns the two that it spent" {
  var ring = Ring.new(8, 8), reader = Reader<Note>.new()
  expect ring.write(encode(note(1, "ann", "hi")) + encode(note(2, "", ""))) == 19 + 14

  expect reader.next(edit ring) == note(1, "ann", "hi")
  expect ring.return_count == 2 and ring.unread_size() == 14

  expect reader.next(edit ring) == note(2, "", "")
  expect ring.return_count == 5 and reader.next(edit ring) is none
}

test "a buffer returns at once if a record ends with it" {
  var ring = Ring.new(1, 19), reader = Reader<Note>.new()
  _ = ring.write(encode(note(1, "ann", "hi")))
  expect reader.next(edit ring) is not none and ring.free_count() == 1
}

test "a record larger than the ring arrives a byte at a time" {
  var ring = Ring.new(1, 1), reader = Reader<Note>.new()
  sent = note(7, "née", "twelve bytes")
  bytes = encode(sent)
  for at, byte in bytes {
    expect reader.is_between_records() == (at == 0)
    expect ring.fill([byte]) == 1
    expect reader.next(edit ring) == if at == bytes.size - 1 { some(sent) } else { none }
  }

  expect reader.is_between_records()
}

test "a prefix over the limit is refused where it ends, again and again" {
  expect record_limit<Note>() == 27
  var ring = Ring.new(8, each(1..=8)), reader = Reader<Note>.new()
  _ = ring.write([0, 0, 0, 28, 1, 2, 3])
  for _ in 0..2 {
    expect reader.next(edit ring) fails :record_too_long(28, 27)
    expect ring.unread_size() == 3 and not reader.is_between_records()
  }
}

test "a text's prefix over its limit is refused where it ends" {
  var ring = Ring.new(16, each(1..=16)), reader = Reader<Note>.new()
  _ = ring.write(concat([[0, 0, 0, 16, 0, 1, 0, 0, 0, 6], "daphne"]))
  expect reader.next(edit ring) fails :field_too_long("Note.from", 6, 5)
  expect ring.unread_size() == 6
}

test "a record with an invalid text is refused, and the next one is left in the ring" {
  var ring = Ring.new(8, 8), reader = Reader<Note>.new(), bytes = encode(note(1, "a", ""))
  bytes[10] = 0xff
  _ = ring.write(bytes + encode(note(2, "", "")))
  for _ in 0..2 {
    expect reader.next(edit ring) fails :invalid_field("Note.from")
    expect ring.unread_size() == 14
  }
}

test "a refused record can be skipped, even before the rest of it arrives" {
  var ring = Ring.new(4, 8), reader = Reader<Note>.new()
  _ = ring.write([0, 0, 0, 30, 9, 9])
  expect reader.next(edit ring) fails :record_too_long(30, 27)

  reader.skip()
  expect reader.next(edit ring) is none and not reader.is_between_records()
  _ = ring.write([9; 28])
  expect reader.next(edit ring) is none and reader.is_between_records()
  _ = ring.write(encode(note(2, "bo", "")))
  expect reader.next(edit ring) == note(2, "bo", "")
}

test "a skip loses nothing if no record was refused" {
  var ring = Ring.new(4, 8), reader = Reader<Note>.new()
  bytes = encode(note(1, "ann", "hi"))
  cut = each(0..19)
  _ = ring.write(bytes[..cut])
  expect reader.next(edit ring) is none

  reader.skip()
  _ = ring.write(bytes[cut..])
  expect reader.next(edit ring) == note(1, "ann", "hi")
}

// Sends records through a ring, and returns those that come out. Each turn says how many bytes the
// producer offers, and how many times the reader asks for a record after that.
fn relay<R: Wire>(records: [R], count: Small, size: Small, turns: [(Small, Small)]) -> List<R> {
  stream = records.flat_map(record => encode(record))
  var ring = Ring.new(count, size), reader = Reader<R>.new(), received = List<R>(), sent: Size = 0
  for (offered, reads) in turns {
    sent += ring.fill(stream[sent..].first_items(offered))
    for _ in 1..reads {
      if reader.next(edit ring) is some(record) { received.push(record) }
    }
  }

  received.append(read_rest(stream[sent..], edit ring, edit reader))
  received
}

type Meters = distinct i32

data Everything {
  small: (u8, i8, Bool),
  first: Note,
  sizes: (u16, i16, u32, Meters, u64, Int),
  last: Name,
}

test "the records read are those written, however they fall across buffers" (
  records: List<Everything>,
  count: Small,
  size: Small,
  turns: List<(Small, Small)>,
) {
  expect relay(records, count, size, turns) == records
}
