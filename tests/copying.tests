// Tests that no byte is copied twice. A second copy needs somewhere to go, so these count what the
// reader asks the heap for. That has to be the record's own texts and lists, to the byte.
import bufring { Reader, Ring, Wire, encode }
import sim

type Line = Text where it.size <= 5000
type Title = distinct Line
type Blob = List<u8> where it.size <= 5000

data Attachment { title: Title, contents: Blob }

data Letter { id: u32, text: Line, attachment: Attachment, signature: (Bool, Line) }
  where text.size > 0

// Has three texts and a list, of this many bytes each.
fn letter_of(size: Size) -> Letter {
  Letter {
    id: 7,
    text: "t".repeat(size),
    attachment: Attachment {
      title: Title("a".repeat(size)),
      contents: List.filled(size, u8(0xff)),
    },
    signature: (true, "s".repeat(size)),
  }
}

// Sends the stream through the ring, skipping what's refused, and returns the last record.
fn last_record<R: Wire>(stream: [u8], edit ring: Ring, edit reader: Reader<R>) -> R? {
  var sent: Size = 0, last: R? = none
  while sent < stream.size or ring.unread_size() > 0 {
    sent += ring.write(stream[sent..])
    next = reader.next(edit ring) catch _ {
      reader.skip()
      continue
    }

    if next is not none { last = next }
  }

  last
}

// Returns that record, and how many bytes the ring and the reader allocated between them. A sample
// goes first, so that they already have room for their own bookkeeping.
fn measure<R: Wire>(sample: R, stream: [u8], buffer_size: Int) -> (R?, Int) {
  var ring = Ring.new(3, buffer_size), reader = Reader<R>.new(), record: R? = none
  for _ in 0..3 { _ = last_record(encode(sample), edit ring, edit reader) }

  allocated = sim.bytes_allocated(() => { record = last_record(stream, edit ring, edit reader) })
  (record, allocated)
}

test "reading a record allocates its texts and lists once, and nothing else" {
  size = each(16, 17, 1000, 5000)
  letter = letter_of(size)
  (record, allocated) = measure(letter_of(1), encode(letter), each(1, 7, 64, 4096, 65_536))
  expect record == letter and allocated == 4 * size
}

test "a record of numbers is read with no allocation" {
  numbers = (u64(1) << 60, i16(-2), true)
  expect measure(numbers, encode(numbers), each(1, 3, 64)) == (numbers, 0)
}

test "a record that's too long is refused and skipped with no allocation" {
  stream = concat([u32(30_000).be_bytes(), List.filled(30_000, u8(9))])
  expect measure(letter_of(1), stream, each(1, 64, 65_536)) == (none, 0)
}
