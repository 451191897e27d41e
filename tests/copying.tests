// Tests that no byte is copied twice. A second copy needs somewhere to go, so these count what the
// reader asks the heap for. That has to be the record's own texts and lists, to the byte.
import bufring { Reader, Ring, Wire, encode }
import sim
import ./helpers { last_record, measure }

type Line = Text where it.size <= 5000
type Title = distinct Line
type Blob = List<u8> where it.size <= 5000

data Attachment { title: Title, contents: Blob }

data Letter { id: u32, text: Line, attachment: Attachment, signature: (Bool, Line) }
  where text.size > 0

// Has three texts and a list, of this many bytes each.
fn letter_of(size: Size) -> Letter {
  Letter {
    id: 7,
    text: "t".repeat(size),
    attachment: Attachment {
      title: Title("a".repeat(size)),
      contents: List.filled(size, u8(0xff)),
    },
    signature: (true, "s".repeat(size)),
  }
}

test "reading a record allocates its texts and lists once, and nothing else" {
  size = each(16, 17, 1000, 5000)
  letter = letter_of(size)
  (record, allocated) = measure(letter_of(1), encode(letter), each(1, 7, 64, 4096, 65_536))
  expect record == letter and allocated == 4 * size
}

type Lines = List<Line?> where it.size <= 3
type Parcel = empty | letters([Attachment; 2]) | notes(lines: Lines, blob: Blob?)

// Has seven texts and lists of bytes, of this many bytes each.
fn parcels_of(size: Size) -> [Parcel; 3] {
  Letter { text, attachment, .. } = letter_of(size)
  [:letters([attachment, attachment]), :empty, :notes([text, none, text], attachment.contents)]
}

test "a text or a list of bytes is allocated once, however deep it lies" {
  buffer_size = each(1, 7, 4096, 65_536)
  (_, for_small) = measure(parcels_of(1), encode(parcels_of(100)), buffer_size)
  (record, for_large) = measure(parcels_of(1), encode(parcels_of(5000)), buffer_size)
  expect record == parcels_of(5000) and for_large - for_small == 7 * 4900

  // The rest is the room for the items of lists and arrays.
  expect for_small - 7 * 100 < 1000
}

type Filled = Line where it.size > 0
type Levels = List<u16> where it.size <= 200

// The difference that it makes to what's allocated, if the first item of an array is the larger.
fn extra_for<T: Wire + Copy + Equal>(small: T, large: T) -> Int {
  (_, for_small) = measure([large; 3], encode([small; 3]), 7)
  (record, for_large) = measure([large; 3], encode([large, small, small]), 7)
  expect record == [large, small, small]
  for_large - for_small
}

test "an array's first item isn't copied, if it holds a text or a list" {
  (small, large) = ("s".repeat(100), "l".repeat(5000))
  expect extra_for<Line>(small, large) == 4900 and extra_for<Filled>(small, large) == 4900
  expect extra_for<Blob>(copy small.bytes, copy large.bytes) == 4900
  expect extra_for<(u8, Line?)>((1, small), (1, large)) == 4900
  expect extra_for<Lines>([small], [large]) == 4900
  expect extra_for<[Filled; 1]>([small], [large]) == 4900
  expect extra_for<Levels>(List.filled(100, u16(1)), List.filled(200, u16(1))) == 200
}

type Counters = List<u64> where it.size <= 100_000_000

test "a count takes no memory until its items arrive" {
  stream = concat([u32(800_000_004).be_bytes(), u32(100_000_000).be_bytes()])
  expect measure<Counters>([1], stream, 64) == (none, 0)
}

test "a record of numbers is read with no allocation" {
  numbers = (u64(1) << 60, i16(-2), true)
  expect measure(numbers, encode(numbers), each(1, 3, 64)) == (numbers, 0)
}

test "a record that's too long is refused and skipped with no allocation" {
  stream = concat([u32(30_000).be_bytes(), List.filled(30_000, u8(9))])
  expect measure(letter_of(1), stream, each(1, 64, 65_536)) == (none, 0)
}

// A fill allocates a small header for the buffer's memory, whatever its size.
test "a buffer that was lent is filled again in the same memory" {
  var ring = Ring.new(1, 4096), costs = List<Int>()
  bytes = List.filled(4096, u8(1))
  for size in [1, 1, 4096, 4096] {
    costs.push(sim.bytes_allocated(() => { _ = ring.fill(bytes[..size]) }))
    var buffer = ring.borrow() else panic("a buffer was filled")
    buffer.consume(size)
    ring.put_back(buffer)
  }

  expect costs[2] == costs[1] and costs[3] == costs[1] and costs[1] <= 32
}

test "a drop allocates nothing, and leaves the reader its room for numbers" {
  numbers = (u64(1) << 60, i16(-2), true)
  var ring = Ring.new(3, 4), reader = Reader<(u64, i16, Bool)>.new()
  _ = last_record(encode(numbers), edit ring, edit reader)
  _ = last_record(encode(numbers)[..each(0, 13)], edit ring, edit reader)
  expect sim.bytes_allocated(() => { _ = reader.drop_connection(edit ring) }) == 0
  expect last_record(encode(numbers), edit ring, edit reader) == (numbers, 0)
}
