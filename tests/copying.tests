// Tests that no byte is copied twice. A second copy needs somewhere to go, so these count what the
// reader asks the heap for. That has to be the record's own texts and lists, to the byte.
import bufring { Reader, Ring, Wire, encode }
import sim

type Line = Text where it.size <= 5000
type Title = distinct Line
type Blob = List<u8> where it.size <= 5000

data Attachment { title: Title, contents: Blob }

data Letter { id: u32, text: Line, attachment: Attachment, signature: (Bool, Line) }
  where text.size > 0

// Has three texts and a list, of this many bytes each.
fn letter_of(size: Size) -> Letter {
  Letter {
    id: 7,
    text: "t".repeat(size),
    attachment: Attachment {
      title: Title("a".repeat(size)),
      contents: List.filled(size, u8(0xff)),
    },
    signature: (true, "s".repeat(size)),
  }
}

// Sends the stream through the ring, skipping what's refused. Returns the last record, and how many
// bytes the reader's calls allocated.
fn last_record<R: Wire>(stream: [u8], edit ring: Ring, edit reader: Reader<R>) -> (R?, Int) {
  var sent: Size = 0, last: R? = none, allocated = 0
  while sent < stream.size or ring.unread_size() > 0 {
    sent += ring.write(stream[sent..])
    allocated += sim.bytes_allocated(() => {
      next = reader.next(edit ring) catch _ { return reader.skip() }
      if next is not none { last = next }
    })
  }

  (last, allocated)
}

// A sample goes first, so that the ring and the reader already have room for their own bookkeeping.
fn measure<R: Wire>(sample: R, stream: [u8], buffer_size: Int) -> (R?, Int) {
  var ring = Ring.new(3, buffer_size), reader = Reader<R>.new()
  for _ in 0..3 { _ = last_record(encode(sample), edit ring, edit reader) }
  last_record(stream, edit ring, edit reader)
}

test "reading a record allocates its texts and lists once, and nothing else" {
  size = each(16, 17, 1000, 5000)
  letter = letter_of(size)
  (record, allocated) = measure(letter_of(1), encode(letter), each(1, 7, 64, 4096, 65_536))
  expect record == letter and allocated == 4 * size
}

type Lines = List<Line?> where it.size <= 3
type Parcel = empty | letters([Attachment; 2]) | notes(lines: Lines, blob: Blob?)

// Has seven texts and lists of bytes, of this many bytes each.
fn parcels_of(size: Size) -> [Parcel; 3] {
  Letter { text, attachment, .. } = letter_of(size)
  [:letters([attachment, attachment]), :empty, :notes([text, none, text], attachment.contents)]
}

test "a text or a list of bytes is allocated once, however deep it lies" {
  buffer_size = each(1, 7, 4096, 65_536)
  (_, for_small) = measure(parcels_of(1), encode(parcels_of(100)), buffer_size)
  (record, for_large) = measure(parcels_of(1), encode(parcels_of(5000)), buffer_size)
  expect record == parcels_of(5000) and for_large - for_small == 7 * 4900

  // The rest is the room for the items of lists and arrays.
  expect for_small - 7 * 100 < 1000
}

type Filled = Line where it.size > 0
type Levels = List<u16> where it.size <= 200

// The difference that it makes to what's allocated, if the first item of an array is the larger.
fn extra_for<T: Wire + Copy + Equal>(small: T, large: T) -> Int {
  (_, for_small) = measure([large; 3], encode([small; 3]), 7)
  (record, for_large) = measure([large; 3], encode([large, small, small]), 7)
  expect record == [large, small, small]
  for_large - for_small
}

test "an array's first item isn't copied, if it holds a text or a list" {
  (small, large) = ("s".repeat(100), "l".repeat(5000))
  expect extra_for<Line>(small, large) == 4900 and extra_for<Filled>(small, large) == 4900
  expect extra_for<Blob>(copy small.bytes, copy large.bytes) == 4900
  expect extra_for<(u8, Line?)>((1, small), (1, large)) == 4900
  expect extra_for<Lines>([small], [large]) == 4900
  expect extra_for<[Filled; 1]>([small], [large]) == 4900
  expect extra_for<Levels>(List.filled(100, u16(1)), List.filled(200, u16(1))) == 200
}

type Counters = List<u64> where it.size <= 100_000_000

test "a count takes no memory until its items arrive" {
  stream = concat([u32(800_000_004).be_bytes(), u32(100_000_000).be_bytes()])
  expect measure<Counters>([1], stream, 64) == (none, 0)
}

test "a record of numbers is read with no allocation" {
  numbers = (u64(1) << 60, i16(-2), true)
  expect measure(numbers, encode(numbers), each(1, 3, 64)) == (numbers, 0)
}

test "a record that's too long is refused and skipped with no allocation" {
  stream = concat([u32(30_000).be_bytes(), List.filled(30_000, u8(9))])
  expect measure(letter_of(1), stream, each(1, 64, 65_536)) == (none, 0)
}

// A fill allocates a small header for the buffer's memory, whatever its size.
test "a buffer that was lent is filled again in the same memory" {
  var ring = Ring.new(1, 4096), costs = List<Int>()
  bytes = List.filled(4096, u8(1))
  for size in [1, 1, 4096, 4096] {
    costs.push(sim.bytes_allocated(() => { _ = ring.fill(bytes[..size]) }))
    var buffer = ring.borrow() else panic("a buffer was filled")
    buffer.consume(size)
    ring.put_back(buffer)
  }

  expect costs[2] == costs[1] and costs[3] == costs[1] and costs[1] <= 32
}

test "a drop allocates nothing, and leaves the reader its room for numbers" {
  numbers = (u64(1) << 60, i16(-2), true)
  var ring = Ring.new(3, 4), reader = Reader<(u64, i16, Bool)>.new()
  _ = last_record(encode(numbers), edit ring, edit reader)
  _ = last_record(encode(numbers)[..each(0, 13)], edit ring, edit reader)
  expect sim.bytes_allocated(() => { _ = reader.drop_connection(edit ring) }) == 0
  expect last_record(encode(numbers), edit ring, edit reader) == (numbers, 0)
}

type Page = Box<[u8; 20_000]>
type Code = Text where it.size == 3
type Pages = List<Page> where it.size <= 2
type Eight<T> = List<T> where it.size <= 8

// Its Box is large, even when its bytes are few.
type Op = nop | write([u8; 20_000])
type Task = op(Box<Op>) | count(u32)

type Cell = image(Page) | label(Line)
type Label = Cell where it is not :image(_)
type Step = op(Box<Op>) | shared(Frozen<[u8; 20_000]>) | coded(Page, Code) | label(Line)
type Fork<T> = both(Box<T>, Box<T>) | leaf(Line)
type Deep<T> = Fork<Fork<Fork<Fork<T>>>>

data Tile { id: u8, name: Line, page: Page?, pages: Pages } where id != 0

// Reads arrays of eight items, with the large one in no place, in any one or in all. Each has to
// allocate about what a list of the same items does.
fn expect_cost_of_list<T: Wire + Copy + Equal>(small: T, large: T) {
  for place in -1..=8 {
    var array = [small; 8]
    for at, edit item in array {
      if place == at or place == 8 { item = large }
    }

    list: Eight<T> = copy array[..]
    (_, for_list) = measure(list, encode(list), 4096)
    (record, for_array) = measure(array, encode(array), 4096)
    expect record == array and for_array <= 3 * for_list + 8 * 512
  }
}

test "an array costs about what its own items do, wherever a large one stands" {
  page: Page = Box.of([7; 20_000])
  expect_cost_of_list<Page?>(none, page)
  expect_cost_of_list<(u8, [Page?; 2])>((1, [none, none]), (1, [none, page]))
  expect_cost_of_list<Task>(:count(1), :op(Box.of(Op.nop)))
}

test "and whatever its items might have held" {
  page: Page = Box.of([7; 20_000])
  tile = Tile { id: 1, name: "a", page: none, pages: [] }
  expect_cost_of_list<Cell>(:label("a"), :image(page))
  expect_cost_of_list<[Cell; 1]>([:label("a")], [:image(page)])
  expect_cost_of_list<Label>(:label("a"), :label("b"))
  expect_cost_of_list<Step>(:label("a"), :coded(page, "abc"))
  expect_cost_of_list<Tile>(tile, Tile { ..tile, page, pages: [page] })
  expect_cost_of_list<Deep<Deep<u8>>>(:leaf("a"), :leaf("b"))
}
