// Sends records that are far larger than the ring, and many small ones, and checks what arrives.
// It also drops connections halfway through a record, lends one large buffer many times, and fills
// and empties a ring of many buffers. It prints how long each took.
import bufring { Reader, Ring, Wire, encode, record_limit }
import unix { Process }

const small_count = 1_000_000
const large_size = 256 << 20
const essay_size = 1 << 20

// Room for the program itself, and its ring.
const other_memory = 32 << 20

data Tick { sequence: u64, price: u32, symbol: Text } where symbol.size <= 16
data Blob { contents: List<u8> } where contents.size <= large_size
data Essay { text: Text } where text.size <= essay_size
data Series { samples: List<u32> } where samples.size <= small_count

type Half = Text where it.size <= large_size / 2
type Halves = List<Half?> where it.size <= 2
type Upload = cancel | send(Halves)

data Mismatch { what: Text }

// Writes the bytes to the ring, and passes on each record that they complete.
fn send<R: Wire, E>(bytes: [u8], edit ring: Ring, edit reader: Reader<R>, receive: fn(R) fails E) {
  var sent: Size = 0
  while sent < bytes.size {
    sent += ring.write(bytes[sent..])
    while reader.next(edit ring) is some(record) { receive(record) }
  }
}

fn small_records() {
  symbols = ["", "ACME", "INITECH", "SIXTEEN-LETTERS!"]
  var stream = List<u8>()
  for i in 0..small_count {
    stream.extend(encode(Tick { sequence: u64(i), price: u32(i * 7), symbol: symbols[i % 4] }))
  }

  start = Clock.monotonic()
  var ring = Ring.new(16, 4096), reader = Reader<Tick>.new(), count = 0
  send(stream, edit ring, edit reader, tick => {
    if tick.sequence != count or tick.price != count * 7 or tick.symbol != symbols[count % 4] {
      fail Mismatch { what: "tick {count}" }
    }

    count += 1
  })

  if count != small_count { fail Mismatch { what: "the number of ticks" } }
  Console.print("{count} records, of {stream.size} bytes in all, in {Clock.monotonic() - start}")
}

// Many readers each get this much of a full text, and lose their connections. They're all kept, so
// the peak would show it if they still held their texts.
fn dropped_records<R: Wire>(arrived: Size) {
  block = List.filled(1 << 12, u8('a'))
  start = Clock.monotonic()
  var ring = Ring.new(5, 4096), readers = List.filled_by(256, _ => Reader<R>.new())
  for edit reader in readers {
    _ = ring.write(concat([record_limit<R>().be_bytes(), u32(essay_size).be_bytes()]))
    for _ in 0..arrived / block.size {
      send(block, edit ring, edit reader, _ => fail Mismatch { what: "an unfinished record" })
    }

    if reader.drop_connection(edit ring) != 0 { fail Mismatch { what: "the bytes dropped" } }
  }

  check_peak(essay_size)
  if not readers.all(reader => reader.is_between_records()) { fail Mismatch { what: "a drop" } }
  Console.print("{readers.size} drops after {arrived} bytes in {Clock.monotonic() - start}")
}

// The producer repeats one block, so the record is the only large thing in memory.
fn large_record() {
  block = List.filled_by(1 << 16, i => u8(i % 251))
  start = Clock.monotonic()
  var ring = Ring.new(16, 4096), reader = Reader<Blob>.new()
  _ = ring.write(concat([u32(large_size + 4).be_bytes(), u32(large_size).be_bytes()]))

  var is_intact = false
  for _ in 0..large_size / block.size {
    send(block, edit ring, edit reader, blob => {
      is_intact = blob.contents.size == large_size
        and blob.contents.chunks(block.size).all(chunk => chunk == block)
    })
  }

  if not is_intact { fail Mismatch { what: "the large record" } }
  if ring.return_count != ring.fill_count { fail Mismatch { what: "the buffers returned" } }
  Console.print("1 record of {large_size} bytes in {Clock.monotonic() - start}")

  check_peak(large_size)
}

// The same number of bytes, in two texts that lie deep in their record.
fn large_nested_record() {
  block = List.filled_by(1 << 16, i => u8('a' + i % 26))
  start = Clock.monotonic()
  var ring = Ring.new(4, 4096), reader = Reader<Upload>.new()
  _ = ring.write(concat([u32(large_size + 15).be_bytes(), [1, 0, 0, 0, 2]]))

  var is_intact = false
  for _ in 0..2 {
    _ = ring.write(concat([[1], u32(large_size / 2).be_bytes()]))
    for _ in 0..large_size / 2 / block.size {
      send(block, edit ring, edit reader, upload => {
        is_intact = upload is :send(halves) and halves.size == 2 and halves.all(half => {
          half is some(text)
            and text.size == large_size / 2
            and text.bytes.chunks(block.size).all(chunk => chunk == block)
        })
      })
    }
  }

  if not is_intact { fail Mismatch { what: "the large nested record" } }
  Console.print("1 nested record of {large_size} bytes in {Clock.monotonic() - start}")
  check_peak(large_size)
}

// A second copy of a large record, or of any large part of it, would show here.
fn check_peak(record_size: Int) {
  :ok(_, _, peak) = Process.resource_usage() else fail Mismatch { what: "an unknown peak" }
  if peak > record_size + other_memory { fail Mismatch { what: "a peak of {peak} bytes" } }
}

// If each fill or item went through the earlier items, this would take many minutes.
fn many_items() {
  if record_limit<Series>() != 4_000_004 { fail Mismatch { what: "the limit of a series" } }

  sent = Series { samples: List.filled_by(small_count, i => u32(i * 7)) }
  start = Clock.monotonic()
  var ring = Ring.new(2, 7), reader = Reader<Series>.new(), is_intact = false
  for piece in encode(sent).chunks(14_000) {
    if Clock.monotonic() - start > 30s { fail Mismatch { what: "the time for a series" } }
    send(piece, edit ring, edit reader, series => { is_intact = series == sent })
  }

  if not is_intact { fail Mismatch { what: "the series" } }
  Console.print("1 record of {small_count} items in {Clock.monotonic() - start}")
}

// If `put_back` read the buffer to see that it's the right one, this would take hours.
fn large_buffer() {
  size = 64 << 20
  var ring = Ring.new(1, size), loans = 0
  _ = ring.fill(List.filled(size, u8(1)))

  start = Clock.monotonic()
  while ring.return_count == 0 {
    if Clock.monotonic() - start > 30s { fail Mismatch { what: "the time for {loans} loans" } }
    var buffer = ring.borrow() else fail Mismatch { what: "the large buffer" }
    buffer.consume(64)
    ring.put_back(buffer)
    loans += 1
  }

  Console.print("{loans} loans of a buffer of {size} bytes in {Clock.monotonic() - start}")
}

// If each call went through the ring's buffers, this would take many minutes.
fn many_buffers() {
  tick = encode(Tick { sequence: 1, price: 2, symbol: "ACME" })
  var ring = Ring.new(small_count, tick.size), reader = Reader<Tick>.new(), count = 0
  start = Clock.monotonic()
  while ring.free_count() > 0 {
    if Clock.monotonic() - start > 30s { fail Mismatch { what: "the time to fill the ring" } }
    _ = ring.write(tick)
  }

  while ring.unread_size() > 0 {
    if Clock.monotonic() - start > 30s { fail Mismatch { what: "the time for {count} records" } }
    if reader.next(edit ring) is not none { count += 1 }
  }

  if count != small_count { fail Mismatch { what: "the number of ticks" } }
  Console.print("a ring of {count} buffers filled and emptied in {Clock.monotonic() - start}")
}

// If each drop went through the free buffers too, this would take many minutes.
fn many_drops() {
  var ring = Ring.new(small_count, 1), reader = Reader<Tick>.new()
  _ = ring.write(List.filled(small_count, u8(1)))
  start = Clock.monotonic()
  var dropped = reader.drop_connection(edit ring)
  for _ in 0..small_count {
    if Clock.monotonic() - start > 30s { fail Mismatch { what: "the time for the drops" } }
    _ = ring.fill([1])
    dropped += reader.drop_connection(edit ring)
  }

  if dropped != 2 * small_count { fail Mismatch { what: "the bytes dropped" } }
  Console.print("{small_count} drops in a ring of as many buffers in {Clock.monotonic() - start}")
}

fn main() {
  // These go first, from the smallest up, so that the peak is their own.
  dropped_records<Essay>(essay_size / 2)
  dropped_records<(Essay, u8)>(essay_size)
  large_record()
  large_nested_record()

  small_records()
  many_items()
  large_buffer()
  many_buffers()
  many_drops()
}
