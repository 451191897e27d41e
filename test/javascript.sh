#!/bin/sh
# Checks that a build for node reads as fast through large buffers as through small ones. It's a
# development build, which keeps every guard. This project's other builds prove away guards that a
# project which has added the package keeps.
set -eu

if ! command -v node > /dev/null; then
  echo "It needs node." > "$SKIP_FILE"
  exit 0
fi

folder=tmp/javascript
mkdir -p $folder
trap 'rm -rf $folder' EXIT

cat > $folder/main.stet <<'END'
import bufring { Reader, Ring, Wire, encode }

type Line = Text where it.size <= 100_000
type Lines = List<Line?> where it.size <= 3
type Command = ping | put([Line; 2], Lines)

data Mismatch { what: Text }

fn sevens(buffer_size: Int) {
  stream = List.filled(200_000, u8(7)).flat_map(number => encode(number))
  start = Clock.monotonic()
  var ring = Ring.new(2, buffer_size), reader = Reader<u8>.new(), sent: Size = 0, count = 0
  while sent < stream.size {
    sent += ring.write(stream[sent..])
    while reader.next(edit ring) is some(7) {
      count += 1
      if count % 100 == 0 and Clock.monotonic() - start > 3s {
        fail Mismatch { what: "the time for {count} sevens, through buffers of {buffer_size}" }
      }
    }
  }

  if count != 200_000 { fail Mismatch { what: "the number of sevens" } }
  Console.print("{count} sevens through buffers of {buffer_size} in {Clock.monotonic() - start}")
}

// Reads about 500 KB of copies of these bytes, and skips what's refused. Each fill takes at most
// `fill_size` bytes. It stops once it has taken longer than it's allowed.
fn time_to_read<R: Wire>(one: [u8], buffer_size: Int, fill_size: Int, allowed: Duration) -> Duration {
  copies = 500_000 / one.size
  stream = List.filled(copies, one).flat_map(bytes => bytes)
  start = Clock.monotonic()
  var ring = Ring.new(2, buffer_size), reader = Reader<R>.new(), sent: Size = 0, count = 0
  while sent < stream.size {
    sent += ring.fill(stream[sent..].first_items(fill_size))
    loop {
      is_waiting = (reader.next(edit ring) is none) catch _ {
        reader.skip()
        false
      }

      if is_waiting { break }
      count += 1
      if count % 100 == 0 and Clock.monotonic() - start > allowed { return Clock.monotonic() - start }
    }
  }

  if count != copies { fail Mismatch { what: "the number of records" } }
  Clock.monotonic() - start
}

// Large buffers mustn't be much slower than small ones, whether they're full or nearly empty.
fn compare_sizes<R: Wire>(what: Str, one: [u8]) {
  allowed = time_to_read<R>(one, 64, 64, 30s) * 4 + 1s
  for (buffer_size, fill_size) in [(4096, 4096), (1 << 20, 1 << 20), (64 << 20, 64)] {
    if time_to_read<R>(one, buffer_size, fill_size, allowed) > allowed {
      fail Mismatch { what: "the time for {what}, through buffers of {buffer_size}" }
    }
  }
}

fn main() {
  compare_sizes<Command>("nested records", encode(Command.put(["a", "b"], [none, "c"])))
  compare_sizes<Line>("short texts", encode<Line>("ab"))
  compare_sizes<Line>("long texts", encode<Line>("a".repeat(100_000)))
  compare_sizes<Command>("unknown cases", encode((u8(9), u16(1))))
  compare_sizes<Bool>("invalid values", encode(u8(2)))
  sevens(64 << 10)
  sevens(1 << 20)
}
END

stet build $folder/main.stet --dev --js $folder/js
node $folder/js/main.js
