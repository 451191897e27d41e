#!/bin/sh
# Checks that a build for node reads as fast through large buffers as through small ones. It's a
# development build, which keeps every guard. This project's other builds prove away guards that a
# project which has added the package keeps.
set -eu

if ! command -v node > /dev/null; then
  echo "It needs node." > "$SKIP_FILE"
  exit 0
fi

folder=tmp/javascript
mkdir -p $folder
trap 'rm -rf $folder' EXIT

cat > $folder/main.stet <<'END'
import bufring { Reader, Ring, encode }

data Mismatch { what: Text }

fn sevens(buffer_size: Int) {
  stream = List.filled(200_000, u8(7)).flat_map(number => encode(number))
  start = Clock.monotonic()
  var ring = Ring.new(2, buffer_size), reader = Reader<u8>.new(), sent: Size = 0, count = 0
  while sent < stream.size {
    sent += ring.write(stream[sent..])
    while reader.next(edit ring) is some(7) {
      count += 1
      if count % 100 == 0 and Clock.monotonic() - start > 3s {
        fail Mismatch { what: "the time for {count} sevens, through buffers of {buffer_size}" }
      }
    }
  }

  if count != 200_000 { fail Mismatch { what: "the number of sevens" } }
  Console.print("{count} sevens through buffers of {buffer_size} in {Clock.monotonic() - start}")
}

fn main() {
  sevens(64 << 10)
  sevens(1 << 20)
}
END

stet build $folder/main.stet --dev --js $folder/js
node $folder/js/main.js
