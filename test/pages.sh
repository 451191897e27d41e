#!/bin/sh
# Reads long arrays whose items can hold a large page, and checks the peak memory. The program is
# written here because `stet prove` would try the package's claims for the types in a .stet script,
# and runs out of memory on these.
set -eu

folder=tmp/pages
mkdir -p $folder
trap 'rm -rf $folder' EXIT

cat > $folder/main.stet <<'END'
import bufring { Reader, Ring, Wire }
import unix { Process }

const page_size = 256 << 10
const slot_count = 4096

type Page = Box<[u8; page_size]>
type Name = Text where it.size <= 16
type PageFirst = image(Page) | label(Name)
type LabelFirst = label(Name) | image(Page)

data Mismatch { what: Text }

// Reads an array of these bytes 20 times, and asks about each item and its position.
fn read_array<T: Wire + Copy>(items: [u8], is_right: fn(Int, T) -> Bool) {
  stream = concat([u32(items.size).be_bytes(), items])
  start = Clock.monotonic()
  var ring = Ring.new(4, 4096), reader = Reader<[T; slot_count]>.new(), right = 0
  for _ in 0..20 {
    var sent: Size = 0
    while sent < stream.size {
      sent += ring.write(stream[sent..])
      array = reader.next(edit ring) else continue
      for at, item in array { right += Int(is_right(at, item)) }
    }
  }

  if right != 20 * slot_count { fail Mismatch { what: "an array's items" } }
  Console.print("20 arrays of {items.size} bytes in {Clock.monotonic() - start}")

  :ok(_, _, peak) = Process.resource_usage() else fail Mismatch { what: "an unknown peak" }
  if peak > (33 << 20) { fail Mismatch { what: "a peak of {peak} bytes" } }
}

fn pages_at(slots: [Int]) {
  var items = List<u8>()
  for at in 0..slot_count {
    items.push(u8(slots.has(at)))
    if slots.has(at) { items.grow_by(page_size, 7) }
  }

  read_array<Page?>(items, (at, slot) => match slot {
    some(page) => slots.has(at) and page.all(byte => byte == 7)
    none => not slots.has(at)
  })
}

fn labels(tag: u8) -> List<u8> { List.filled(slot_count, [tag, 0, 0, 0, 1, 'a']).flat_map(a => a) }

fn main() {
  pages_at([slot_count - 1])
  pages_at([0])
  pages_at([0, slot_count - 1])
  read_array<LabelFirst>(labels(0), (_, cell) => cell is :label("a"))
  read_array<PageFirst>(labels(1), (_, cell) => cell is :label("a"))
}
END

stet build $folder/main.stet -o $folder/main
$folder/main
