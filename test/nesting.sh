#!/bin/sh
# Checks that variants which nest deeply still build, into a small program.
set -eu

folder=tmp/nesting
mkdir -p $folder
trap 'rm -rf $folder' EXIT

# reads RECORD BYTES OUTPUT: expects a program of under 2 MB to read these bytes as this type, and
# print its limit and then the record.
reads() {
  cat > $folder/main.stet <<END
import bufring { Reader, Ring, record_limit }

type Node<T> = number(i32) | both(Box<T>, Box<T>) | either(Box<T>, Box<T>)
  | equal(Box<T>, Box<T>) | less(Box<T>, Box<T>) | plus(Box<T>, Box<T>)

type Few<T> = List<T> where it.size <= 1
type Reply<T> = nil | array(Few<T>) | set(Few<T>) | push(Few<T>) | map(Few<(T, T)>)
type Either<T> = empty | left(Box<T>?) | right([Box<T>; 1]) | named(Name, Box<T>)
type Name = Text where it.size <= 4

type Record = $1

fn main() {
  var ring = Ring.new(2, 64), reader = Reader<Record>.new()
  _ = ring.write([$2])
  while reader.next(edit ring) is some(record) { Console.print("{record_limit<Record>()} {record}") }
}
END
  stet build $folder/main.stet -o $folder/main
  size=$(wc -c < $folder/main)
  [ "$size" -lt 2000000 ] || { echo "The program for $1 has $size bytes."; exit 1; }
  output=$($folder/main)
  [ "$output" = "$3" ] || { echo "The program for $1 prints $output, and not $3."; exit 1; }
}

# nested TYPE DEPTH: prints the type inside itself, this many levels deep.
nested() {
  if [ "$2" -eq 0 ]; then echo i32; else echo "$1<$(nested "$1" $(($2 - 1)))>"; fi
}

reads "$(nested Node 6)" '0, 0, 0, 5, 0, 0, 0, 0, 7' '319 number(7)'

# Each of these has over a billion ways down, so none builds if anything goes through them all.
reads "$(nested Node 16)" '0, 0, 0, 5, 0, 0, 0, 0, 7' '327679 number(7)'
reads "$(nested Reply 16)" '0, 0, 0, 6, 2, 0, 0, 0, 1, 0' '589819 set([nil])'
reads "$(nested Either 20)" '0, 0, 0, 2, 2, 0' '184 right([empty])'
