#!/bin/sh
# Uses the package as a newcomer does, from a project of their own. `stet add` checks the package
# without proved.stet, so it can fail while all of this project's own proofs pass.
set -eu

folder=$(mktemp -d)
trap 'rm -rf "$folder"' EXIT
report=$folder/report

# A clean copy of the package, since other scripts are writing to tmp/.
package=$folder/bufring
mkdir "$package"
tar -c --exclude ./.git --exclude ./tmp --exclude ./out . | tar -x -C "$package"

wrong() {
  echo "$1"
  cat "$report"
  exit 1
}

# passes COMMAND ARGUMENT…: expects a command of stet's to pass, and to cast no doubt on any claim.
passes() {
  stet "$@" > "$report" 2>&1 || wrong "In $project, \`stet $*\` exits with $?:"
  [ "$(tail -n 1 "$report")" = "$1: passed." ] || wrong "In $project, \`stet $*\` should pass:"
  if grep -qiE 'not proved|may be false' "$report"; then
    wrong "In $project, \`stet $*\` doubts a claim:"
  fi
}

# start PROJECT: makes a new project, and goes into it.
start() {
  project=$1
  stet new "$folder/$project" tool empty > "$report" 2>&1 || wrong "Can't make a project:"
  cd "$folder/$project"
}

# Adds the package by the name that README.md's command gives it.
add() {
  name=$(sed -n 's|^stet add PATH/TO/THIS/FOLDER ||p' "$package/README.md")
  passes add "$package" "$name"
}

# works OUTPUT: expects the project's program to build, print this and pass its proofs.
works() {
  stet build > "$report" 2>&1 || wrong "In $project, the program should build:"
  tmp/main > "$report" 2>&1 || wrong "In $project, the program exits with $?:"
  [ "$(cat "$report")" = "$1" ] || wrong "In $project, the program should print \"$1\":"
  passes prove
}

# examples OUTPUT…: tries each of README.md's examples, in a project that has it before the package
# is added. There has to be an output for each.
examples() {
  grep -n '^```stet' "$package/README.md" > "$report"
  [ "$(wc -l < "$report")" -eq $# ] || wrong "README.md should have $# examples:"

  number=0
  for output in "$@"; do
    number=$((number + 1))
    start "example$number"
    awk -v number=$number '/^```/ { inside = /^```stet/ && ++seen == number; next } inside' \
      "$package/README.md" > src/main.stet
    add
    works "$output"
  done
}

# each_field LINE: prints the line for each of 68 fields, with its NAME, TYPE and VALUE filled in.
each_field() {
  awk -v format="$1" 'BEGIN {
    split("u8 u16 u32 u64 i32 Bool F64", types)
    split("1 2 3 4 -5 true 1.5", values)
    for (i = 0; i < 68; i++) {
      line = format
      sub("NAME", "field" i, line)
      sub("TYPE", types[i % 7 + 1], line)
      sub("VALUE", values[i % 7 + 1], line)
      print line
    }
  }'
}

# relay DECLARATIONS FIELDS: writes a program that sends a Record with these fields through a ring,
# and prints the text that it reads.
relay() {
  cat > src/main.stet <<END
import local/bufring { Reader, Ring, encode }

$1

fn main() {
  stream = encode(Record {
$2
  })

  var ring = Ring.new(2, 8), reader = Reader<Record>.new(), sent: Size = 0
  while sent < stream.size {
    sent += ring.write(stream[sent..])
    while reader.next(edit ring) is some(record) { Console.print(record.text) }
  }
}
END
}

start empty
add

# README.md shows what its second example prints.
shown=$(awk '/^```/ { inside = /^```text/; next } inside' "$package/README.md")
examples "larger than the ring" "$shown" "buffer 0 at 0: abc
buffer 0 at 3: d
buffer 1 at 0: ef" "dropped 10 bytes
afresh"

# This takes over a minute, so only slow/add.sh asks for it.
if [ "${1:-}" = --prove-deps ]; then
  project=example1
  cd "$folder/$project"
  passes prove deps
fi

# A user mustn't be left to prove the package's claims for their own types. That's slow for a wide
# record, and can't be done for one that keeps a field out of the stream.
start wide
relay "data Record {
$(each_field '  NAME: TYPE,')
  text: Text,
  list: List<u8>,
} where text.size <= 24, list.size <= 100" "$(each_field '    NAME: VALUE,')
    text: \"wide\",
    list: [1, 2, 3],"
add
works wide

start nested
relay 'type Name = Text where 1 <= it.size <= 8
type Change = clear | rename(Name?) | move(to: [i32; 2]) | swap([Name; 2])

data Record { text: Text, changes: List<Change>, samples: List<u32>, digest: [u8; 32] }
  where text.size <= 24, changes.size <= 1_000_000, samples.size <= 1_000_000_000' '    text: "nested",
    changes: [:clear, :rename("a"), :move([1, -1]), :swap(["b", "c"])],
    samples: [1, 2],
    digest: [7; 32],'
add
works nested

start partial
relay 'type Record { text: Text, cache: Int = 0 } where text.size <= 24

Record is bufring.Wire {
  may read, build
  skip cache
}' '    text: "partial",'
add
works partial
