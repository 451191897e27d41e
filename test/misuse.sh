#!/bin/sh
# Checks that the compiler refuses programs that misuse the package, and for the right reason. That
# each buffer goes back exactly once rests on this.
set -eu

folder=tmp/misuse
mkdir -p $folder
trap 'rm -rf $folder' EXIT

declarations=

# check STATEMENTS: checks a program that borrows a buffer and then runs the statements.
check() {
  cat > $folder/main.stet <<END
import bufring

fn main() {
  var ring = bufring.Ring.new(2, 4)
  _ = ring.write("abcdef")
  var buffer = ring.borrow() else return
  buffer.consume(1)
  $1
}

$declarations
END
  stet check $folder/main.stet > $folder/report 2>&1
}

wrong() {
  echo "$1"
  cat $folder/main.stet $folder/report
  exit 1
}

# refused CODE STATEMENTS: expects an error with this code.
refused() {
  if check "$2"; then wrong "This shouldn't compile:"; fi
  grep -q "error: $1:" $folder/report || wrong "This should be refused as $1:"
}

check 'ring.put_back(buffer)' || wrong "This should compile:"

# A buffer can't be lost.
refused not-finished ''
refused not-finished '_ = take buffer'
refused not-finished 'if ring.free_count() == 0 { ring.put_back(buffer) }'
refused not-yours 'bufring.Buffer { id, .. } = take buffer; Console.print("{id}")'

# It can't go back twice, or be read once it has gone back.
refused use-after-move 'ring.put_back(buffer); ring.put_back(buffer)'
refused unmet-trait 'ring.put_back(copy buffer); ring.put_back(buffer)'
refused borrow-conflict 'piece = buffer.unread(); ring.put_back(buffer); Console.print("{piece.size}")'

# Nobody else can alter the books.
refused private-field 'buffer.offset = 4; ring.put_back(buffer)'
refused private-field 'buffer.id = 1; ring.put_back(buffer)'
refused private-field 'ring.lent = none; ring.put_back(buffer)'

# A text has to have a byte limit.
refused refused 'ring.put_back(buffer); _ = bufring.Reader<(u8, Text)>.new().next(edit ring)'

# unbuilt MESSAGE DECLARATIONS: expects a reader of the type Record to stop the build, and say this.
read_record='ring.put_back(buffer); _ = bufring.Reader<Record>.new().next(edit ring)'
unbuilt() {
  declarations=$2
  refused refused "$read_record"
  grep -qF "$1" $folder/report || wrong "This should say \"$1\":"
}

# variant COUNT: declares a Record with this many cases.
variant() {
  echo 'type Record ='
  seq -f '  | case%g' "$1"
}

declarations=$(variant 256)
check "$read_record" || wrong "This should compile:"
unbuilt 'Record has more than 256 cases' "$(variant 257)"
unbuilt 'Record contains itself' 'data Record { children: List<Record> } where children.size <= 2'

name='type Name = Text where it.size <= 4'
unbuilt 'Record.names needs a count limit' "$name
data Record { names: List<Name> }"
unbuilt 'The byte limit in `name.size <= widths["name"]`' "$name"'
const widths = Map.of_pairs([("name", 2)])
data Record { name: Name } where name.size <= widths["name"]'
unbuilt 'The byte limit in `@name.size <= most`' 'type Name = Text where it.size <= 16
data Record { name: Name, most: u8 } where @name.size <= most'
unbuilt 'Record[] needs a byte limit' 'type Record = List<Text> where it.size <= 3'
unbuilt 'Record.note needs a byte limit' 'data Record { note: Text? }'
unbuilt 'Record is a list whose items take no bytes' 'data Empty {}
type Record = List<Empty> where it.size <= 3'
unbuilt 'Use a tuple, which has the same bytes' 'type Code = Text where it.size == 3
data Record { codes: [Code; 2] }'
unbuilt 'Use a tuple, which has the same bytes' 'type Code = Text where it.size == 3
type Scan = image(Box<[u8; 4096]>) | coded(Code)
data Record { scans: [Scan; 2] }'
unbuilt 'Record contains itself' 'type Record = leaf | fork([Box<Record>; 2])'
unbuilt 'Link contains itself' 'data Link { next: Box<Link>? }
data Record { links: [Link; 2] }'
unbuilt 'less than 4 GiB' 'type Line = Text where it.size <= 5000
type Record = List<Line> where it.size <= 1_000_000'

# This is Stet's own limit on an array of values that own memory.
declarations="$name
type Record = [Name; 20001]"
refused too-large "$read_record"
