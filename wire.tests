// Tests writing a record, and making one of the values that were decoded.
import ./layout { Value }

type Name = Text where 1 <= it.size <= 16

data Header { id: u16, size: u8, from: Name }
data Message { header: Header, pair: (Bool, Name) } where header.size <= 3

test "a record is written as its length and then its fields" {
  message = Message { header: Header { id: 0x102, size: 3, from: "é" }, pair: (true, "ab") }
  expect encode(message) == [0, 0, 0, 16, 1, 2, 3, 0, 0, 0, 2, 0xc3, 0xa9, 1, 0, 0, 0, 2, 'a', 'b']
}

test "values become a record, in the order of its fields" {
  var values: List<Value> = [:number(0x102), :number(3), :bytes(['a']), :number(1), :bytes(['b'])]
  expect assemble<Message>(edit values)
    == Message { header: Header { id: 0x102, size: 3, from: "a" }, pair: (true, "b") }
}

// Assembles a Message whose header has this size and sender, and whose pair has this flag.
fn message_of(size: u64, take from: List<u8>, flag: u64) -> Message {
  var values: List<Value> = [:number(1), :number(size), :bytes(from), :number(flag), :bytes(['b'])]
  assemble<Message>(edit values)
}

test "a value that its type can't have is refused" {
  expect message_of(3, [0xff], 1) fails :invalid_field("Message.header.from")
  expect message_of(3, ['a'], 2) fails :invalid_field("Message.pair.0")
  expect message_of(3, [], 1) fails :broken_rule("Name: 1 <= it.size <= 16")
  expect message_of(4, ['a'], 1) fails :broken_rule("Message: header.size <= 3")
}

type Span { from: u8, to: u8 } where from != 0, "can't start at 0"
  claim @from <= @to

Span is Wire

test "a broken rule is given in the type's own words, and claims count too" {
  var values: List<Value> = [:number(0), :number(1)]
  expect assemble<Span>(edit values) fails :broken_rule("Span: can't start at 0")

  values = [:number(2), :number(1)]
  expect assemble<Span>(edit values) fails :broken_rule("Span: @from <= @to")
}
