import bufring { Reader, Ring, encode, record_limit }
import ./helpers { Name, expect_round_trip, hex, read_all, refusal_of }
import ./namesakes

type Contents = List<u8> where it.size <= 8
type Command = ping | put(key: Name, value: Contents) | quit(u16)

test "a variant is its tag and then its case's values" {
  commands: List<Command> = [:ping, :put("ab", [0xff]), :quit(258)]
  expect record_limit<Command>() == 21
  expect encode(commands[0]) == hex("00000001 00")
  expect encode(commands[1]) == hex("0000000c 01 00000002 6162 00000001 ff")
  expect encode(commands[2]) == hex("00000003 02 0102")
  expect_round_trip(commands)
}

test "an unknown tag is refused where it ends, and can be skipped" {
  (refusal, unread) = refusal_of<Command>(hex("00000003 07 aabb 00000001 00"), :ping)
  expect refusal == :unknown_case("Command", 7) and unread == 7
  expect "{refusal}" == "Command has no case with the tag 7"
  expect refusal_of<Command>(hex("00000001 03 00000001 00"), :ping)
    == (:unknown_case("Command", 3), 5)
}

test "a case has to be within its limits, and to fill its record" {
  expect refusal_of<Command>(hex("00000016")) == (:record_too_long(22, 21), 0)
  expect refusal_of<Command>(hex("0000000a 01 00000005 6162636465"))
    == (:field_too_long("Command.put.key", 5, 4), 5)
  expect refusal_of<Command>(hex("00000002 00 00")) == (:wrong_length, 1)
  expect refusal_of<Command>(hex("00000000 00000001 00"), :ping) == (:wrong_length, 5)
}

type Light = red | amber | green
type Step = wait(Light) | run(Command, Bool)
type Lit = Light where it is not :red

data Script { steps: List<Step>, lights: [Lit; 2] } where steps.size <= 3

test "variants nest in each other, and in lists and arrays" (scripts: List<Script>) {
  expect read_all<Script>(scripts.flat_map(script => encode(script)), each(1, 5, 64)) == scripts
}

test "a refusal's path has each case, and the position of a value that has no name" {
  expect refusal_of<Script>(hex("0000000a 00000002 00 01 01 09 01 01"))
    == (:unknown_case("Script.steps[1].run.0", 9), 2)
  expect refusal_of<Script>(hex("0000000d 00000002 00 01 01 02 0001 02 01 01"))
    == (:invalid_field("Script.steps[1].run.1"), 0)
  expect refusal_of<Script>(hex("00000012 00000001 01 01 00000001 ff 00000000 00 01 01"))
    == (:invalid_field("Script.steps[0].run.0.put.key"), 0)
  expect refusal_of<Script>(hex("00000006 00000000 01 03"))
    == (:unknown_case("Script.lights[1]", 3), 0)
  expect refusal_of<Script>(hex("00000006 00000000 01 00"))
    == (:broken_rule("Lit: it is not :red"), 0)
}

type Node<T> =
  | number(i32)
  | both(Box<T>, Box<T>)
  | either(Box<T>, Box<T>)
  | equal(Box<T>, Box<T>)
  | less(Box<T>, Box<T>)
  | plus(Box<T>, Box<T>)

type Filter = Node<Node<Node<Node<Node<Node<i32>>>>>>

test "an expression of six levels is read, and refused by the path that it took" {
  nested: Filter = :both(Box.of(:number(1)), Box.of(:less(Box.of(:number(2)), Box.of(:number(3)))))
  expect record_limit<Filter>() == 319
  expect read_all<Filter>(hex("00000005 00 00000007"), 4) == [:number(7)]
  expect read_all<Filter>(hex("00000011 01 00 00000001 04 00 00000002 00 00000003"), 4) == [nested]
  expect refusal_of<Filter>(hex("00000011 01 00 00000001 04 00 00000002 06 00000003"))
    == (:unknown_case("Node.both.1.less.1", 6), 4)
}

type Flags = List<Bool?> where it.size <= 2
type Choice = off | on(Flags)

data Places { grid: [[Choice; 1]; 1], choice: Choice, flag: Bool? }

test "a variant that's in several places is named by the one that it's in" {
  expect refusal_of<Places>(hex("0000000a 01 00000002 00 01 02 00 00"))
    == (:invalid_field("Places.grid[0][0].on.0[1]"), 0)
  expect refusal_of<Places>(hex("0000000a 00 01 00000002 00 01 02 00"))
    == (:invalid_field("Places.choice.on.0[1]"), 0)
  expect refusal_of<Places>(hex("00000004 00 00 01 02")) == (:invalid_field("Places.flag"), 0)
}

type Short = Text where it.size <= 1
type Longest = Text where it.size <= 0xffff_fffb
type Never = List<Longest?> where it.size <= 0

test "variants that differ only in their limits each keep their own" {
  expect record_limit<(Short?, Name?)>() == 6 + 9
  expect refusal_of<(Name?, Short?)>(hex("00000008 00 01 00000002 6162")).0
    is :field_too_long(_, 2, 1)
}

test "a variant that's too long adds nothing to a list that has to be empty" {
  expect record_limit<Never>() == 4
}

// This is README.md's Command.
type Key = Text where it.size <= 8
type Keys = List<Key> where it.size <= 3
type Request = ping | put(key: Key, note: Key?) | remove(Keys)

test "a new case that's longer than any old one is refused as too long, and can be skipped" {
  expect record_limit<Request>() == 41
  var ring = Ring.new(10, 8), reader = Reader<Request>.new()
  expect ring.write(hex("00000041 03") + [0; 64] + hex("00000001 00")) == 74
  expect reader.next(edit ring) fails :record_too_long(65, 41)
  expect ring.unread_size() == 70

  reader.skip()
  expect reader.next(edit ring) == :ping
}

type N = Text where it.size <= 1
type V = a | b(N)

data R { a: V, b: namesakes.V }

test "variants of the same name in two modules each keep their own limits" {
  expect record_limit<R>() == 15
  expect read_all<R>(hex("00000008 00 01 00000002 6162"), 4) == [R { a: :a, b: :b("ab") }]
  expect refusal_of<R>(hex("00000008 01 00000002 6162 00")) == (:field_too_long("R.a.b.0", 2, 1), 3)
}
