import bufring { encode, record_limit }
import ./helpers { expect_round_trip, hex, read_all, refusal_of }

type Name = Text where it.size <= 4
type Contents = List<u8> where it.size <= 8
type Command = ping | put(key: Name, value: Contents) | quit(u16)

test "a variant is its tag and then its case's values" {
  commands: List<Command> = [:ping, :put("ab", [0xff]), :quit(258)]
  expect record_limit<Command>() == 21
  expect encode(commands[0]) == hex("00000001 00")
  expect encode(commands[1]) == hex("0000000c 01 00000002 6162 00000001 ff")
  expect encode(commands[2]) == hex("00000003 02 0102")
  expect_round_trip(commands)
}

test "an unknown tag is refused where it ends, and can be skipped" {
  (refusal, unread) = refusal_of<Command>(hex("00000003 07 aabb 00000001 00"), :ping)
  expect refusal == :unknown_case("Command", 7) and unread == 7
  expect "{refusal}" == "Command has no case with the tag 7"
  expect refusal_of<Command>(hex("00000001 03 00000001 00"), :ping)
    == (:unknown_case("Command", 3), 5)
}

test "a case has to be within its limits, and to fill its record" {
  expect refusal_of<Command>(hex("00000016")) == (:record_too_long(22, 21), 0)
  expect refusal_of<Command>(hex("0000000a 01 00000005 6162636465"))
    == (:field_too_long("Command.put.key", 5, 4), 5)
  expect refusal_of<Command>(hex("00000002 00 00")) == (:wrong_length, 1)
  expect refusal_of<Command>(hex("00000000 00000001 00"), :ping) == (:wrong_length, 5)
}

type Light = red | amber | green
type Step = wait(Light) | run(Command, Bool)
type Lit = Light where it is not :red

data Script { steps: List<Step>, lights: [Lit; 2] } where steps.size <= 3

test "variants nest in each other, and in lists and arrays" (scripts: List<Script>) {
  expect read_all<Script>(scripts.flat_map(script => encode(script)), each(1, 5, 64)) == scripts
}

test "a refusal's path has each case, and the position of a value that has no name" {
  expect refusal_of<Script>(hex("0000000a 00000002 00 01 01 09 01 01"))
    == (:unknown_case("Script.steps[1].run.0", 9), 2)
  expect refusal_of<Script>(hex("0000000d 00000002 00 01 01 02 0001 02 01 01"))
    == (:invalid_field("Script.steps[1].run.1"), 0)
  expect refusal_of<Script>(hex("00000012 00000001 01 01 00000001 ff 00000000 00 01 01"))
    == (:invalid_field("Script.steps[0].run.0.put.key"), 0)
  expect refusal_of<Script>(hex("00000006 00000000 01 03"))
    == (:unknown_case("Script.lights[1]", 3), 0)
  expect refusal_of<Script>(hex("00000006 00000000 01 00"))
    == (:broken_rule("Lit: it is not :red"), 0)
}
