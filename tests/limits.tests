import bufring { record_limit }
import ./helpers { hex, refusal_of }

type Name = Text where it.size <= 16

data Short { name: Name } where (name.size) <= 4
data Pair { name: Name, other: Name } where name.size <= other.size

test "a size in brackets is limited at its prefix" {
  expect refusal_of<Short>(hex("00000009 00000005 6162636465")) == (:record_too_long(9, 8), 9)
}

test "a comparison with another field is only tested on the whole record" {
  expect record_limit<Pair>() == 40
  expect refusal_of<Pair>(hex("0000000b 00000002 6162 00000001 63"))
    == (:broken_rule("Pair: name.size <= other.size"), 0)
}

data AtMostField { name: Name, most: u8 } where @name.size <= @most

test "so is one that writes both fields with an @" {
  expect record_limit<AtMostField>() == 21
  expect refusal_of<AtMostField>(hex("00000007 00000002 6162 01"))
    == (:broken_rule("AtMostField: @name.size <= @most"), 0)
}

data InRange { name: Name } where name.size is 1..=4
data InBox { name: Box<Name> } where name.value.size <= 4

test "a range of sizes, or a bound on a Box's value, is only tested on the whole record" {
  stream = hex("00000009 00000005 6162636465")
  expect record_limit<InRange>() == 20 and record_limit<InBox>() == 20
  expect refusal_of<InRange>(stream) == (:broken_rule("InRange: name.size is 1..=4"), 0)
  expect refusal_of<InBox>(stream) == (:broken_rule("InBox: name.value.size <= 4"), 0)
}
