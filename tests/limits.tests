import bufring { record_limit }
import ./helpers { hex, refusal_of }

type Name = Text where it.size <= 16

data Short { name: Name } where (name.size) <= 4
data Pair { name: Name, other: Name } where name.size <= other.size

test "a size in brackets is limited at its prefix" {
  expect refusal_of<Short>(hex("00000009 00000005 6162636465")) == (:record_too_long(9, 8), 9)
}

test "a comparison with another field is only tested on the whole record" {
  expect record_limit<Pair>() == 40
  expect refusal_of<Pair>(hex("0000000b 00000002 6162 00000001 63"))
    == (:broken_rule("Pair: name.size <= other.size"), 0)
}
