// Tests how a refusal names its field, and what it says.
import ./helpers { hex, refusal_of }

data R { a: Bool?, ab: Bool?, abc: Bool?? }

test "a field keeps its whole name, even if that starts with another's of the same type" {
  expect refusal_of<R>(hex("00000005 00 00 01 01 02")) == (:invalid_field("R.abc"), 0)
}

type V = a | b(Bool)

test "a tuple that's the whole record adds no name to a path" {
  expect refusal_of<(V, V)>(hex("00000003 00 01 02")) == (:invalid_field(".1.b.0"), 0)
}

type Pair = empty | full([Bool?; 2])

test "a path has each array's own name and index, inside a variant or around one" {
  expect refusal_of<(Pair, [Pair; 2])>(hex("00000006 00 00 01 00 01 02"))
    == (:invalid_field(".1[1].full.0[1]"), 0)
}
