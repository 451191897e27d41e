// Tests where a record is refused, how the refusal names its field, and what it says.
import bufring { encode }
import ./helpers { Batch, hex, noted, refusal_of }

test "a bad count or tag is refused where it ends" {
  expect refusal_of<Batch>(hex("00000019 0001 0002 00 00000004") + [0; 16])
    == (:too_many_items("Batch.tags", 4, 3), 16)
  expect refusal_of<Batch>(hex("00000009 0001 0002 02 00000000"))
    == (:unknown_case("Batch.note", 2), 4)
}

test "an item may be invalid, or missing from its record" {
  expect refusal_of<Batch>(hex("00000013 0001 0002 00 00000002 00000001 61 00000001 ff"))
    == (:invalid_field("Batch.tags[1]"), 0)
  expect refusal_of<Batch>(hex("0000000e 0001 0002 00 00000002 00000001 61") + encode(noted), noted)
    == (:wrong_length, 19)
}

test "a refusal with an empty path is about a record" {
  (bad_tag, _) = refusal_of<u16?>(hex("00000001 02"))
  expect bad_tag == :unknown_case("", 2) and "{bad_tag}" == "a record has no case with the tag 2"

  (bad_flag, _) = refusal_of<Bool>(hex("00000001 02"))
  expect bad_flag == :invalid_field("")
    and "{bad_flag}" == "a record isn't a valid value of its type"
}

data R { a: Bool?, ab: Bool?, abc: Bool?? }

test "a field keeps its whole name, even if that starts with another's of the same type" {
  expect refusal_of<R>(hex("00000005 00 00 01 01 02")) == (:invalid_field("R.abc"), 0)
}

type V = a | b(Bool)

test "a tuple that's the whole record adds no name to a path" {
  expect refusal_of<(V, V)>(hex("00000003 00 01 02")) == (:invalid_field(".1.b.0"), 0)
}

type Pair = empty | full([Bool?; 2])

test "a path has each array's own name and index, inside a variant or around one" {
  expect refusal_of<(Pair, [Pair; 2])>(hex("00000006 00 00 01 00 01 02"))
    == (:invalid_field(".1[1].full.0[1]"), 0)
}
