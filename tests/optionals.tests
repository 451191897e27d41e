import bufring { encode, record_limit }
import ./helpers { expect_round_trip, hex, refusal_of }

type Name = Text where it.size <= 4

data Batch { pair: [u16; 2], note: Name?, tags: List<Name> } where tags.size <= 3

const tagged = Batch { pair: [1, 2], note: none, tags: ["a", ""] }
const noted = Batch { pair: [1, 2], note: "hi", tags: [] }

test "an optional is the tag 0, or the tag 1 and then its value" {
  expect record_limit<Batch>() == 41
  expect encode(tagged) == hex("00000012 0001 0002 00 00000002 00000001 61 00000000")
  expect encode(noted) == hex("0000000f 0001 0002 01 00000002 6869 00000000")
  expect_round_trip([tagged, noted])
}

test "an optional may be the whole record, or hold another" {
  records: List<u8??> = [none, some(none), some(some(0))]
  expect records.flat_map(record => encode(record))
    == hex("00000001 00 00000002 01 00 00000003 01 01 00")
  expect_round_trip(records)
}

test "a bad count or tag is refused where it ends" {
  expect refusal_of<Batch>(hex("00000019 0001 0002 00 00000004") + [0; 16])
    == (:too_many_items("Batch.tags", 4, 3), 16)
  expect refusal_of<Batch>(hex("00000009 0001 0002 02 00000000"))
    == (:unknown_case("Batch.note", 2), 4)
}

test "an optional adds nothing to a path" {
  expect refusal_of<Batch>(hex("00000009 0001 0002 01 00000005"))
    == (:field_too_long("Batch.note", 5, 4), 0)
  expect refusal_of<Batch?>(hex("0000000f 01 0001 0002 01 00000001 ff 00000000"))
    == (:invalid_field("Batch.note"), 0)
  expect refusal_of<Batch?>(hex("00000001 02")) == (:unknown_case("", 2), 0)
}

test "an item may be invalid, or missing from its record" {
  expect refusal_of<Batch>(hex("00000013 0001 0002 00 00000002 00000001 61 00000001 ff"))
    == (:invalid_field("Batch.tags[1]"), 0)
  expect refusal_of<Batch>(hex("0000000e 0001 0002 00 00000002 00000001 61") + encode(noted), noted)
    == (:wrong_length, 19)
}

test "a refusal with an empty path is about a record" {
  (bad_tag, _) = refusal_of<u16?>(hex("00000001 02"))
  expect bad_tag == :unknown_case("", 2) and "{bad_tag}" == "a record has no case with the tag 2"

  (bad_flag, _) = refusal_of<Bool>(hex("00000001 02"))
  expect bad_flag == :invalid_field("")
    and "{bad_flag}" == "a record isn't a valid value of its type"
}
