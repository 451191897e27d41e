import bufring { encode, record_limit }
import ./helpers { Batch, expect_round_trip, hex, noted, refusal_of }

const tagged = Batch { pair: [1, 2], note: none, tags: ["a", ""] }

test "an optional is the tag 0, or the tag 1 and then its value" {
  expect record_limit<Batch>() == 41
  expect encode(tagged) == hex("00000012 0001 0002 00 00000002 00000001 61 00000000")
  expect encode(noted) == hex("0000000f 0001 0002 01 00000002 6869 00000000")
  expect_round_trip([tagged, noted])
}

test "an optional may be the whole record, or hold another" {
  records: List<u8??> = [none, some(none), some(some(0))]
  expect records.flat_map(record => encode(record))
    == hex("00000001 00 00000002 01 00 00000003 01 01 00")
  expect_round_trip(records)
}

test "an optional adds nothing to a path" {
  expect refusal_of<Batch>(hex("00000009 0001 0002 01 00000005"))
    == (:field_too_long("Batch.note", 5, 4), 0)
  expect refusal_of<Batch?>(hex("0000000f 01 0001 0002 01 00000001 ff 00000000"))
    == (:invalid_field("Batch.note"), 0)
  expect refusal_of<Batch?>(hex("00000001 02")) == (:unknown_case("", 2), 0)
}
