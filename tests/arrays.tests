import bufring { encode, record_limit }
import ./helpers { expect_round_trip, hex, read_all, refusal_of }

type Name = Text where it.size <= 4
type Digit = u8 where it <= 9

data Empty {}
data Cell { is_set: Bool, name: Name }
data Grid { rows: [[Cell; 2]; 2], last: Digit }

test "an array is just its items" {
  pair: [u16; 2] = [1, 258]
  expect encode(pair) == hex("00000004 0001 0102") and record_limit<[u16; 2]>() == 4
  expect record_limit<Grid>() == 4 * (1 + 8) + 1
  expect_round_trip([pair, [3, 4]])
}

test "nested arrays are read back" (grids: List<Grid>) {
  expect read_all<Grid>(grids.flat_map(grid => encode(grid)), each(1, 5, 64)) == grids
}

data Hollow { nothing: [Name; 0], id: u8, empties: [[Empty; 1000]; 1000] }

test "an array may take no bytes" {
  expect record_limit<Hollow>() == 1
  expect read_all<Hollow>(hex("00000001 07 00000001 08"), 3).map(hollow => hollow.id) == [7, 8]
}

test "a refusal gives the index of each item that its field is in" {
  blank = "00 00000000"
  expect refusal_of<Grid>(hex("00000015 {blank} {blank} 00 00000005 {blank} 00"))
    == (:field_too_long("Grid.rows[1][0].name", 5, 4), 6)
  expect refusal_of<Grid>(hex("00000015 {blank} 02 00000000 {blank} {blank} 00"))
    == (:invalid_field("Grid.rows[0][1].is_set"), 0)
  expect refusal_of<[Bool; 3]>(hex("00000003 01 00 02")) == (:invalid_field("[2]"), 0)
}

test "a rule is tested on every item" {
  expect refusal_of<[Digit; 3]>(hex("00000003 01 02 0a")) == (:broken_rule("Digit: it <= 9"), 0)
}

test "an item that would run past the record's end isn't consumed" {
  expect refusal_of<[u16; 2]>(hex("00000003 0001 00 00000004 0001 0002"), [1, 2])
    == (:wrong_length, 9)
}
