import bufring { encode, record_limit }
import ./helpers { Name, expect_round_trip, hex, read_all, refusal_of }

type Digit = u8 where it <= 9

data Empty {}
data Cell { is_set: Bool, name: Name }
data Grid { rows: [[Cell; 2]; 2], last: Digit }

test "an array is just its items" {
  pair: [u16; 2] = [1, 258]
  expect encode(pair) == hex("00000004 0001 0102") and record_limit<[u16; 2]>() == 4
  expect record_limit<Grid>() == 4 * (1 + 8) + 1
  expect_round_trip([pair, [3, 4]])
}

test "nested arrays are read back" (grids: List<Grid>) {
  expect read_all<Grid>(grids.flat_map(grid => encode(grid)), each(1, 5, 64)) == grids
}

data Hollow { nothing: [Name; 0], id: u8, empties: [[Empty; 1000]; 1000] }

test "an array may take no bytes" {
  expect record_limit<Hollow>() == 1
  expect read_all<Hollow>(hex("00000001 07 00000001 08"), 3).map(hollow => hollow.id) == [7, 8]
}

test "a refusal gives the index of each item that its field is in" {
  blank = "00 00000000"
  expect refusal_of<Grid>(hex("00000015 {blank} {blank} 00 00000005 {blank} 00"))
    == (:field_too_long("Grid.rows[1][0].name", 5, 4), 6)
  expect refusal_of<Grid>(hex("00000015 {blank} 02 00000000 {blank} {blank} 00"))
    == (:invalid_field("Grid.rows[0][1].is_set"), 0)
  expect refusal_of<[Bool; 3]>(hex("00000003 01 00 02")) == (:invalid_field("[2]"), 0)
}

test "a rule is tested on every item" {
  expect refusal_of<[Digit; 3]>(hex("00000003 01 02 0a")) == (:broken_rule("Digit: it <= 9"), 0)
}

test "an item that would run past the record's end isn't consumed" {
  expect refusal_of<[u16; 2]>(hex("00000003 0001 00 00000004 0001 0002"), [1, 2])
    == (:wrong_length, 9)
}

data Address { octets: [u8; 4], ports: [(u16, Bool); 2] }

test "arrays of numbers and of pairs are read" {
  expect read_all<Address>(hex("0000000a 0a0b0c0d 0001 01 0002 00"), 4)
    == [Address { octets: [10, 11, 12, 13], ports: [(1, true), (2, false)] }]
}

// This rule would panic on a stand-in of 0.
type Divisor = u8 where divides_91(it)

fn divides_91(number: u8) -> Bool { 91 % number == 0 and number > 1 }

test "items with no text or list may have any rule" {
  expect_round_trip<[Divisor; 3]>([[7, 13, 91], [13, 13, 7]])
  expect_round_trip<[[Box<Divisor>; 1]; 2]>([[[Box.of(7)], [Box.of(13)]]])
}

type Word = Name where not it.is_empty()
type Port = u16 where it >= 1024
type Debt = i8 where it < 0
type Ratio = F32 where it >= 0.5
type Words = List<Word> where 1 <= it.size <= 2
type Code = Text where it.size == 3
type Place = coded(Code) | named(Word)

data Host { id: u8, year: u16, name: Word, port: Port, debt: Debt, ratio: Ratio }
  where id != 0, year > 1969

test "items whose rules refuse zeros and empty texts are read too" {
  host = Host { id: 9, year: 2000, name: "ab", port: 8080, debt: -5, ratio: 0.75 }
  expect_round_trip<[Host; 2]>([[host, Host { ..host, name: "c" }]])
  expect_round_trip<[Words; 2]>([[["x", "yz"], ["w"]]])
  expect_round_trip<[Place; 2]>([[:coded("abc"), :named("d")]])
  expect_round_trip<[Code?; 2]>([["abc", none]])
  expect_round_trip<(u8, [Host; 0], [Port; 0])>([(1, [], [])])
}
