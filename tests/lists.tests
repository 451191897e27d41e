import bufring { encode, record_limit }
import ./helpers { Name, expect_round_trip, hex, read_all, refusal_of }

type Digit = u8 where it <= 9
type Few<T> = List<T> where it.size <= 3

data Post { tags: List<Name>, id: u8 } where tags.size <= 3
data Row { cells: Few<(Bool, Name)> }
data Sheet { rows: Few<Row>, columns: [Few<u8>; 2] } where rows.size < 3

test "a list is its count and then its items" {
  post = Post { tags: ["a", ""], id: 7 }
  expect encode(post) == hex("0000000e 00000002 00000001 61 00000000 07")
  expect_round_trip([post, Post { tags: [], id: 8 }, Post { tags: ["abcd", "b", "c"], id: 9 }])
}

test "a list counts as its longest encoding, by the lowest of its limits" {
  expect record_limit<Post>() == 4 + 3 * 8 + 1
  expect record_limit<Sheet>() == 4 + 2 * (4 + 3 * 9) + 2 * 7
}

type Flags = List<Bool> where it.size <= 0xffff_fffb

test "a count's limit may be as high as a record's prefix allows" {
  expect record_limit<Flags>() == 0xffff_ffff
  expect_round_trip<Flags>([[true, false], []])
}

test "nested lists are read back" (sheets: List<Sheet>) {
  expect read_all<Sheet>(sheets.flat_map(sheet => encode(sheet)), each(1, 5, 64)) == sheets
}

test "a count over its limit is refused where it ends, and can be skipped" {
  next = Post { tags: [], id: 8 }
  (refusal, unread) = refusal_of<Post>(hex("00000006 00000004 aabb") + encode(next), next)
  expect refusal == :too_many_items("Post.tags", 4, 3) and unread == 2 + 9
  expect "{refusal}" == "Post.tags has 4 items, and its limit is 3"

  expect refusal_of<Sheet>(hex("0000000d 00000002 00000000 ffffffff 00"))
    == (:too_many_items("Sheet.rows[1].cells", 0xffff_ffff, 3), 1)
}

test "only a list of plain bytes is too long, and not of too many items" {
  stream = hex("00000006 00000004 0102")
  expect refusal_of<Few<u8>>(stream) == (:field_too_long("Few", 4, 3), 2)
  expect refusal_of<Few<Digit>>(stream) == (:too_many_items("Few", 4, 3), 2)
  expect refusal_of<Few<i8>>(stream) == (:too_many_items("Few", 4, 3), 2)
}

test "a count within its limit is accepted, though its items can't fit" {
  expect refusal_of<Few<u16>>(hex("00000007 00000003 0001 00")) == (:wrong_length, 1)
  expect refusal_of<Few<u16>>(hex("00000003 000000")) == (:wrong_length, 3)
}

test "every item is tested, once the record is whole" {
  first = "00000001 01 00000001 61"
  second = "00000002 00 00000000 01 00000001 ff"
  expect refusal_of<Sheet>(hex("00000025 00000002 {first} {second} 00000000 00000000"))
    == (:invalid_field("Sheet.rows[1].cells[1].1"), 0)
  expect refusal_of<Sheet>(hex("00000025 00000002 {first} {second} 00000000 00000004"))
    == (:field_too_long("Sheet.columns[1]", 4, 3), 0)
  expect refusal_of<Few<Digit>>(hex("00000007 00000003 01 02 0a"))
    == (:broken_rule("Digit: it <= 9"), 0)
}
