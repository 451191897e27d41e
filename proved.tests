// The proof covers the calls that return, so this checks that they do.
type Small = Size where 1 <= it <= 9

test "the proved relay runs to its end" (
  records: List<Sample>,
  count: Small,
  size: Small,
  turns: List<Turn>,
) {
  received = records_arrive_in_order(records, count, size, turns)
  expect received.map(record => encode(record)) == records.map(record => encode(record))
}
