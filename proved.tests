// The proof covers the calls that return, so this checks that they do.
import ./tests/helpers { Small }

test "the proved relay runs to its end" (
  records: List<Sample>,
  count: Small,
  size: Small,
  turns: List<Turn>,
) {
  received = records_arrive_in_order(records, count, size, turns)
  expect received.map(record => encode(record)) == records.map(record => encode(record))
}

test "so do the relays after a drop" (
  earlier: List<u8>,
  records: List<Sample>,
  count: Small,
  size: Small,
  turns: List<Turn>,
) {
  var ring = Ring.new(count, size), reader = Reader<Sample>.new()
  _ = ring.write(earlier)
  _ = reader.next(edit ring) catch _ { none }
  _ = ring.write(earlier)
  received = match if each(false, true) { ring.borrow() } else { none } {
    some(buffer) =>
      records_arrive_after_a_drop_on_loan(records, edit ring, edit reader, buffer, 5, turns)
    none => records_arrive_after_a_drop(records, edit ring, edit reader, turns)
  }

  expect received.map(record => encode(record)) == records.map(record => encode(record))
}
