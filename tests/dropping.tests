// Tests starting afresh after a dropped connection.
import bufring { Reader, Ring, encode }
import ./helpers { Batch, Name, Small, hex, ring_with, send }

type Contents = List<u8> where it.size <= 8
type Command = ping | put(key: Name, value: Contents) | quit(u16)

const ping = "00000001 00"
const quit = "00000003 02 0102"
const put = "0000000c 01 00000002 6162 00000001 ff"

// The id of the buffer that's the next to be read.
fn oldest_id(edit ring: Ring) -> Size {
  buffer = ring.borrow() else panic("a buffer was filled")
  id = buffer.id
  ring.put_back(buffer)
  id
}

test "a drop forgets a half-read record" {
  var ring = ring_with(hex(put)[..10]), reader = Reader<Command>.new()
  expect reader.next(edit ring) is none
  expect reader.drop_connection(edit ring) == 0 and reader.is_between_records()

  send(edit ring, hex(ping))
  expect reader.next(edit ring) == :ping
  expect ring.fill_count == 5 and ring.return_count == 5
}

test "a drop throws away whole records, and frees their buffers in order" {
  var ring = ring_with(hex("{ping} {quit}")), reader = Reader<Command>.new()
  expect reader.next(edit ring) == :ping
  expect reader.drop_connection(edit ring) == 7
  expect ring.free_count() == 5 and ring.unread_size() == 0
  expect ring.fill_count == 3 and ring.return_count == 3
  expect reader.next(edit ring) is none

  send(edit ring, hex(ping))
  expect oldest_id(edit ring) == 3
}

test "a drop forgets a refusal" {
  var ring = ring_with(hex("00000003 07 aabb")), reader = Reader<Command>.new()
  expect reader.next(edit ring) fails :unknown_case("Command", 7)
  expect reader.drop_connection(edit ring) == 2
  expect reader.next(edit ring) is none

  send(edit ring, hex(quit))
  expect reader.next(edit ring) == :quit(258)
}

test "a drop forgets an unfinished skip" {
  var ring = ring_with(hex("000003e8 aabbccdd")), reader = Reader<Command>.new()
  expect reader.next(edit ring) fails :record_too_long(1000, 21)
  reader.skip()
  expect reader.next(edit ring) is none
  expect reader.drop_connection(edit ring) == 0

  send(edit ring, hex(ping))
  expect reader.next(edit ring) == :ping
}

test "a drop before anything is written changes nothing" {
  var ring = Ring.new(5, 4), reader = Reader<Command>.new()
  expect reader.drop_connection(edit ring) == 0
  expect reader.drop_connection(edit ring) == 0
  expect ring.fill_count == 0 and ring.return_count == 0 and reader.is_between_records()
}

test "a drop forgets its place in a list" {
  var ring = Ring.new(5, 4), reader = Reader<Batch>.new()
  send(edit ring, hex("00000012 0001 0002 00 00000002 00000001 61"))
  expect reader.next(edit ring) is none
  expect reader.drop_connection(edit ring) == 0

  send(edit ring, hex("0000000f 0001 0002 01 00000002 6869 00000000"))
  expect reader.next(edit ring) == Batch { pair: [1, 2], note: "hi", tags: [] }
}

test "a connection can drop after any byte, whether or not that was read" {
  cut = each(0..=16)
  is_read = each(false, true)
  var ring = ring_with(hex(put)[..cut]), reader = Reader<Command>.new()
  if is_read { _ = reader.next(edit ring) }
  expect reader.drop_connection(edit ring) == if is_read { 0 } else { cut }

  send(edit ring, encode(Command.put("c", [1, 2])))
  expect reader.next(edit ring) == :put("c", [1, 2]) and reader.next(edit ring) is none
}

test "a drop during a loan frees its buffers when the loan ends, and keeps none of their bytes" {
  var ring = ring_with(hex("{ping} {quit}")), reader = Reader<Command>.new()
  var buffer = ring.borrow() else panic("a buffer was filled")
  buffer.consume(each(0..=4))
  dropped = reader.drop_connection(edit ring)
  during = (ring.unread_size(), ring.free_count(), ring.return_count)
  written = ring.write(hex("{quit} {ping}"))
  ring.put_back(buffer)

  expect dropped == 8 and during == (0, 2, 0) and written == 8
  expect ring.unread_size() == 8 and ring.free_count() == 3 and ring.return_count == 3
  expect oldest_id(edit ring) == 3

  send(edit ring, hex(ping)[1..])
  expect reader.next(edit ring) == :quit(258) and reader.next(edit ring) == :ping
}

test "a second drop during the same loan throws away what was written after the first" {
  var ring = ring_with([1; 12]), reader = Reader<u8>.new()
  buffer = ring.borrow() else panic("a buffer was filled")
  first = reader.drop_connection(edit ring)
  written = ring.write(hex("00000001 07"))
  second = reader.drop_connection(edit ring)
  free_during = ring.free_count()
  ring.put_back(buffer)

  expect first == 8 and written == 5 and second == 5 and free_during == 0
  expect ring.free_count() == 5 and ring.fill_count == 5 and ring.return_count == 5

  send(edit ring, hex("00000001 09"))
  expect reader.next(edit ring) == 9 and reader.next(edit ring) is none
}

// The producer queues a command or offers this many bytes, the reader asks for a record, or the
// connection drops. In `drop_on_loan`, the next connection sends its command before the loan ends.
type Step = queue(Command) | fill(Small) | read | drop | drop_on_loan(consumed: Small, Command)

test "each connection's records are read in order, and none of an earlier one's" (
  count: Small,
  size: Small,
  steps: List<Step>,
) {
  var ring = Ring.new(count, size), reader = Reader<Command>.new()
  var unsent = List<u8>(), expected = Deque<Command>()
  for step in steps {
    match step {
      :queue(command) => {
        unsent.extend(encode(command))
        expected.push_back(command)
      }
      :fill(offered) => unsent.remove_range(0, ring.fill(unsent.first_items(offered)))
      :read => if reader.next(edit ring) is some(command) { expect expected.pop_front() == command }
      :drop => {
        (waiting, fills) = (ring.unread_size(), ring.fill_count)
        expect reader.drop_connection(edit ring) == waiting and reader.is_between_records()
        expect ring.free_count() == count and ring.fill_count == fills
        unsent.clear()
        expected.clear()
      }
      :drop_on_loan(consumed, command) => {
        fills = ring.fill_count
        var buffer = ring.borrow() else continue
        _ = reader.drop_connection(edit ring)
        buffer.consume(min(consumed, buffer.unread().size))
        unsent = encode(command)
        unsent.remove_range(0, ring.write(unsent))
        ring.put_back(buffer)
        expect ring.return_count == fills
        expected.clear()
        expected.push_back(command)
      }
    }

    expect ring.fill_count - ring.return_count == count - ring.free_count()
    if ring.unread_size() > 0 { expect oldest_id(edit ring) == ring.return_count % count }
  }

  while not unsent.is_empty() or ring.unread_size() > 0 {
    unsent.remove_range(0, ring.write(unsent))
    if reader.next(edit ring) is some(command) { expect expected.pop_front() == command }
  }

  expect expected.is_empty() and reader.is_between_records()
}
