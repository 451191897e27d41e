import sim
import tasks
import ./tests/helpers { Small, ring_with }

// Borrows the oldest buffer, consumes at most `count` bytes of it and puts it back. Returns its id,
// the offset that it was lent with and the bytes that were consumed.
fn Ring.nibble(edit self, count: Size) -> (Size, Size, List<u8>)? {
  var buffer = try @borrow()
  piece = copy buffer.unread().first_items(count)
  seen = (buffer.id, buffer.offset, copy piece)
  buffer.consume(piece.size)
  @put_back(buffer)
  seen
}

test "a partly used buffer is kept with its offset, and returns once it's spent" {
  var ring = Ring.new(2, 4)
  expect ring.write("abcdef") == 6 and ring.free_count() == 0

  expect ring.nibble(3) == (0, 0, copy "abc".bytes)
  expect ring.return_count == 0 and ring.unread_size() == 3
  expect ring.fill("g") == 0

  expect ring.nibble(9) == (0, 3, copy "d".bytes)
  expect ring.return_count == 1 and ring.fill("ghijk") == 4

  expect ring.nibble(9) == (1, 0, copy "ef".bytes)
  expect ring.nibble(9) == (0, 0, copy "ghij".bytes)
  expect ring.nibble(9) is none and ring.free_count() == 2
}

test "an empty fill takes no buffer" {
  var ring = Ring.new(1, 4)
  expect ring.fill("") == 0 and ring.write("") == 0
  expect ring.free_count() == 1 and ring.fill_count == 0
}

test "each fill takes a new buffer, even if the last one has room" {
  var ring = Ring.new(2, 4)
  expect ring.fill("a") == 1 and ring.fill("b") == 1 and ring.fill("c") == 0
  expect ring.free_count() == 0
}

test "the producer can't have a buffer that's on loan, even a spent one" {
  var ring = Ring.new(2, 2)
  _ = ring.fill("ab")
  var buffer = ring.borrow() else panic("a buffer was filled")
  buffer.consume(2)
  written = ring.write("cdef")
  ring.put_back(buffer)
  expect written == 2 and ring.write("ef") == 2
}

type Step = fill(List<u8>) | consume(Small) | look

test "a ring behaves like a queue of chunks" (count: Small, size: Small, steps: List<Step>) {
  var ring = Ring.new(count, size), chunks = List<List<u8>>(), offset: Size = 0, returns = 0
  for step in steps {
    if step is :fill(bytes) {
      fits = if chunks.size < count { min(bytes.size, size) } else { 0 }
      expect ring.fill(bytes) == fits
      if fits > 0 { chunks.push(copy bytes[..fits]) }
    } else {
      wanted: Size = if step is :consume(n) { n } else { 0 }
      seen = ring.nibble(wanted)
      if chunks.is_empty() {
        expect seen is none
      } else {
        piece = copy chunks[0][offset..].first_items(wanted)
        expect seen == (returns % count, offset, copy piece)
        offset += piece.size
        if offset == chunks[0].size {
          chunks.remove(0)
          offset = 0
          returns += 1
        }
      }
    }

    expect ring.return_count == returns and ring.fill_count == returns + chunks.size
    expect ring.free_count() == count - chunks.size
    expect ring.unread_size() == chunks.sum(chunk => chunk.size) - offset
  }
}

// Borrows from both rings and consumes a byte of each buffer. Returns whether each ring would take
// the other's buffer.
fn would_swap(edit a: Ring, edit b: Ring) -> (Bool, Bool) {
  var from_a = a.borrow() else panic("a buffer was filled")
  var from_b = b.borrow() else panic("a buffer was filled")
  from_a.consume(1)
  from_b.consume(1)
  answers = (a.has_lent(from_b), b.has_lent(from_a))
  a.put_back(from_a)
  b.put_back(from_b)
  answers
}

test "a ring knows its own buffer from another's of the same id" {
  var a = ring_with("aaaa")
  var b = ring_with(each("bbbbbbbb", "bbbb", "aaab", "aaaaa", "aaa"), size: 8)
  expect would_swap(edit a, edit b) == (false, false)
}

test "even if they have the same bytes, but were lent at different offsets" {
  var a = ring_with("aaaa"), b = ring_with("aaaa")
  _ = b.nibble(1)
  expect would_swap(edit a, edit b) == (false, false)
}

test "or differ only in their ids" {
  var a = ring_with("aaaa"), b = ring_with("aaaaaaaa")
  _ = b.nibble(4)
  expect would_swap(edit a, edit b) == (false, false)
}

// Puts each ring's buffer back in itself, or in the other.
fn put_back_two(is_swapped: Bool) {
  var a = ring_with("aaaa"), b = ring_with("bbbbbbbb", size: 8)
  var first = a.borrow() else panic("a buffer was filled")
  var second = b.borrow() else panic("a buffer was filled")
  if is_swapped { swap(edit first, edit second) }
  a.put_back(first)
  b.put_back(second)
}

test "putting a buffer back in another ring panics" {
  expect tasks.isolated(() => put_back_two(false)) succeeds

  sim.allow_panics(1)
  expect tasks.isolated(() => put_back_two(true)) fails tasks.StopReport { reason: :panic, .. }
}

test "a ring takes another's buffer that has the same id, bytes and offset as its own" {
  var a = ring_with("aaaa"), b = ring_with("aaaa")
  from_a = a.borrow() else panic("a buffer was filled")
  from_b = b.borrow() else panic("a buffer was filled")
  a.put_back(from_b)
  b.put_back(from_a)
  expect a.nibble(9) == (0, 0, copy "aaaa".bytes) and b.nibble(9) == (0, 0, copy "aaaa".bytes)
}

test "the bytes of a buffer on loan aren't counted as waiting" {
  var ring = ring_with("abcdef")
  buffer = ring.borrow() else panic("a buffer was filled")
  waiting = ring.unread_size()
  ring.put_back(buffer)
  expect waiting == 2 and ring.unread_size() == 6
}
