// A ring of fixed buffers. A producer fills them in order, and a reader borrows the oldest one,
// consumes some of it and puts it back.

pub type Positive = Size where it > 0

// A buffer while the ring has it. `offset` counts the bytes that have been consumed.
type Slot { id: Size, bytes: List<u8>, offset: Size } where offset <= bytes.size

// A buffer on loan. It has the buffer's memory, so the producer can't overwrite it, and it can't be
// copied or dropped, so it has to go to `Ring.put_back` exactly once.
pub unique type Buffer { pub readonly id: Size, bytes: List<u8>, pub readonly offset: Size }
  where offset <= bytes.size must finish

pub type Ring {
  pub readonly buffer_count: Positive,
  pub readonly buffer_size: Positive,

  // How many times a buffer has been filled, and how many times a spent one has come back.
  pub readonly fill_count: Size,
  pub readonly return_count: Size,

  // The id of the buffer that's on loan.
  pub readonly lent: Size?,
  filled: Deque<Slot>,
  free: Deque<Slot>,
}

// Makes a ring of empty buffers, whose ids count from 0. Their memory is allocated here, once.
pub fn Ring.new(buffer_count: Positive, buffer_size: Positive) -> Ring {
  var free = Deque<Slot>()
  for id in 0..buffer_count {
    var bytes = List<u8>()
    bytes.reserve_exact(buffer_size)
    free.push_back(Slot { id, bytes, offset: 0 })
  }

  Ring {
    buffer_count,
    buffer_size,
    fill_count: 0,
    return_count: 0,
    lent: none,
    filled: Deque(),
    free,
  }
}

// Fills the next buffer with as many of the bytes as fit, like one completed read, and returns how
// many that was. It's 0 if no buffer is free.
pub fn Ring.fill(edit self, bytes: [u8]) -> Size {
  if bytes.is_empty() { return 0 }
  Slot { id, bytes: memory, .. } = @free.pop_front() else return 0

  size = min(bytes.size, @buffer_size)
  var contents = take memory
  contents.clear()
  contents.extend(bytes[..size])
  @filled.push_back(Slot { id, bytes: contents, offset: 0 })
  @fill_count += 1
  size
}

// Fills buffers until the bytes or the free buffers run out, and returns how many bytes it wrote.
pub fn Ring.write(edit self, bytes: [u8]) -> Size {
  var written: Size = 0
  while written < bytes.size and not @free.is_empty() { written += @fill(bytes[written..]) }
  written
}

// Lends the oldest buffer that has unread bytes, if there is one. Only one can be on loan at a
// time.
pub fn Ring.borrow(edit self) -> Buffer? {
  require @lent is none

  Slot { id, bytes, offset } = try @filled.pop_front()
  @lent = id
  Buffer { id, bytes, offset }
}

// Ends the loan of a buffer that was borrowed from this ring. A spent buffer returns to the
// producer. Any other is kept, with its offset, and is the next to be borrowed.
pub fn Ring.put_back(edit self, take buffer: Buffer) {
  require @lent == buffer.id

  Buffer { id, bytes, offset } = take buffer
  @lent = none
  if offset < bytes.size {
    @filled.push_front(Slot { id, bytes, offset })
  } else {
    @free.push_back(Slot { id, bytes, offset })
    @return_count += 1
  }
}

// How many buffers the producer could fill now.
pub fn Ring.free_count(self) -> Size { @free.size }

// How many bytes are waiting to be consumed, apart from those in a buffer that's on loan.
pub fn Ring.unread_size(self) -> Size {
  var total: Size = 0
  for slot in @filled { total += slot.bytes.size - slot.offset }
  total
}

// The bytes that haven't been consumed yet, without a copy.
pub fn Buffer.unread(self) -> [u8] { @bytes[@offset..] }

// Marks the first `count` unread bytes as consumed.
pub fn Buffer.consume(edit self, count: Size) {
  require count <= @unread().size

  @offset += count
}
