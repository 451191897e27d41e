// A ring of fixed buffers. A producer fills them in order, and a reader borrows the oldest one,
// consumes some of it and puts it back.

pub type Positive = Size where it > 0

// A buffer's bytes. A loan shares them with the ring, with no copy.
type Memory = Frozen<List<u8>>

// A buffer as the ring knows it. `offset` counts the bytes that have been consumed.
type Slot { id: Size, bytes: Memory, offset: Size } where offset <= bytes.size

// A buffer on loan. It can't be copied or lost, so it has to go to `Ring.put_back` exactly once.
pub unique type Buffer {
  pub readonly id: Size,
  bytes: Memory,

  // The offset that it was lent with, and the one that it has now.
  start: Size,
  pub readonly offset: Size,
} where start <= offset <= bytes.size must finish

pub type Ring {
  pub readonly buffer_count: Positive,
  pub readonly buffer_size: Positive,

  // How many times a buffer has been filled, and how many times a spent one has come back.
  pub readonly fill_count: Size,
  pub readonly return_count: Size,

  // The id of the buffer that's on loan. That's the oldest filled one, which stays in `filled`, so
  // that the ring never has to take a borrower's word for what it lent.
  pub readonly lent: Size?,
  filled: Deque<Slot>,
  free: Deque<Slot>,

  // How many of the oldest filled buffers belong to a connection that was dropped. They only stay
  // in `filled` while the first of them is on loan, since buffers come back in order.
  dropped: Size,

  // The bytes that haven't been consumed, apart from those in a buffer on loan.
  waiting: Size,
}
  claim @dropped <= @filled.size and (@dropped == 0 or @lent is not none)
  claim @waiting == unread_in(@filled.items()[first_waiting(@lent, @dropped)..]).size

  // Every buffer is free or filled, and each fill is either still out or came back once.
  claim @free.size + @filled.size == @buffer_count
  claim @fill_count == @return_count + @filled.size

  // Buffers go round in order, so the nth to come back is the one that had the nth fill.
  claim if @lent is some(id) { @filled.size > 0 and id == @return_count % @buffer_count }
  claim every i, slot in @filled.items() { slot.id == (@return_count + i) % @buffer_count }
  claim every i, slot in @free.items() { slot.id == (@fill_count + i) % @buffer_count }

  // A buffer is free exactly when all of its bytes have been consumed or thrown away.
  claim every slot in @free.items() { slot.offset == slot.bytes.size }
  claim every slot in @filled.items() { slot.offset < slot.bytes.size }

// Makes a ring of empty buffers, whose ids count from 0. Their memory is allocated here, once.
pub fn Ring.new(buffer_count: Positive, buffer_size: Positive) -> Ring {
  claim result.buffer_count == buffer_count and result.buffer_size == buffer_size
  claim result.unread() == [] and result.lent is none and result.fill_count == 0

  var free = Deque<Slot>()
  for id in 0..buffer_count {
    var bytes = List<u8>()
    bytes.reserve_exact(buffer_size)
    free.push_back(Slot { id, bytes: Frozen.of(bytes), offset: 0 })
  }

  Ring {
    buffer_count,
    buffer_size,
    fill_count: 0,
    return_count: 0,
    lent: none,
    filled: Deque(),
    free,
    dropped: 0,
    waiting: 0,
  }
}

// Fills the next buffer with as many of the bytes as fit, like one completed read, and returns how
// many that was. It's 0 if no buffer is free.
pub fn Ring.fill(edit self, bytes: [u8]) -> Size {
  claim result == if old @free_count() == 0 { 0 } else { min(bytes.size, @buffer_size) }
  claim @unread() == old @unread() + bytes[..result]
  claim @fill_count == old @fill_count + if result > 0 { 1 } else { 0 }
  claim @return_count == old @return_count and @has_same_loan(old self)

  if bytes.is_empty() { return 0 }
  Slot { id, bytes: memory, .. } = @free.pop_front() else return 0

  size = min(bytes.size, @buffer_size)
  var contents = take memory
  contents.edit_value(list => {
    list.clear()
    list.extend(bytes[..size])
  })

  spec first = first_waiting(@lent, @dropped)
  spec earlier = @filled.items()[first..]
  @filled.push_back(Slot { id, bytes: contents, offset: 0 })

  // Without this step, the proof needs a long search.
  prove identical(@filled.items()[first..], earlier + [@filled.items()[@filled.size - 1]])
  @waiting = grown(@waiting, size)
  @fill_count += 1
  size
}

// Fills buffers until the bytes or the free buffers run out, and returns how many bytes it wrote.
pub fn Ring.write(edit self, bytes: [u8]) -> Size {
  claim result <= bytes.size and (result == bytes.size or @free_count() == 0)
  claim @unread() == old @unread() + bytes[..result]
  claim @return_count == old @return_count and @has_same_loan(old self)

  var written: Size = 0
  while written < bytes.size and not @free.is_empty() {
    decreases bytes.size - written

    written += @fill(bytes[written..])
  }

  written
}

// Lends the oldest buffer that has unread bytes, if there is one. Only one can be on loan at a
// time.
pub fn Ring.borrow(edit self) -> Buffer? {
  require @lent is none
  claim match result {
    some(buffer) => {
      @has_lent(buffer)
        and not @is_loan_dropped()
        and buffer.unread() == @on_loan()
        and buffer.unread().size > 0
        and buffer.unread() + @unread() == old @unread()
    }
    none => @lent is none and old @unread() == [] and @unread() == []
  }

  claim @return_count == old @return_count and @fill_count == old @fill_count

  slot = try @filled.first()
  buffer = Buffer { id: slot.id, bytes: slot.bytes, start: slot.offset, offset: slot.offset }
  @lent = buffer.id
  @waiting -= buffer.unread().size
  buffer
}

// Whether this is the buffer that's on loan: it has that id and those bytes, and was lent at that
// offset. Bytes that share their memory are equal at once, so the right buffer isn't read, except
// in JavaScript. Stet can't tell there that they share it.
pub fn Ring.has_lent(self, buffer: Buffer) -> Bool {
  @lent == buffer.id
    and @filled.first() is some(slot)
    and slot.offset == buffer.start
    and slot.bytes == buffer.bytes
}

// Ends the loan of a buffer that was borrowed from this ring. A spent buffer returns to the
// producer. Any other is kept, with its offset, and is the next to be borrowed. But if the
// connection was dropped during the loan, all of that connection's buffers return. It panics if the
// buffer isn't the one on loan.
pub inline fn Ring.put_back(edit self, take buffer: Buffer) {
  require @has_lent(buffer)
  spec kept = if old @is_loan_dropped() { [] } else { (old buffer).unread() }
  claim @lent is none and @unread() == kept + old @unread()
  claim @return_count == old @return_count + max(old @dropped, if kept.size == 0 { 1 } else { 0 })
  claim @fill_count == old @fill_count

  // Whatever buffer it's given, the ring gains no byte that it didn't lend.
  claim @unread() == (old self).on_loan().last_items(kept.size) + old @unread()

  @end_loan(buffer)
}

// Puts back a buffer that's proved to be the right one, so that no build has to compare its bytes.
internal inline fn Ring.end_loan(edit self, take buffer: Buffer) {
  proved require @has_lent(buffer)
  spec kept = if old @is_loan_dropped() { [] } else { (old buffer).unread() }
  claim @lent is none and @unread() == kept + old @unread()
  claim @return_count == old @return_count + max(old @dropped, if kept.size == 0 { 1 } else { 0 })
  claim @fill_count == old @fill_count

  Buffer { offset, .. } = take buffer
  if @dropped > 0 {
    free_oldest(@dropped, edit @filled, edit @free)
    @return_count += @dropped
    @dropped = 0
    @lent = none
    return
  }

  var slot = @filled.pop_front() else panic("a buffer on loan is a filled one")
  prove (old self).unread() == unread_in(@filled.items())
  slot.offset = offset
  prove (old buffer).unread() == slot.bytes.value[slot.offset..]
  @lent = none
  @waiting = grown(@waiting, slot.bytes.size - offset)
  if offset < slot.bytes.size {
    @filled.push_front(slot)
  } else {
    @free.push_back(slot)
    @return_count += 1
  }
}

// Throws away the bytes that are waiting, and returns how many there were. Every buffer returns to
// the producer, unless one is on loan. Then they return when that's put back.
internal fn Ring.drop_connection(edit self) -> Size {
  claim result == (old @unread()).size and @unread() == []
  claim @fill_count == old @fill_count and @lent == old @lent
  claim if @lent is none {
    @free_count() == @buffer_count and @return_count == @fill_count
  }

  claim if @lent is not none {
    @is_loan_dropped() and identical(self, Ring { ..old self, dropped: @filled.size, waiting: 0 })
  }

  claim if @lent is none and result == 0 { identical(self, old self) }

  count = @filled.size
  if @lent is none {
    free_oldest(count, edit @filled, edit @free)
    @return_count += count
  } else {
    @dropped = count
  }

  replace(edit @waiting, 0)
}

fn free_oldest(count: Size, edit filled: Deque<Slot>, edit free: Deque<Slot>) {
  for _ in 0..count {
    var slot = filled.pop_front() else panic("a dropped buffer is a filled one")
    slot.offset = slot.bytes.size
    free.push_back(slot)
  }
}

// How many buffers the producer could fill now.
pub fn Ring.free_count(self) -> Size { @free.size }

// How many bytes are waiting to be consumed, apart from those in a buffer that's on loan.
pub fn Ring.unread_size(self) -> Size {
  claim result == @unread().size

  @waiting
}

fn grown(waiting: Size, more: Size) -> Size {
  Size.of(waiting + more) else panic("the buffers fit in memory")
}

// The bytes that haven't been consumed yet, without a copy.
pub fn Buffer.unread(self) -> [u8] { @bytes[@offset..] }

// Marks the first `count` unread bytes as consumed.
pub fn Buffer.consume(edit self, count: Size) {
  require count <= @unread().size
  claim @unread() == (old self).unread()[count..] and @is_same_loan(old self)

  @offset += count
}

// The bytes that are waiting in the ring, oldest first, apart from those in a buffer on loan.
pub spec fn Ring.unread(self) -> [u8] {
  unread_in(@filled.items()[first_waiting(@lent, @dropped)..])
}

// The bytes that the buffer on loan had left when it was lent.
pub spec fn Ring.on_loan(self) -> [u8] { unread_in(@filled.items()[..loans(@lent)]) }

// Whether the buffer on loan belongs to a connection that has been dropped.
pub spec fn Ring.is_loan_dropped(self) -> Bool { @dropped > 0 }

// How many buffers are only waiting for that one to be put back, including itself.
pub spec fn Ring.dropped_count(self) -> Int { @dropped }

pub spec fn Ring.has_same_loan(self, other: Ring) -> Bool {
  @lent == other.lent
    and @dropped == other.dropped
    and (@lent is none or identical(@filled.first(), other.filled.first()))
}

pub spec fn Buffer.is_same_loan(self, other: Buffer) -> Bool {
  @id == other.id and @start == other.start and @bytes == other.bytes
}

pub proof fn a_full_ring_has_bytes(ring: Ring) {
  claim if ring.lent is none and ring.free_count() == 0 { ring.unread().size > 0 }
}

spec fn unread_in(slots: [Slot]) -> [u8] { slots.flat_map(slot => slot.bytes[slot.offset..]) }

// The position in `filled` of the first buffer whose bytes are waiting. Those before it are on loan
// or dropped, and the dropped ones include the one on loan.
spec fn first_waiting(lent: Size?, dropped: Size) -> Int { max(loans(lent), dropped) }

spec fn loans(lent: Size?) -> Int {
  if lent is none { 0 } else { 1 }
}
