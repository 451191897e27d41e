// Reads the caller's records out of a ring.

import ./decoder { Decoder }
import ./layout { Layout }
import ./refusal { Refusal }
import ./ring { Ring }
import ./wire { Wire, assemble, layout_of }

// Reads records of type R from one stream. It holds no buffer between calls, so a record may be
// larger than the whole ring.
pub type Reader<R: Wire> { decoder: Decoder }

pub fn Reader.new() -> Reader<R> { Reader { decoder: Decoder.new() } }

// Returns the next record. If the ring runs out first, it returns none, and a later call carries on
// from the same byte. After a refusal, it consumes nothing and repeats that refusal until
// `skip` is called.
pub fn Reader.next(edit self, edit ring: Ring) -> R? fails Refusal {
  require ring.lent is none

  drain(edit ring, layout_of<R>, edit @decoder)
  if @decoder.stage is :refused(refusal) { fail refusal }
  if @decoder.stage is not :complete { return none }

  record = assemble<R>(edit @decoder.values) catch refusal {
    @decoder.refuse(refusal)
    fail refusal
  }

  @decoder.restart()
  record
}

// Gives up on the record that was refused, if there is one. Later calls of `next` pass over the
// rest of it without a copy, going by its length prefix, and then read the record after it.
pub fn Reader.skip(edit self) { @decoder.skip() }

// If this is false when the stream has ended, its last record was cut short or refused.
pub fn Reader.is_between_records(self) -> Bool { @decoder.is_between_records() }

// Feeds the ring's unread bytes to the decoder, until they run out or it stops.
fn drain(edit ring: Ring, layout: Layout, edit decoder: Decoder) {
  require ring.lent is none

  while not decoder.has_stopped() {
    var buffer = ring.borrow() else return
    buffer.consume(decoder.feed(layout, buffer.unread()))
    ring.put_back(buffer)
  }
}
