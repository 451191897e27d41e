// Reads the caller's records out of a ring.

import ./decoder { Decoder }
import ./format { Outcome, Stream, parse_after }
import ./layout { Layout }
import ./refusal { Refusal }
import ./ring { Ring }
import ./wire { Wire, assemble, layout_of }

// Reads records of type R from one stream. It holds no buffer between calls, so a record may be
// larger than the whole ring.
pub type Reader<R: Wire> { internal readonly decoder: Decoder }
  claim @decoder.is_valid()

pub fn Reader.new() -> Reader<R> {
  claim result.decoder.is_fresh()

  Reader { decoder: Decoder.new() }
}

// Returns the next record. If the ring runs out first, it returns none, and a later call carries on
// from the same byte. After a refusal, it consumes nothing and repeats that refusal until
// `skip` or `drop_connection` is called.
pub fn Reader.next(edit self, edit ring: Ring) -> R? fails Refusal {
  require ring.lent is none
  claim ring.lent is none
  claim match (old self).outcome((old ring).unread()) {
    :unfinished => {
      succeeds
        and result is none
        and ring.unread() == []
        and @decoder.follows(old @decoder, layout_of<R>, (old ring).unread())
    }
    :decoded(_, rest) => {
      ring.unread() == rest
        and if fails { @refused_left() == 0 } else { result is not none and @decoder.is_fresh() }
    }
    :too_long(rest, left) => {
      ring.unread() == rest
        and (fails :record_too_long(_, _) or fails :field_too_long(_, _, _))
        and @refused_left() == left
    }
    :too_many_items(rest, left) => {
      ring.unread() == rest and fails :too_many_items(_, _, _) and @refused_left() == left
    }
    :unknown_case(rest, left) => {
      ring.unread() == rest and fails :unknown_case(_, _) and @refused_left() == left
    }
    :malformed(rest, left) => ring.unread() == rest and fails and @refused_left() == left
  }

  // The record is made of the fields that were decoded, and if any R has those, it isn't refused.
  claim if (old self).outcome((old ring).unread()) is :decoded(tokens, _) {
    (fails or (result is some(record) and record.is_read_from(tokens, 0))) and every sent: R {
      if sent.is_read_from(tokens, 0) { succeeds and identical(result, some(sent)) }
    }
  }

  // A refusal lasts.
  claim if fails { @decoder.stage is :refused(_) }

  drain(edit ring, layout_of<R>, edit @decoder)
  if @decoder.stage is :refused(refusal) { fail refusal }
  if @decoder.stage is not :complete { return none }

  record = assemble<R>(edit @decoder.values) catch refusal {
    @decoder.refuse(refusal)
    fail refusal
  }

  @decoder.restart()
  record
}

// Gives up on the record that was refused, if there is one. Later calls of `next` pass over the
// rest of it without a copy, going by its length prefix, and then read the record after it.
pub fn Reader.skip(edit self) {
  claim match (old self).refused_left() {
    none => identical(self, old self)
    some(left) => every layout: Layout, stream: Stream {
      @decoder.outcome(layout, stream.bytes) == parse_after(layout, left, stream.bytes)
    }
  }

  @decoder.skip()
}

// Starts afresh, so that the next byte that's written starts a record. It throws away the bytes
// that are waiting, and returns how many there were. Every buffer is then free, unless one is on
// loan. In that case they're freed when it's put back, and the rest of its bytes are thrown away.
pub fn Reader.drop_connection(edit self, edit ring: Ring) -> Size {
  claim result == (old ring).unread().size and ring.unread() == []
  claim @decoder.is_fresh() and @is_between_records()
  claim ring.fill_count == (old ring).fill_count and ring.lent == (old ring).lent
  claim if ring.lent is none {
    ring.free_count() == ring.buffer_count and ring.return_count == ring.fill_count
  } else {
    ring.is_loan_dropped()
      and ring.return_count == (old ring).return_count
      and ring.return_count + ring.dropped_count() == ring.fill_count
  }

  claim if ring.lent is none and result == 0 { identical(ring, old ring) }

  @decoder.drop_connection()
  ring.drop_connection()
}

// If this is false when the stream has ended, its last record was cut short or refused.
pub fn Reader.is_between_records(self) -> Bool { @decoder.is_between_records() }

// Feeds the ring's unread bytes to the decoder, until they run out or it stops.
pub fn drain(edit ring: Ring, layout: Layout, edit decoder: Decoder) {
  require ring.lent is none
  proved require decoder.is_valid()
  spec waiting = (old ring).unread()
  claim terminates
  claim ring.lent is none and decoder.is_valid()
  claim decoder.has_stopped() or ring.unread() == []
  claim has_moved(waiting, ring.unread(), old decoder, decoder, layout)
  claim decoder.outcome(layout, ring.unread()) == (old decoder).outcome(layout, waiting)

  while not decoder.has_stopped() {
    // Each byte that has left the ring has gone to the decoder, once and in order.
    invariant has_moved(waiting, ring.unread(), old decoder, decoder, layout)
    decreases ring.unread().size + if decoder.has_stopped() { 0 } else { 1 }

    var buffer = ring.borrow() else break
    count = decoder.feed(layout, buffer.unread())
    buffer.consume(count)
    ring.end_loan(buffer)
  }
}

// What will become of the current record, if these are the bytes that come next.
internal spec fn Reader.outcome(self, stream: [u8]) -> Outcome {
  @decoder.outcome(layout_of<R>, stream)
}

// If a record has been refused, how many of its bytes haven't been consumed.
internal spec fn Reader.refused_left(self) -> Int? {
  if @decoder.stage is :refused(_) { Int(@decoder.left) } else { none }
}

// Whether what's `left` is the end of what was `waiting`, and the decoder consumed all before it.
pub spec fn has_moved(
  waiting: [u8],
  left: [u8],
  before: Decoder,
  after: Decoder,
  layout: Layout,
) -> Bool {
  count = waiting.size - left.size
  count >= 0 and left == waiting[count..] and after.follows(before, layout, waiting[..count])
}
