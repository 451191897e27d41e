// Laws about several calls. This file is only here for its proofs, and users can't import it.

part proofs/proved

import ./decoder { Decoder }
import ./format { is_within_limits, parse, what_is_written_is_read, written, written_fields }
import ./layout { Layout, longest_record }
import ./reader { Reader, drain }
import ./ring { Positive, Ring }
import ./wire { Wire, bytes_of, encode, fields_of, layout_of }

// The producer offers this many bytes, or the reader consumes what it can.
pub type Turn = fill(Size) | read

// Whatever the ring's size, and however the two sides take turns, the record at the front of a
// stream meets the fate that `parse` gives it, at the same byte.
pub fn buffers_make_no_difference(
  layout: Layout,
  stream: [u8],
  buffer_count: Positive,
  buffer_size: Positive,
  turns: [Turn],
) -> ProofOnly<Bool> {
  claim result

  var ring = Ring.new(buffer_count, buffer_size), decoder = Decoder.new(), sent: Size = 0
  for turn in turns {
    // Bytes only move from the stream to the ring, and from the ring to the decoder.
    invariant decoder.outcome(layout, ring.unread() + stream[sent..]) == parse(layout, stream)

    match turn {
      :fill(offered) => sent += ring.fill(stream[sent..].first_items(offered))
      :read => drain(edit ring, layout, edit decoder)
    }
  }

  proof_only(decoder.outcome(layout, ring.unread() + stream[sent..]) == parse(layout, stream))
}

// A generic function is only proved for the types that it's given.
pub type Name = Text where it.size <= 16
pub type Meters = distinct i32
pub data Sender { id: u32, name: Name }

pub data Sample {
  is_urgent: Bool,
  sender: Sender,
  unsigned: (u8, u16, u64),
  signed: (i8, i16, Meters, Int),
  floats: (F32, F64),
  payload: List<u8>,
} where payload.size <= 1000

pub fn next_sample(edit reader: Reader<Sample>, edit ring: Ring) -> Sample? {
  require ring.lent is none

  reader.next(edit ring)
}

// Every record is within the limits that were read off its type, and `encode` writes it as the
// format says. So it parses to its own fields, and leaves what follows it.
pub proof fn samples_round_trip(record: Sample, rest: [u8]) {
  claim parse(layout_of<Sample>, encode(record) + rest) == :decoded(fields_of(record), rest)

  parses_back(record, rest)
}
