// Laws about several calls. This file is only here for its proofs, and users can't import it.

part proofs/proved

import ./bufring { Command, Flat, Floats, Sample, Sender, Signed, Unsigned, encode }
import ./decoder { Decoder, fresh_decoder_parses, outcome_is_final }
import ./format {
  Token, Stream, fields_join, fields_left, is_within_limits, parse, what_is_written_is_read,
  written, written_fields,
}
import ./layout { Field, Layout, Part, fields_in, longest_record, repeated }
import ./reader { Reader, drain }
import ./ring { Buffer, Positive, Ring, a_full_ring_has_bytes }
import ./wire { Wire, are_read_from, bytes_of, bytes_of_all, tokens_of, tokens_of_all, layout_of }

// The producer offers this many bytes, or the reader consumes what it can.
pub type Turn = fill(Size) | read

// Whatever the ring's size, and however the two sides take turns, the record at the front of a
// stream meets the fate that `parse` gives it, at the same byte.
pub fn buffers_make_no_difference(
  layout: Layout,
  stream: [u8],
  buffer_count: Positive,
  buffer_size: Positive,
  turns: [Turn],
) -> ProofOnly<Bool> {
  claim result

  var ring = Ring.new(buffer_count, buffer_size), decoder = Decoder.new(), sent: Size = 0
  for turn in turns {
    // Bytes only move from the stream to the ring, and from the ring to the decoder.
    invariant decoder.outcome(layout, ring.unread() + stream[sent..]) == parse(layout, stream)

    match turn {
      :fill(offered) => sent += ring.fill(stream[sent..].first_items(offered))
      :read => drain(edit ring, layout, edit decoder)
    }
  }

  proof_only(decoder.outcome(layout, ring.unread() + stream[sent..]) == parse(layout, stream))
}

// Every record is within the limits that were read off its type, and `encode` writes it as the
// format says. So it parses to its own fields, and leaves what follows it.
pub proof fn samples_round_trip(record: Sample, rest: [u8]) {
  claim parse(layout_of<Sample>, encode(record) + rest) == :decoded(tokens_of(record), rest)

  parses_back(record, rest)
}

// Whatever the ring's size, and however the two sides take turns, the records that are read are
// exactly those that were written, in order. None is refused.
pub fn records_arrive_in_order(
  records: [Sample],
  buffer_count: Positive,
  buffer_size: Positive,
  turns: [Turn],
) -> List<Sample> {
  claim terminates
  claim succeeds and identical(result, records)

  stream = records.flat_map(record => encode(record))
  var ring = Ring.new(buffer_count, buffer_size), reader = Reader<Sample>.new()
  prove stream == stream_of(records)
  relay(records, stream, edit ring, edit reader, turns)
}

// The same goes for the records that are written after a drop, whatever state the reader and its
// ring were in. So no byte from before the drop is read.
pub fn records_arrive_after_a_drop(
  records: [Sample],
  edit ring: Ring,
  edit reader: Reader<Sample>,
  turns: [Turn],
) -> List<Sample> {
  require ring.lent is none
  claim terminates
  claim succeeds and identical(result, records)

  _ = reader.drop_connection(edit ring)
  stream = records.flat_map(record => encode(record))
  prove stream == stream_of(records)
  relay(records, stream, edit ring, edit reader, turns)
}

// And if a buffer was on loan at the drop, however much of it was consumed, and however many of the
// new bytes were offered before it was put back.
pub fn records_arrive_after_a_drop_on_loan(
  records: [Sample],
  edit ring: Ring,
  edit reader: Reader<Sample>,
  take buffer: Buffer,
  offered: Size,
  turns: [Turn],
) -> List<Sample> {
  require ring.has_lent(buffer)
  claim terminates
  claim succeeds and identical(result, records)

  _ = reader.drop_connection(edit ring)
  stream = records.flat_map(record => encode(record))
  sent = ring.write(stream.first_items(offered))
  ring.put_back(buffer)
  prove stream == stream_of(records)
  relay(records, stream[sent..], edit ring, edit reader, turns)
}

// Sends the rest of the records' bytes through the ring, and returns the records that are read.
fn relay(
  records: [Sample],
  stream: [u8],
  edit ring: Ring,
  edit reader: Reader<Sample>,
  turns: [Turn],
) -> List<Sample> {
  require ring.lent is none
  proved require is_in_step(records, [], reader, ring.unread() + stream)
  claim terminates
  claim succeeds and identical(result, records)

  var sent: Size = 0, received = List<Sample>()
  for turn in turns {
    // What the reader has yet to get is always the records that haven't been received.
    invariant is_in_step(records, received, reader, ring.unread() + stream[sent..])

    match turn {
      :fill(offered) => sent += ring.fill(stream[sent..].first_items(offered))
      :read => _ = receive(records, stream[sent..], edit received, edit reader, edit ring)
    }
  }

  // Once the turns run out, the two sides alternate until there's nothing left to do.
  loop {
    invariant is_in_step(records, received, reader, ring.unread() + stream[sent..])
    decreases (records.size - received.size, ring.unread().size + stream.size - sent)

    sent += ring.write(stream[sent..])
    proof a_full_ring_has_bytes(ring)
    has_read = receive(records, stream[sent..], edit received, edit reader, edit ring)
    if not has_read and sent == stream.size { return received }
  }
}

// Keeps the next record, and returns whether there was one.
fn receive(
  records: [Sample],
  unsent: [u8],
  edit received: List<Sample>,
  edit reader: Reader<Sample>,
  edit ring: Ring,
) -> Bool {
  require ring.lent is none
  proved require is_in_step(records, received, reader, ring.unread() + unsent)
  claim terminates
  claim succeeds and ring.lent is none
  claim is_in_step(records, received, reader, ring.unread() + unsent)
  claim succeeds and received.size == old received.size + if result { 1 } else { 0 }
  claim succeeds and (result or ring.unread() == [])
  claim succeeds and (result or unsent.size > 0 or received.size == records.size)

  spec (count, waiting) = (received.size, ring.unread())
  proof outcome_is_final(reader.decoder, layout_of<Sample>, waiting, unsent)
  proof if count < records.size {
    first_is_read(records[count..])
    parses_back(records[count], [])
  }

  record = reader.next(edit ring) else return false

  proof fresh_decoder_parses(reader.decoder, layout_of<Sample>, ring.unread() + unsent)
  received.push(record)
  true
}

spec fn stream_of(records: [Sample]) -> [u8] { records.flat_map(record => bytes_of(record)) }

// Whether the first records have been received, and the reader will take the bytes that are
// `coming` for the others.
spec fn is_in_step(
  records: [Sample],
  received: [Sample],
  reader: Reader<Sample>,
  coming: [u8],
) -> Bool {
  received.size <= records.size
    and identical(received, records[..received.size])
    and reader.outcome(coming) == parse(layout_of<Sample>, stream_of(records[received.size..]))
}
