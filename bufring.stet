// Simulates a ring of provided buffers, and reads length-prefixed records out of it.

pub module

// The stream is outside input, so no index or sum may be left to chance.
must only panic explicitly

part sample

import ./reader
import ./refusal
import ./ring
import ./wire

pub type Ring = ring.Ring
pub type Buffer = ring.Buffer
pub type Positive = ring.Positive
pub type Reader<R: Wire> = reader.Reader<R>
pub type Refusal = refusal.Refusal
pub trait Wire = wire.Wire

// Returns a record's bytes in the stream, with its length prefix, for a producer to write.
pub fn encode<R: Wire>(record: R) -> List<u8> {
  claim result == wire.bytes_of(record)

  wire.encode(record)
}

// The most that the length prefix of an R may say.
pub fn record_limit<R: Wire>() -> u32 { wire.layout_of<R>.limit }
