// The type that the package's generic code is proved for. Users can't name it.
//
// This is a part of bufring because `stet add` proves the claims without proved.stet. It tries a
// generic function that nothing uses for any Wire at all, and Wire's members have no claims.

part of bufring

// A generic function is only proved for the types that it's given, so Sample has a field of each
// kind.
internal type Name = Text where it.size <= 16
internal type Meters = distinct i32
internal type Unsigned = (u8, u16, u64)
internal type Signed = (i8, i16, Meters, Int)
internal type Floats = (F32, F64)
internal data Sender { id: u32, name: Name }

internal data Flat {
  is_urgent: Bool,
  sender: Sender,
  unsigned: Unsigned,
  signed: Signed,
  floats: Floats,
  payload: List<u8>,
} where payload.size <= 1000

internal type Command = ping | put(key: Name, value: Name?) | quit(u16)

internal data Sample { flat: Flat, commands: List<Command>, aliases: [Name; 2] }
  where commands.size <= 1000

// Nothing calls this. It gives a type to `encode` and `Reader.next`, whose claims need one.
internal fn relay_sample(record: Sample, edit reader: Reader<Sample>, edit ring: Ring) -> Sample? {
  require ring.lent is none

  _ = ring.write(encode(record))
  reader.next(edit ring)
}
