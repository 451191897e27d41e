// Converts numbers and Bools to and from the bits that they have in the stream.

part of wire

// A type that's written as the low `width` bytes of a u64.
trait Scalar: Owned {
  const width: Width
  to_bits(self) -> u64

  of_bits(bits: u64) -> Self?
    claim if result is some(value) { value.has_bits(bits) }
    claim every value: Self {
      if value.has_bits(bits) { identical(result, some(value)) }
    }

  of_number(number: Int) -> Self? {
    Self.of_bits(u64.wrap(number) & (u64.max_value() >> (64 - 8 * Self.width)))
  }

  spec has_bits(self, bits: Int) -> Bool { @to_bits() == bits }
}

every Scalar is Wire {
  fn describe(place: Place, _limit: Int?, edit parts: List<Part>, edit variants: Variants)
      fails Refused {
    parts.push(:field(Field { label: place.label, shape: :number(Self.width) }))
  }

  spec fn wire_tokens(self) -> [Token] { [Token.number(@to_bits())] }

  spec fn is_read_from(self, tokens: [Token], at: Int) -> Bool {
    tokens.get(at) is some(:number(bits)) and @has_bits(bits)
  }

  spec fn wire_bytes(self) -> [u8] { big_endian_bytes(@to_bits(), Self.width) }

  fn put(self, edit out: List<u8>) { out.extend(@to_bits().be_bytes()[8 - Self.width..]) }

  fn build(edit values: [Value], edit next: Size) -> Self fails Invalid {
    Self.of_bits(take_number(edit values, edit next)) else fail :bad_field
  }

  fn footprint() -> Footprint { footprint.of_number(Self.width) }

  fn stand_in(seed: Int, edit _spare: Size) -> Self? { Self.of_number(seed) }
}

u8 is Scalar {
  width = 1
  fn to_bits(self) -> u64 { self }
  fn of_bits(bits: u64) -> u8? { u8.of(bits) }
}

u16 is Scalar {
  width = 2
  fn to_bits(self) -> u64 { self }
  fn of_bits(bits: u64) -> u16? { u16.of(bits) }
}

u32 is Scalar {
  width = 4
  fn to_bits(self) -> u64 { self }
  fn of_bits(bits: u64) -> u32? { u32.of(bits) }
}

u64 is Scalar {
  width = 8
  fn to_bits(self) -> u64 { self }
  fn of_bits(bits: u64) -> u64? { bits }
}

i8 is Scalar {
  width = 1
  fn to_bits(self) -> u64 { u8.wrap(self) }
  fn of_bits(bits: u64) -> i8? { i8.wrap(try u8.of(bits)) }
}

i16 is Scalar {
  width = 2
  fn to_bits(self) -> u64 { u16.wrap(self) }
  fn of_bits(bits: u64) -> i16? { i16.wrap(try u16.of(bits)) }
}

i32 is Scalar {
  width = 4
  fn to_bits(self) -> u64 { u32.wrap(self) }
  fn of_bits(bits: u64) -> i32? { i32.wrap(try u32.of(bits)) }
}

Int is Scalar {
  width = 8
  fn to_bits(self) -> u64 { u64.wrap(self) }
  fn of_bits(bits: u64) -> Int? { Int.wrap(bits) }
}

F32 is Scalar {
  width = 4
  fn to_bits(self) -> u64 { @bits() }
  fn of_bits(bits: u64) -> F32? { F32.from_bits(try u32.of(bits)) }
  fn of_number(number: Int) -> F32? { F32(number) }
  spec fn has_bits(self, bits: Int) -> Bool {
    u32.of(bits) is some(n) and identical(self, F32.from_bits(n))
  }
}

F64 is Scalar {
  width = 8
  fn to_bits(self) -> u64 { @bits() }
  fn of_bits(bits: u64) -> F64? { F64.from_bits(bits) }
  fn of_number(number: Int) -> F64? { F64(number) }
  spec fn has_bits(self, bits: Int) -> Bool {
    u64.of(bits) is some(n) and identical(self, F64.from_bits(n))
  }
}

Bool is Scalar {
  width = 1
  fn to_bits(self) -> u64 { u64(self) }
  fn of_bits(bits: u64) -> Bool? {
    if bits <= 1 { bits == 1 } else { none }
  }
}
