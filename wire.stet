// Connects the caller's types to the stream, by going through their parts.

import type_parts { Limit, Refused, Rule }
import ./layout { Field, Layout, Width }

// A type that can be a record, or a field of one. A `data` record meets it if its fields do.
pub trait Wire: Owned reads, builds {
  // Adds the fields that a value of this type has in the stream. `limit` is the lowest byte limit
  // that the types around it have put on it.
  internal describe(name: Str, limit: Int?, edit fields: List<Field>) fails Refused

  // Appends those fields.
  internal put(self, edit out: List<u8>)

  else "A record's fields can be numbers, Bool, Text, List<u8> and other records."
}

// A type that can't be bounded stops the build of the program that chose it.
pub const layout_of<R: Wire>: Layout = describe_record<R>()

fn describe_record<R: Wire>() -> Layout {
  var fields = List<Field>()
  R.describe("", none, edit fields)
  Layout.of(fields) else fail too_large()
}

fn too_large() -> Refused {
  Refused { message: "A record's byte limits have to add up to less than 4 GiB." }
}

// Returns a record's bytes in the stream, with its length prefix.
pub fn encode<R: Wire>(record: R) -> List<u8> {
  var out = List<u8>()
  out.put_be32(0)
  record.put(edit out)

  length = out.size - layout.prefix_size
  if length > layout_of<R>.limit { panic("a record is within the limits of its own type") }
  out.store_be32(0, u32(length))
  out
}

every record of Wire is Wire {
  fn describe(name: Str, _limit: Int?, edit fields: List<Field>) fails Refused {
    for part<F> in Self {
      label: Text = if Self.facts.is_tuple { "{part.index}" } else { part.name }
      path = "{if name.is_empty() { Self.facts.name } else { name }}.{label}"
      limit = declared_limit(part.name, Self.facts.limits, Self.facts.rules)
      F.describe(path, limit, edit fields)
    }
  }

  fn put(self, edit out: List<u8>) {
    for part in Self { self[part].put(edit out) }
  }
}

// A refined or distinct type is written as the type beneath it.
every wrapper of Wire is Wire {
  fn describe(name: Str, limit: Int?, edit fields: List<Field>) fails Refused {
    own = declared_limit("", Self.facts.limits, Self.facts.rules)
    for _<F> in Self {
      F.describe(
        if name.is_empty() { Self.facts.name } else { name },
        lower(limit, own),
        edit fields,
      )
    }
  }

  fn put(self, edit out: List<u8>) {
    for part in Self { self[part].put(edit out) }
  }
}

// The lowest limit that a type's `where` puts on the size of one of its parts.
fn declared_limit(part: Str, limits: [Limit], rules: [Rule]) -> Int? {
  var lowest: Int? = none
  for limit in limits {
    if limit.part == part {
      lowest = lower(lowest, largest_size(limit, rules[limit.rule]))
    }
  }

  lowest
}

// A Limit doesn't say whether it was written with `<` or `<=`. The rule's range does, but a rule
// only has one if it's about nothing else. A guess could let a prefix through that's 1 too large.
fn largest_size(limit: Limit, rule: Rule) -> Int {
  if rule.range?.high is some(high) and high.whole is some(size) and not high.is_open {
    return size
  }

  operators = rule.source.replace("<=", "").replace(">=", "").replace("=>", "")
  if operators.has('<') or operators.has('>') {
    fail Refused {
      message: "The byte limit in `{rule.source}` is unclear. Join its conditions with commas.",
    }
  }

  limit.size
}

fn lower(a: Int?, b: Int?) -> Int? {
  if a is some(x) and b is some(y) { min(x, y) } else { a else b }
}

fn bytes_field(name: Str, limit: Int?) -> Field {
  most = limit else fail Refused {
    message: "{if name.is_empty() { "A record" } else { name }} needs a byte limit, such as `where it.size <= 64`.",
  }

  Field { name, shape: :bytes(u32.of(most) else fail too_large()) }
}

fn put_bytes(bytes: [u8], edit out: List<u8>) {
  out.put_be32(u32.of(bytes.size) else panic("a field is within its limit"))
  out.extend(bytes)
}

Text is Wire {
  fn describe(name: Str, limit: Int?, edit fields: List<Field>) fails Refused {
    fields.push(bytes_field(name, limit))
  }

  fn put(self, edit out: List<u8>) { put_bytes(self, edit out) }
}

// A line can't be for List<u8> alone, so it's for lists of this trait, which only u8 meets.
trait Byte: Owned { as_bytes(items: [Self]) -> [u8] }

u8 is Byte {
  fn as_bytes(items: [u8]) -> [u8] { items }
}

List<T: Byte> is Wire {
  fn describe(name: Str, limit: Int?, edit fields: List<Field>) fails Refused {
    fields.push(bytes_field(name, limit))
  }

  fn put(self, edit out: List<u8>) { put_bytes(T.as_bytes(self), edit out) }
}

// A type that's written as the low `width` bytes of a u64.
trait Scalar: Owned {
  const width: Width
  to_bits(self) -> u64
}

every Scalar is Wire {
  fn describe(name: Str, _limit: Int?, edit fields: List<Field>) fails Refused {
    fields.push(Field { name, shape: :number(Self.width) })
  }

  fn put(self, edit out: List<u8>) { out.extend(@to_bits().be_bytes()[8 - Self.width..]) }
}

u8 is Scalar {
  width = 1
  fn to_bits(self) -> u64 { self }
}

u16 is Scalar {
  width = 2
  fn to_bits(self) -> u64 { self }
}

u32 is Scalar {
  width = 4
  fn to_bits(self) -> u64 { self }
}

u64 is Scalar {
  width = 8
  fn to_bits(self) -> u64 { self }
}

i8 is Scalar {
  width = 1
  fn to_bits(self) -> u64 { u8.wrap(self) }
}

i16 is Scalar {
  width = 2
  fn to_bits(self) -> u64 { u16.wrap(self) }
}

i32 is Scalar {
  width = 4
  fn to_bits(self) -> u64 { u32.wrap(self) }
}

Int is Scalar {
  width = 8
  fn to_bits(self) -> u64 { u64.wrap(self) }
}

F32 is Scalar {
  width = 4
  fn to_bits(self) -> u64 { @bits() }
}

F64 is Scalar {
  width = 8
  fn to_bits(self) -> u64 { @bits() }
}

Bool is Scalar {
  width = 1
  fn to_bits(self) -> u64 { u64(self) }
}
