// How records are framed in the stream.
//
// A record is its length and then its fields, in order. A field is one of these:
// - a number of a fixed width;
// - a length, and then that many bytes;
// - a count, which is followed by the fields of that many items;
// - a tag, which is followed by the fields of that case.
//
// An array is just the fields of its items. Every number is big-endian, and a length doesn't count
// its own prefix.

// The bytes in a length prefix or a count.
pub const prefix_size = 4

pub const tag_size = 1

pub type Width = Size where 1 <= it <= 8

// `bytes` holds the most that the field may have.
pub type Shape =
  | number(Width)
  | bytes(u32)
  | count(limit: u32, item: List<Part>)
  | tag(cases: List<List<Part>>)

// The name is only for refusals. It has `[]` where an item's index goes.
pub data Field { name: Text, shape: Shape }

// An item is described once, however many there are.
pub type Part = field(Field) | array(size: u32, item: List<Part>)

// `limit` is the most that a record's length prefix may say.
pub data Layout { parts: List<Part>, limit: u32 }

// A field's contents, before they're given the caller's type.
pub type Value = number(u64) | bytes(List<u8>)

// Limits a record to the length that it has when every field is at its own limit. Returns none if
// a prefix couldn't hold that.
pub fn Layout.of(take parts: List<Part>) -> Layout? {
  claim match result {
    some(layout) => identical(layout.parts, old parts) and layout.limit == longest_record(old parts)
    none => longest_record(old parts) > u32.max_value()
  }

  limit = try limit_of(parts)
  Layout { parts, limit }
}

fn limit_of(parts: [Part]) -> u32? {
  claim result == u32.of(longest_record(parts))

  var limit: u32 = 0
  for part in parts {
    longest = match part {
      :field(field) => match field.shape {
        :number(width) => Int(width)
        :bytes(most) => prefix_size + Int(most)
        :count(most, item) => prefix_size + Int(try limit_of_items(most, item))
        :tag(cases) => tag_size + Int(try limit_of_cases(cases))
      }
      :array(size, item) => Int(try limit_of_items(size, item))
    }

    limit = try u32.of(Int(limit) + longest)
  }

  limit
}

fn limit_of_items(count: u32, item: [Part]) -> u32? {
  claim result == u32.of(count * longest_record(item))

  // allow(deep-input): it only goes as deep as the program's own types, while that's being built.
  if count == 0 { 0 } else { count.checked_mul(try limit_of(item)) }
}

fn limit_of_cases(cases: [List<Part>]) -> u32? {
  claim result == u32.of(longest_case(cases))

  var limit: u32 = 0
  for case in cases { limit = max(limit, try limit_of(case)) }
  limit
}

// The bytes of the number that a field starts with.
pub fn Shape.head_size(self) -> Width {
  match self {
    :number(width) => width
    :bytes(_) | :count(_, _) => prefix_size
    :tag(_) => tag_size
  }
}

// The parts of this one's item, or of one of its cases.
pub fn Part.contents(self, case: Size?) -> [Part] {
  match self {
    :array(_, item) | :field(Field { shape: :count(_, item), .. }) => item
    :field(Field { shape: :tag(cases), .. }) if case is some(tag) and tag < cases.size => cases[tag]
    :field(_) => []
  }
}

// The same fields, with each array written out.
pub spec fn fields_in(parts: [Part]) -> [Field] {
  parts.flat_map(part => match part {
    :field(field) => [field]
    :array(size, item) => repeated(fields_in(item), size)
  })
}

pub spec fn repeated(fields: [Field], count: Int) -> [Field] {
  if count <= 0 { [] } else { fields + repeated(fields, count - 1) }
}

// The fields that come once the first has been read, if it started with this number.
pub spec fn fields_after(coming: [Field], number: Int) -> [Field] {
  first = coming.first() else return []
  match first.shape {
    :count(_, item) => repeated(fields_in(item), number) + coming[1..]
    :tag(cases) if 0 <= number < cases.size => fields_in(cases[number]) + coming[1..]
    else => coming[1..]
  }
}

pub spec fn longest_record(parts: [Part]) -> Int {
  claim result >= 0

  parts.sum(part => match part {
    :field(field) => longest_field(field.shape)
    :array(size, item) => size * longest_record(item)
  })
}

pub spec fn longest_field(shape: Shape) -> Int {
  claim result > 0

  match shape {
    :number(width) => width
    :bytes(limit) => 4 + Int(limit)
    :count(limit, item) => 4 + limit * longest_record(item)
    :tag(cases) => 1 + longest_case(cases)
  }
}

pub spec fn longest_case(cases: [List<Part>]) -> Int {
  claim result >= 0

  last = cases.last() else return 0
  max(longest_case(cases[..cases.size - 1]), longest_record(last))
}
