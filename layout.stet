// How records are framed in the stream.
//
// A record is its length and then its fields, in order. A field is one of these:
// - a number of a fixed width;
// - a length, and then that many bytes;
// - a count, which is followed by the fields of that many items;
// - a tag, which is followed by the fields of that case.
//
// An array is just the fields of its items. Every number is big-endian, and a length doesn't count
// its own prefix.

part proofs/layout

// The bytes in a length prefix or a count.
pub const prefix_size = 4

pub const tag_size = 1

pub type Width = Size where 1 <= it <= 8

// `bytes` holds the most that the field may have, and `variant` is a position in `Variants`.
pub type Shape =
  | number(Width)
  | bytes(u32)
  | count(limit: u32, item: List<Part>)
  | tag(case_count: Size, variant: Size)

// A label is only for refusals. It's what a part adds to the path of the item or the variant that
// it's in, such as `.put.key`. `Cursor.path` joins the labels.
pub data Field { label: Text, shape: Shape }

// An item is described once, however many there are. The Box keeps a Part as small as a Field,
// which saves a decoder about 1% of its instructions.
pub type Part = field(Field) | array(label: Box<Text>, size: u32, item: List<Part>)

// A variant is described once too, however many ways lead to it. `longest` is the most bytes that
// any of its cases can have, or `too_long`.
pub data Variant { type_name: Text, cases: List<List<Part>>, longest: Size }
  where longest <= too_long

// More than a length prefix can say.
const too_long = 1 << 32

pub type Variants { pub readonly all: List<Variant> = [] }
  claim every variant in @all {
    variant.longest == too_long or variant.longest == longest_case(@all, variant.cases)
  }

// `limit` is the most that a record's length prefix may say.
pub data Layout { parts: List<Part>, variants: Variants, limit: u32 }

// A field's contents, before they're given the caller's type.
pub type Value = number(u64) | bytes(List<u8>)

pub fn Variants.new() -> Variants { Variants {} }

// Returns the position of this type's description, if it has been added.
pub fn Variants.find(self, type_name: Str) -> Size? {
  @all.find_where(variant => variant.type_name == type_name)
}

// Adds a variant, after any that are in its cases, and returns its position.
pub fn Variants.add(edit self, type_name: Str, take cases: List<List<Part>>) -> Size {
  claim result == old @all.size and @all.size == result + 1
  claim @all[result].longest == min(longest_case(old @all, old cases), too_long)

  longest: Size = limit_of_cases(@all, cases) else too_long
  added = Variant { type_name, cases, longest }
  prove every variant in @all + [added] {
    variant.longest == too_long or variant.longest == longest_case(@all + [added], variant.cases)
  } by {
    cases_are_as_long(@all, added, variant.cases)
  }

  @all.push(added)
  @all.size - 1
}

// Limits a record to the length that it has when every field is at its own limit. Returns none if
// a prefix couldn't hold that.
pub fn Layout.of(take parts: List<Part>, take variants: Variants) -> Layout? {
  spec longest = longest_record(old variants.all, old parts)
  claim match result {
    some(layout) => {
      identical(layout.parts, old parts)
        and identical(layout.variants, old variants)
        and layout.limit == longest
    }
    none => longest > u32.max_value()
  }

  limit = try limit_of(variants.all, parts)
  Layout { parts, variants, limit }
}

fn limit_of(variants: [Variant], parts: [Part]) -> u32? {
  claim result == u32.of(longest_record(variants, parts))

  var limit: u32 = 0
  for part in parts {
    longest = match part {
      :field(field) => match field.shape {
        :number(width) => Int(width)
        :bytes(most) => prefix_size + Int(most)
        :count(most, item) => prefix_size + Int(try limit_of_items(variants, most, item))
        :tag(_, variant) => tag_size + Int((try variants.get(variant)).longest)
      }
      :array(_, size, item) => Int(try limit_of_items(variants, size, item))
    }

    limit = try u32.of(Int(limit) + longest)
  }

  limit
}

fn limit_of_items(variants: [Variant], count: u32, item: [Part]) -> u32? {
  claim result == u32.of(count * longest_record(variants, item))

  // allow(deep-input): it only goes as deep as the program's own types, while that's being built.
  if count == 0 { 0 } else { count.checked_mul(try limit_of(variants, item)) }
}

fn limit_of_cases(variants: [Variant], cases: [List<Part>]) -> u32? {
  claim result == u32.of(longest_case(variants, cases))

  var limit: u32 = 0
  for case in cases { limit = max(limit, try limit_of(variants, case)) }
  limit
}

// The bytes of the number that a field starts with.
pub fn Shape.head_size(self) -> Width {
  match self {
    :number(width) => width
    :bytes(_) | :count(_, _) => prefix_size
    :tag(_, _) => tag_size
  }
}

pub fn Part.label(self) -> Str {
  match self {
    :array(label, _, _) => label.value
    :field(Field { label, .. }) => label
  }
}

// The parts of this one's item, if it's an array or a list.
pub fn Part.item(self) -> [Part] {
  match self {
    :array(_, _, item) | :field(Field { shape: :count(_, item), .. }) => item
    :field(_) => []
  }
}

// The parts of one of a variant's cases.
pub fn Layout.case(self, variant: Size, tag: Int) -> [Part] {
  if @variants.all.get(variant) is some(found) and 0 <= tag < found.cases.size {
    found.cases[tag]
  } else {
    []
  }
}

// The same fields, with each array written out.
pub spec fn fields_in(parts: [Part]) -> [Field] {
  parts.flat_map(part => match part {
    :field(field) => [field]
    :array(_, size, item) => repeated(fields_in(item), size)
  })
}

pub spec fn repeated(fields: [Field], count: Int) -> [Field] {
  if count <= 0 { [] } else { fields + repeated(fields, count - 1) }
}

// The fields that come once the first has been read, if it started with this number.
pub spec fn fields_after(layout: Layout, coming: [Field], number: Int) -> [Field] {
  first = coming.first() else return []
  match first.shape {
    :count(_, item) => repeated(fields_in(item), number) + coming[1..]
    :tag(count, variant) if 0 <= number < count => {
      fields_in(layout.case(variant, number)) + coming[1..]
    }
    else => coming[1..]
  }
}

// This is exact if it's under `too_long`. A tag's cases aren't gone through, since they're shared.
pub spec fn longest_record(variants: [Variant], parts: [Part]) -> Int {
  claim result >= 0

  parts.sum(part => match part {
    :field(field) => longest_field(variants, field.shape)
    :array(_, size, item) => size * longest_record(variants, item)
  })
}

pub spec fn longest_field(variants: [Variant], shape: Shape) -> Int {
  claim result > 0

  match shape {
    :number(width) => width
    :bytes(limit) => 4 + Int(limit)
    :count(limit, item) => 4 + limit * longest_record(variants, item)
    :tag(_, variant) => 1 + (variants.get(variant)?.longest else too_long)
  }
}

pub spec fn longest_case(variants: [Variant], cases: [List<Part>]) -> Int {
  claim result >= 0

  last = cases.last() else return 0
  max(longest_case(variants, cases[..cases.size - 1]), longest_record(variants, last))
}
