// What a stream means, said for the whole stream at once, with no buffers and no state. None of
// this is compiled: it's what the reader is proved against.

part proofs/format

import ./layout {
  Field, Layout, Part, Shape, Value, fields_after, fields_in, longest_field, longest_record,
  longest_case, repeated,
}

// Unlike a List, this can be of any size.
pub spec data Stream { bytes: List<u8> }

pub spec type Item = number(Int) | bytes(List<u8>)

pub spec fn items_of(values: [Value]) -> [Item] { values.map(value => item_of(value)) }

pub spec fn item_of(value: Value) -> Item {
  match value {
    :number(number) => :number(number)
    :bytes(bytes) => :bytes(bytes)
  }
}

// What becomes of the record at the front of a stream. `rest` is what hasn't been consumed by then.
// `left` is how many more bytes a refused record has, going by its length prefix.
pub spec type Outcome =
  | unfinished
  | decoded(items: List<Item>, rest: List<u8>)
  | too_long(rest: List<u8>, left: Int)
  | too_many_items(rest: List<u8>, left: Int)
  | unknown_case(rest: List<u8>, left: Int)
  | malformed(rest: List<u8>, left: Int)

pub spec fn parse(layout: Layout, stream: [u8]) -> Outcome {
  if stream.size < 4 { return :unfinished }
  length = big_endian(stream[..4])
  if length > layout.limit { return :too_long(stream[4..], length) }
  parse_fields(layout, fields_in(layout.parts), [], length, stream[4..])
}

// Parses the fields that are `coming`, which have to take up exactly `left` bytes.
pub spec fn parse_fields(
  layout: Layout,
  coming: [Field],
  done: [Item],
  left: Int,
  stream: [u8],
) -> Outcome {
  decreases stream.size

  if coming.size == 0 {
    return if left == 0 { :decoded(done, stream) } else { :malformed(stream, left) }
  }

  width = width_of(coming[0].shape)
  if width > left { return :malformed(stream, left) }
  if width > stream.size { return :unfinished }

  (number, after, rest) = (big_endian(stream[..width]), left - width, stream[width..])
  match coming[0].shape {
    :count(limit, _) if number > limit => :too_many_items(rest, after)
    :tag(case_count, _) if number >= case_count => :unknown_case(rest, after)
    :number(_) | :count(_, _) | :tag(_, _) => {
      parse_fields(
        layout,
        fields_after(layout, coming, number),
        done + [Item.number(number)],
        after,
        rest,
      )
    }
    :bytes(limit) => {
      if number > limit { return :too_long(rest, after) }
      if number > after { return :malformed(rest, after) }
      if number > rest.size { return :unfinished }
      parse_fields(
        layout,
        coming[1..],
        done + [Item.bytes(rest[..number])],
        after - number,
        rest[number..],
      )
    }
  }
}

// Each field starts with a number of this many bytes.
pub spec fn width_of(shape: Shape) -> Int {
  match shape {
    :number(width) => width
    :bytes(_) | :count(_, _) => 4
    :tag(_, _) => 1
  }
}

// Parses the record that starts once `count` bytes have been passed over.
pub spec fn parse_after(layout: Layout, count: Int, stream: [u8]) -> Outcome {
  if 0 <= count <= stream.size { parse(layout, stream[count..]) } else { :unfinished }
}

// The same outcome, in a stream that goes on with these bytes.
pub spec fn followed_by(outcome: Outcome, later: [u8]) -> Outcome {
  match outcome {
    :unfinished => :unfinished
    :decoded(items, rest) => :decoded(items, rest + later)
    :too_long(rest, left) => :too_long(rest + later, left)
    :too_many_items(rest, left) => :too_many_items(rest + later, left)
    :unknown_case(rest, left) => :unknown_case(rest + later, left)
    :malformed(rest, left) => :malformed(rest + later, left)
  }
}

// A record as a producer writes it.
pub spec fn written(layout: Layout, items: [Item]) -> [u8] {
  fields = written_fields(layout, fields_in(layout.parts), items)
  big_endian_bytes(fields.size, 4) + fields
}

pub spec fn written_fields(layout: Layout, fields: [Field], items: [Item]) -> [u8] {
  decreases items.size

  if fields.size == 0 or items.size == 0 { return [] }
  written_field(fields[0].shape, items[0])
    + written_fields(layout, after_item(layout, fields, items[0]), items[1..])
}

spec fn written_field(shape: Shape, item: Item) -> [u8] {
  match item {
    :number(number) => if number >= 0 { big_endian_bytes(number, width_of(shape)) } else { [] }
    :bytes(bytes) => big_endian_bytes(bytes.size, 4) + bytes
  }
}

spec fn after_item(layout: Layout, fields: [Field], item: Item) -> [Field] {
  fields_after(layout, fields, if item is :number(number) { number } else { 0 })
}

// The fields that are still to come after these items, if each of them fits its own.
pub spec fn fields_left(layout: Layout, fields: [Field], items: [Item]) -> [Field]? {
  decreases items.size

  if items.size == 0 { return fields }
  if fields.size == 0 or not fits(fields[0].shape, items[0]) { return none }
  fields_left(layout, after_item(layout, fields, items[0]), items[1..])
}

// Whether each field has one item that fits it, including those that a count or a tag brings in.
pub spec fn is_within_limits(layout: Layout, fields: [Field], items: [Item]) -> Bool {
  fields_left(layout, fields, items) is some(left) and left.size == 0
}

spec fn fits(shape: Shape, item: Item) -> Bool {
  match shape {
    :number(width) => item is :number(number) and 0 <= number < pow256(width)
    :bytes(limit) => item is :bytes(bytes) and bytes.size <= limit
    :count(limit, _) => item is :number(count) and 0 <= count <= limit
    :tag(case_count, _) => item is :number(tag) and 0 <= tag < min(case_count, 256)
  }
}

// A record that's within its fields' limits is never refused. It's read exactly as it was written,
// and what comes after it is left for the next one.
pub proof fn what_is_written_is_read(layout: Layout, items: [Item], rest: [u8]) {
  require layout.limit == longest_record(layout.variants.all, layout.parts)
  require is_within_limits(layout, fields_in(layout.parts), items)
  claim parse(layout, written(layout, items) + rest) == :decoded(items, rest)

  writing_out_keeps_the_limit(layout, layout.parts)
  written_is_within_limit(layout, fields_in(layout.parts), items)
  record_starts_with(layout, items, [], 0, rest)
}

// Wherever an unknown tag or a count over its limit stands, if all is well before it, the record is
// refused as soon as that has been consumed. `left` is how much more the record's prefix promises.
pub proof fn a_bad_tag_or_count_is_refused(
  layout: Layout,
  items: [Item],
  coming: [Field],
  number: Int,
  left: Int,
  rest: [u8],
) {
  require fields_left(layout, fields_in(layout.parts), items) == coming, coming.size > 0, left >= 0

  spec width = width_of(coming[0].shape)

  require 0 <= number < pow256(width)

  spec fields =
    written_fields(layout, fields_in(layout.parts), items) + big_endian_bytes(number, width)

  require fields.size + left <= layout.limit

  spec outcome = parse(layout, big_endian_bytes(fields.size + left, 4) + fields + rest)
  claim if coming[0].shape is :tag(case_count, _) and number >= case_count {
    outcome == :unknown_case(rest, left)
  }

  claim if coming[0].shape is :count(limit, _) and number > limit {
    outcome == :too_many_items(rest, left)
  }

  record_starts_with(layout, items, coming, width + left, big_endian_bytes(number, width) + rest)
}

// Whatever the stream holds, no record is decoded with a field that's over its limit.
pub proof fn what_is_read_is_within_limits(layout: Layout, stream: [u8]) {
  claim if parse(layout, stream) is :decoded(items, _) {
    is_within_limits(layout, fields_in(layout.parts), items)
  }

  if stream.size >= 4 {
    parsed_fields_fit(layout, fields_in(layout.parts), [], big_endian(stream[..4]), stream[4..])
  }
}

// A record ends where its length prefix says, whatever is in it. So one that's decoded takes no
// byte of the next, and passing over what's left of one that's refused leads to the next.
pub proof fn a_record_ends_where_it_says(layout: Layout, stream: [u8]) {
  require stream.size >= 4
  claim ends_at(parse(layout, stream), stream, 4 + big_endian(stream[..4]))

  fields_end_at(layout, fields_in(layout.parts), [], big_endian(stream[..4]), stream[4..])
}

spec fn ends_at(outcome: Outcome, stream: [u8], end: Int) -> Bool {
  match outcome {
    :unfinished => stream.size < end
    :decoded(_, rest) => 0 <= end <= stream.size and rest == stream[end..]
    :too_long(rest, left)
      | :too_many_items(rest, left)
      | :unknown_case(rest, left)
      | :malformed(rest, left) =>
        0 <= left <= end and end - left <= stream.size and rest == stream[end - left..]
  }
}
