// The lemmas that the format's laws use.

part of format

proof fn written_is_within_limit(fields: [Field], items: [Item]) {
  require is_within_limits(fields, items)
  claim written_fields(fields, items).size <= fields.sum(field => longest_field(field.shape))

  if fields.size > 0 {
    written_is_within_limit(after_item(fields, items[0]), items[1..])
  }
}

proof fn field_is_read(coming: [Field], done: [Item], item: Item, left: Int, rest: [u8]) {
  require coming.size > 0, fits(coming[0].shape, item), left >= 0

  spec field = written_field(coming[0].shape, item)
  claim parse_fields(coming, done, field.size + left, field + rest)
    == parse_fields(after_item(coming, item), done + [item], left, rest)
}

proof fn fields_are_read(coming: [Field], done: [Item], items: [Item], rest: [u8]) {
  require is_within_limits(coming, items)
  decreases items.size

  spec fields = written_fields(coming, items)
  claim parse_fields(coming, done, fields.size, fields + rest) == :decoded(done + items, rest)

  if items.size > 0 {
    others = written_fields(after_item(coming, items[0]), items[1..])
    field_is_read(coming, done, items[0], others.size, others + rest)
    fields_are_read(after_item(coming, items[0]), done + [items[0]], items[1..], rest)
  }
}

// The first field's item and its size in the stream, if the stream has all of it.
spec fn first_item(coming: [Field], stream: [u8]) -> (Item, Int)? {
  shape = (try coming.first()).shape
  width = width_of(shape)
  if width > stream.size { return none }

  number = big_endian(stream[..width])
  if shape is not :bytes(_) { return (Item.number(number), width) }
  if width + number > stream.size { return none }
  (Item.bytes(stream[width..][..number]), width + number)
}

proof fn parsed_fields_fit(coming: [Field], done: [Item], left: Int, stream: [u8]) {
  decreases stream.size
  claim if parse_fields(coming, done, left, stream) is :decoded(items, _) {
    done.is_prefix_of(items) and is_within_limits(coming, items[done.size..])
  }

  if first_item(coming, stream) is some((item, size)) {
    parsed_fields_fit(after_item(coming, item), done + [item], left - size, stream[size..])
  }
}

proof fn fields_end_at(coming: [Field], done: [Item], left: Int, stream: [u8]) {
  require left >= 0
  decreases stream.size
  claim ends_at(parse_fields(coming, done, left, stream), stream, left)

  if first_item(coming, stream) is some((item, size)) and size <= left {
    fields_end_at(after_item(coming, item), done + [item], left - size, stream[size..])
  }
}

pub proof fn parse_is_final(layout: Layout, stream: [u8], later: [u8]) {
  spec outcome = parse(layout, stream)
  claim outcome is :unfinished or parse(layout, stream + later) == followed_by(outcome, later)

  if stream.size >= 4 {
    fields_are_final(fields_in(layout.parts), [], big_endian(stream[..4]), stream[4..], later)
  }
}

pub proof fn fields_are_final(coming: [Field], done: [Item], left: Int, stream: [u8], later: [u8]) {
  decreases stream.size

  spec outcome = parse_fields(coming, done, left, stream)
  claim outcome is :unfinished
    or parse_fields(coming, done, left, stream + later) == followed_by(outcome, later)

  if first_item(coming, stream) is some((item, size)) {
    fields_are_final(after_item(coming, item), done + [item], left - size, stream[size..], later)
  }
}
