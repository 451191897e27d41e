// The lemmas that the format's laws use.

part of format

proof fn written_is_within_limit(fields: [Field], items: [Item]) {
  require is_within_limits(fields, items)
  claim written_fields(fields, items).size <= longest_record(fields)

  if fields.size > 0 { written_is_within_limit(fields[1..], items[1..]) }
}

proof fn field_is_read(layout: Layout, done: [Item], item: Item, left: Int, rest: [u8]) {
  require done.size < layout.fields.size, fits(layout.fields[done.size].shape, item), left >= 0

  spec field = written_field(layout.fields[done.size].shape, item)
  claim parse_fields(layout, done, field.size + left, field + rest)
    == parse_fields(layout, done + [item], left, rest)
}

proof fn fields_are_read(layout: Layout, items: [Item], at: Int, rest: [u8]) {
  require is_within_limits(layout.fields, items), 0 <= at <= items.size
  decreases items.size - at

  spec fields = written_fields(layout.fields[at..], items[at..])
  claim parse_fields(layout, items[..at], fields.size, fields + rest) == :decoded(items, rest)

  if at < items.size {
    others = written_fields(layout.fields[at + 1..], items[at + 1..])
    field_is_read(layout, items[..at], items[at], others.size, others + rest)
    fields_are_read(layout, items, at + 1, rest)
  }
}

proof fn parsed_fields_fit(layout: Layout, done: [Item], left: Int, stream: [u8]) {
  require done.size <= layout.fields.size, is_within_limits(layout.fields[..done.size], done)
  decreases layout.fields.size - done.size
  claim if parse_fields(layout, done, left, stream) is :decoded(items, _) {
    is_within_limits(layout.fields, items)
  }

  if done.size < layout.fields.size {
    shape = layout.fields[done.size].shape
    if shape is :number(width) and width <= stream.size {
      item = Item.number(big_endian(stream[..width]))
      parsed_fields_fit(layout, done + [item], left - width, stream[width..])
    }

    if shape is :bytes(limit) and stream.size >= 4 {
      length = big_endian(stream[..4])
      body = stream[4..]
      if length <= limit and length <= body.size {
        parsed_fields_fit(
          layout,
          done + [Item.bytes(body[..length])],
          left - 4 - length,
          body[length..],
        )
      }
    }
  }
}

proof fn fields_end_at(layout: Layout, done: [Item], left: Int, stream: [u8]) {
  require left >= 0
  decreases layout.fields.size - done.size
  claim ends_at(parse_fields(layout, done, left, stream), stream, left)

  if done.size < layout.fields.size {
    shape = layout.fields[done.size].shape
    if shape is :number(width) and width <= min(left, stream.size) {
      item = Item.number(big_endian(stream[..width]))
      fields_end_at(layout, done + [item], left - width, stream[width..])
    }

    if shape is :bytes(_) and stream.size >= 4 {
      length = big_endian(stream[..4])
      body = stream[4..]
      if length <= min(left - 4, body.size) {
        fields_end_at(
          layout,
          done + [Item.bytes(body[..length])],
          left - 4 - length,
          body[length..],
        )
      }
    }
  }
}

pub proof fn parse_is_final(layout: Layout, stream: [u8], later: [u8]) {
  spec outcome = parse(layout, stream)
  claim outcome is :unfinished or parse(layout, stream + later) == followed_by(outcome, later)

  if stream.size >= 4 {
    fields_are_final(layout, [], big_endian(stream[..4]), stream[4..], later)
  }
}

pub proof fn fields_are_final(layout: Layout, done: [Item], left: Int, stream: [u8], later: [u8]) {
  decreases layout.fields.size - done.size

  spec outcome = parse_fields(layout, done, left, stream)
  claim outcome is :unfinished
    or parse_fields(layout, done, left, stream + later) == followed_by(outcome, later)

  if done.size < layout.fields.size {
    shape = layout.fields[done.size].shape
    if shape is :number(width) and width <= stream.size {
      item = Item.number(big_endian(stream[..width]))
      fields_are_final(layout, done + [item], left - width, stream[width..], later)
    }

    if shape is :bytes(_) and stream.size >= 4 {
      length = big_endian(stream[..4])
      body = stream[4..]
      if length <= body.size {
        item = Item.bytes(body[..length])
        fields_are_final(layout, done + [item], left - 4 - length, body[length..], later)
      }
    }
  }
}
