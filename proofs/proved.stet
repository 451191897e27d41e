// The lemmas that the laws about several calls use.

part of proved

spec fn is_written_as(fields: [Field], tokens: [Token], bytes: [u8]) -> Bool {
  is_within_limits(layout_of<Sample>, fields, tokens)
    and written_fields(layout_of<Sample>, fields, tokens) == bytes
}

spec fn fits_in<T: Wire>(value: T, parts: [Part]) -> Bool {
  is_written_as(fields_in(parts), value.wire_tokens(), value.wire_bytes())
}

proof fn all_fit<T: Wire>(all: [T], item: [Part]) {
  require every value in all { fits_in(value, item) }
  decreases all.size
  claim is_written_as(repeated(fields_in(item), all.size), tokens_of_all(all), bytes_of_all(all))

  if all.size > 0 {
    prove identical(all, [all[0]] + all[1..])
    all_fit(all[1..], item)
    others = repeated(fields_in(item), all.size - 1)
    fields_join(
      layout_of<Sample>,
      fields_in(item),
      all[0].wire_tokens(),
      others,
      tokens_of_all(all[1..]),
    )
  }
}

const part_count<T: Wire>: Size = layout_of<T>.parts.size

// Where Sample's fields start among its parts. Its Flat is written out, with the tuples in that.
const unsigned_at = part_count<(Bool, Sender)>
const signed_at = unsigned_at + part_count<Unsigned>
const floats_at = signed_at + part_count<Signed>
const commands_at = part_count<Flat>
const aliases_at = commands_at + 1

spec fn sample_parts() -> [Part] { layout_of<Sample>.parts }

proof fn command_fits(command: Command) {
  spec item = sample_parts()[commands_at].item()
  claim fits_in(command, item)

  prove is_within_limits(layout_of<Sample>, fields_in(item), tokens_of(command)) by {
    cases command
    unfold fields_left(layout_of<Sample>, fields_in(item), tokens_of(command)) 5
  }

  prove written_fields(layout_of<Sample>, fields_in(item), tokens_of(command))
      == Wire.wire_bytes(command) by {
    cases command
    unfold written_fields(layout_of<Sample>, fields_in(item), tokens_of(command)) 5
  }
}

proof fn commands_fit(record: Sample) {
  claim fits_in(record.commands, [sample_parts()[commands_at]])

  item = sample_parts()[commands_at].item()
  prove every command in record.commands { fits_in(command, item) } by { command_fits(command) }
  all_fit(record.commands, item)
}

proof fn aliases_fit(record: Sample) {
  claim fits_in(record.aliases, [sample_parts()[aliases_at]])

  all_fit(record.aliases, sample_parts()[aliases_at].item())
}

// `split` is how many of the parts are the first value's. A number or a list has one.
proof fn pair_fits<A: Wire, B: Wire>(first: A, second: B, parts: [Part], split: Int) {
  require 0 <= split <= parts.size, fits_in(first, parts[..split]), fits_in(second, parts[split..])
  claim fits_in((first, second), parts)

  prove parts == parts[..split] + parts[split..]

  fields_join(
    layout_of<Sample>,
    fields_in(parts[..split]),
    tokens_of(first),
    fields_in(parts[split..]),
    tokens_of(second),
  )
}

proof fn unsigned_fit(flat: Flat) {
  spec parts = sample_parts()[unsigned_at..signed_at]
  claim fits_in(flat.unsigned, parts)

  (a, b, c) = flat.unsigned
  pair_fits(b, c, parts[1..], 1)
  pair_fits(a, (b, c), parts, 1)
}

proof fn signed_fit(flat: Flat) {
  spec parts = sample_parts()[signed_at..floats_at]
  claim fits_in(flat.signed, parts)

  (a, b, c, d) = flat.signed
  half = parts.size / 2
  pair_fits(a, b, parts[..half], 1)
  pair_fits(c, d, parts[half..], 1)
  pair_fits((a, b), (c, d), parts, half)
}

// Unfolding all of the fields at once is too slow.
proof fn flat_fits(flat: Flat) {
  spec parts = sample_parts()[..commands_at]
  claim fits_in(flat, parts)

  unsigned_fit(flat)
  signed_fit(flat)
  pair_fits(flat.floats, flat.payload, parts[floats_at..], part_count<Floats>)
  pair_fits(flat.signed, (flat.floats, flat.payload), parts[signed_at..], part_count<Signed>)
  pair_fits(flat.is_urgent, flat.sender, parts[..unsigned_at], part_count<Bool>)
  pair_fits((flat.is_urgent, flat.sender), flat.unsigned, parts[..signed_at], unsigned_at)
  pair_fits(
    ((flat.is_urgent, flat.sender), flat.unsigned),
    (flat.signed, (flat.floats, flat.payload)),
    parts,
    signed_at,
  )
}

proof fn fits_its_layout(record: Sample) {
  spec layout = layout_of<Sample>
  claim layout.limit == longest_record(layout.variants.all, layout.parts)
  claim is_within_limits(layout_of<Sample>, fields_in(layout.parts), tokens_of(record))
  claim bytes_of(record) == written(layout, tokens_of(record))

  flat_fits(record.flat)
  commands_fit(record)
  aliases_fit(record)

  pair_fits(record.commands, record.aliases, layout.parts[commands_at..], 1)
  pair_fits(record.flat, (record.commands, record.aliases), layout.parts, commands_at)
}

proof fn are_read_between<T: Wire>(all: [T], before: [Token], after: [Token]) {
  spec tokens = before + tokens_of_all(all) + after
  claim are_read_from(all, tokens, before.size)

  prove every i in 0..all.size {
    all[i].is_read_from(tokens, before.size + tokens_of_all(all[..i]).size)
  }
}

proof fn is_read_from_its_fields(record: Sample) {
  claim Wire.is_read_from(record, tokens_of(record), 0)

  (flat, commands, aliases) =
    (tokens_of(record.flat), tokens_of(record.commands), tokens_of(record.aliases))
  are_read_between(record.commands, flat + [Token.number(record.commands.size)], aliases)
  are_read_between(record.aliases, flat + commands, [])
}

proof fn parses_back(record: Sample, rest: [u8]) {
  claim parse(layout_of<Sample>, bytes_of(record) + rest) == :decoded(tokens_of(record), rest)
  claim Wire.is_read_from(record, tokens_of(record), 0)

  fits_its_layout(record)
  is_read_from_its_fields(record)
  what_is_written_is_read(layout_of<Sample>, tokens_of(record), rest)
}

proof fn first_is_read(records: [Sample]) {
  require records.size > 0
  claim parse(layout_of<Sample>, stream_of(records))
    == :decoded(tokens_of(records[0]), stream_of(records[1..]))

  prove identical(records, [records[0]] + records[1..])

  parses_back(records[0], stream_of(records[1..]))
}
