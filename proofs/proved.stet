// The lemmas that the laws about several calls use.

part of proved

proof fn fits_its_layout<R: Wire>(record: R) {
  spec layout = layout_of<R>
  claim layout.limit == longest_record(layout.parts)
  claim is_within_limits(fields_in(layout.parts), record.wire_items())
  claim bytes_of(record) == written(layout, record.wire_items())

  prove record.wire_bytes() == written_fields(fields_in(layout.parts), record.wire_items()) by {
    unfold written_fields(fields_in(layout.parts), record.wire_items()) 14
  }
}

proof fn parses_back<R: Wire>(record: R, rest: [u8]) {
  claim parse(layout_of<R>, bytes_of(record) + rest) == :decoded(record.wire_items(), rest)
  claim record.is_read_from(record.wire_items(), 0)

  fits_its_layout(record)
  what_is_written_is_read(layout_of<R>, record.wire_items(), rest)
}

proof fn first_is_read(records: [Sample]) {
  require records.size > 0
  claim parse(layout_of<Sample>, stream_of(records))
    == :decoded(fields_of(records[0]), stream_of(records[1..]))

  prove identical(records, [records[0]] + records[1..])

  parses_back(records[0], stream_of(records[1..]))
}
