fn record_limit(shapes: [Shape]) -> u32? {
  parts = shapes.map(shape => Part.field(Field { label: "field", shape }))
  Layout.of(parts, Variants.new())?.limit
}

test "a record's limit is the sum of its fields' limits and prefixes" {
  expect record_limit([]) == 0
  expect record_limit([:number(2), :bytes(10), :number(8), :bytes(0)]) == 28
}

test "a record's limit has to fit in its prefix" {
  expect record_limit([:bytes(0xffff_fffb)]) == 0xffff_ffff
  expect record_limit([:bytes(0xffff_fffb), :number(1)]) is none
}
