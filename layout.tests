fn limit_of(shapes: [Shape]) -> u32? {
  Layout.of(shapes.map(shape => Field { name: "field", shape }))?.limit
}

test "a record's limit is the sum of its fields' limits and prefixes" {
  expect limit_of([]) == 0
  expect limit_of([:number(2), :bytes(10), :number(8), :bytes(0)]) == 28
}

test "a record's limit has to fit in its prefix" {
  expect limit_of([:bytes(0xffff_fffb)]) == 0xffff_ffff
  expect limit_of([:bytes(0xffff_fffb), :number(1)]) is none
}
