import ./internal_helpers { layout_with }

test "a record's limit is the sum of its fields' limits and prefixes" {
  expect layout_with([])?.limit == 0
  expect layout_with([:number(2), :bytes(10), :number(8), :bytes(0)])?.limit == 28
}

test "a record's limit has to fit in its prefix" {
  expect layout_with([:bytes(0xffff_fffb)])?.limit == 0xffff_ffff
  expect layout_with([:bytes(0xffff_fffb), :number(1)]) is none
}
