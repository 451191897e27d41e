// The definitions and lemmas that the cursor's proofs use.

part of cursor

// How many moves `seek` could still make if it stopped at no field.
spec fn moves_from(layout: Layout, levels: [Level], at: Int) -> Int {
  claim result >= 0

  parts = parts_inside(layout, levels)
  here = if 0 <= at <= parts.size { moves_in(parts[at..]) } else { 0 }
  level = levels.last() else return here
  here
    + 1
    + (level.count - level.index - 1) * moves_for_item(parts)
    + moves_from(layout, levels[..levels.size - 1], level.at + 1)
}

spec fn moves_in(parts: [Part]) -> Int {
  claim result >= 0

  parts.sum(part => if part is :array(_, size, item) { 1 + size * (1 + moves_in(item)) } else { 0 })
}

spec fn moves_for_item(item: [Part]) -> Int { 1 + moves_in(item) }

proof fn an_array_is_its_items(layout: Layout, levels: [Level], at: Int) {
  claim if parts_inside(layout, levels).get(at) is some(:array(_, size, item)) {
    coming_from(layout, levels, at)
        == repeated(fields_in(item), size) + coming_from(layout, levels, at + 1)
      and moves_from(layout, levels, at)
        == 1 + size * moves_for_item(item) + moves_from(layout, levels, at + 1)
  }
}
