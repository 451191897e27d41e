// Keeps a place in a layout, so that a decoder knows which field comes next.

part proofs/cursor

import ./layout { Field, Layout, Part, Shape, fields_after, fields_in, repeated }

// An array, a list or a variant that the cursor is inside. `at` is where that stands among the
// parts around it, and `index` is the current one of its `count` items. A case counts as one item.
type Level { at: Size, case: Case?, index: u32, count: u32 } where index < count

data Case { variant: Size, tag: Size }

// `at` is a position among the parts of the last level, or of the record if there's none.
pub type Cursor { levels: List<Level> = [], at: Size = 0 }

pub fn Cursor.new() -> Cursor {
  claim result.is_fresh()

  Cursor {}
}

pub fn Cursor.restart(edit self) {
  claim @is_fresh()

  @levels.clear()
  @at = 0
}

// Moves to the first field that hasn't been passed, and returns it. It's none at the record's end.
pub inline fn Cursor.seek(edit self, layout: Layout) -> read Field? {
  from layout
  claim @coming(layout) == (old self).coming(layout)
  claim match result {
    some(field) => @is_at(layout, field.shape)
    none => @coming(layout) == []
  }

  var parts = @parts(layout)
  loop {
    invariant parts == parts_inside(layout, @levels)
    decreases moves_from(layout, @levels, @at)

    part: read Part? = parts.get(@at)
    match part {
      some(:field(field)) => return field
      some(:array(_, size, item)) => {
        proof an_array_is_its_items(layout, @levels, @at)
        @enter(none, size)
        if size > 0 { parts = item }
      }
      none if @levels.is_empty() => return none
      none => {
        @end_item()

        // The next item has the same parts, so they only change if that left the level.
        if @at > 0 { parts = @parts(layout) }
      }
    }
  }
}

// The field that `seek` found.
pub inline fn Cursor.field(self, layout: Layout) -> read Field {
  from layout
  claim @is_at(layout, result.shape)

  some(:field(field)) = @parts(layout).get(@at) else panic("the cursor is at a field")
  field
}

// Moves past that field, which has this shape and started with this number. After a count or
// a tag, the items or the case come next.
pub fn Cursor.pass(edit self, shape: Shape, number: u64) {
  claim every layout: Layout {
    if (old self).is_at(layout, shape)
        and not (shape is :tag(case_count, _) and number >= case_count) {
      @coming(layout) == fields_after(layout, (old self).coming(layout), number)
    }
  }

  match shape {
    :number(_) | :bytes(_) => @at += 1
    :count(_, _) => @enter(none, u32.of(number) else panic("a count is within its limit"))
    :tag(_, variant) => {
      @enter(Case { variant, tag: Size.of(number) else panic("a tag is one of the cases") }, 1)
    }
  }
}

// That field's path, which has the label of each part that leads to it, and the index of each item.
pub fn Cursor.path(self, layout: Layout) -> Text {
  var path = "", parts = layout.parts[..]
  for level in @levels {
    path.add(parts.get(level.at)?.label() else panic("a level is a part of the layout"))
    if level.case is none { path.add("[{level.index}]") }
    parts = level.contents(layout, parts)
  }

  path.add(parts.get(@at)?.label() else panic("the cursor is at a field"))
  path
}

fn Cursor.enter(edit self, case: Case?, count: u32) {
  claim every layout: Layout {
    @coming(layout)
      == repeated(
        fields_in(contents_of(layout, parts_inside(layout, old @levels), old @at, case)),
        count,
      ) + coming_from(layout, old @levels, old @at + 1)
  }

  claim every layout: Layout {
    moves_from(layout, @levels, @at)
      == count * moves_for_item(
        contents_of(layout, parts_inside(layout, old @levels), old @at, case)
      ) + moves_from(layout, old @levels, old @at + 1)
  }

  if count == 0 {
    @at += 1
  } else {
    @levels.push(Level { at: @at, case, index: 0, count })
    @at = 0
  }
}

// Moves on to the next item of the last level, or leaves that level if there's none.
fn Cursor.end_item(edit self) {
  claim every layout: Layout {
    if old @at >= parts_inside(layout, old @levels).size {
      @coming(layout) == (old self).coming(layout)
        and moves_from(layout, @levels, @at) < moves_from(layout, old @levels, old @at)
    }
  }

  edit level = @levels.last() else panic("the cursor is in an item")
  if level.index + 1 < level.count {
    level.index += 1
    @at = 0
  } else {
    @at = Size.of(level.at + 1) else panic("a level is a part of the layout")
    _ = @levels.pop()
  }
}

fn Cursor.parts(self, layout: Layout) -> [Part] {
  from layout
  claim result == parts_inside(layout, @levels)

  var parts = layout.parts[..]
  for level in @levels { parts = level.contents(layout, parts) }

  parts
}

// The parts inside this level, which stands among those `around` it.
inline fn Level.contents(self, layout: Layout, around: [Part]) -> [Part] {
  from layout, around

  if @case is some(case) { return layout.case(case.variant, case.tag) }
  around.get(@at)?.item() else panic("a level is a part of the layout")
}

pub spec fn Cursor.is_fresh(self) -> Bool { @levels.size == 0 and @at == 0 }

// Whether it's at a field of this shape, which is then the first to come.
pub spec fn Cursor.is_at(self, layout: Layout, shape: Shape) -> Bool {
  parts_inside(layout, @levels).get(@at) is some(:field(field))
    and field.shape == shape
    and @coming(layout) == [field] + coming_from(layout, @levels, @at + 1)
}

// The fields that haven't been passed.
pub spec fn Cursor.coming(self, layout: Layout) -> [Field] { coming_from(layout, @levels, @at) }

spec fn coming_from(layout: Layout, levels: [Level], at: Int) -> [Field] {
  parts = parts_inside(layout, levels)
  here: [Field] = if 0 <= at <= parts.size { fields_in(parts[at..]) } else { [] }
  level = levels.last() else return here
  here
    + repeated(fields_in(parts), level.count - level.index - 1)
    + coming_from(layout, levels[..levels.size - 1], level.at + 1)
}

spec fn parts_inside(layout: Layout, levels: [Level]) -> [Part] {
  level = levels.last() else return layout.parts
  contents_of(layout, parts_inside(layout, levels[..levels.size - 1]), level.at, level.case)
}

spec fn contents_of(layout: Layout, parts: [Part], at: Int, case: Case?) -> [Part] {
  if case is some(chosen) { return layout.case(chosen.variant, chosen.tag) }
  part = parts.get(at) else return []
  part.item()
}
