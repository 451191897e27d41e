// Estimates the memory that a type's values take, in bytes. An array is made by copying one value
// into every place, and this says which values are small enough for that. Sums stop at the largest
// Size, which no value could have.

const pointer_size = 8

// What a text or a list takes, apart from its contents.
const header_size = 24

pub data Footprint {
  // What any value takes where it's stored. For a variant, that's its largest case.
  room: Size = 0,

  // What the smallest value holds, including all that's in its Boxes and lists.
  least: Size = 0,

  // If it's a list that may be empty, how much more it holds with one item.
  first_item: Size = 0,
  has_text_or_list: Bool = false,
}

pub fn of_number(width: Size) -> Footprint { Footprint { room: width, least: width } }

pub fn of_text() -> Footprint {
  Footprint { room: header_size, least: header_size, has_text_or_list: true }
}

pub fn of_list(item: Footprint) -> Footprint {
  Footprint { ..of_text(), first_item: item.on_heap() }
}

pub fn of_box(inside: Footprint) -> Footprint {
  Footprint { ..inside, room: pointer_size, least: inside.on_heap().plus_capped(pointer_size) }
}

pub fn of_array(size: Size, item: Footprint) -> Footprint {
  Footprint {
    room: times(size, item.room),
    least: times(size, item.least),
    has_text_or_list: size > 0 and item.has_text_or_list,
  }
}

pub fn of_variant(cases: [Footprint]) -> Footprint {
  Footprint {
    room: (cases.map(case => case.room).max() else 0).plus_capped(1),
    least: (cases.map(case => case.least).min() else 0).plus_capped(1),
    has_text_or_list: cases.any(case => case.has_text_or_list),
  }
}

// How much more each case holds than the smallest one.
pub fn excesses(cases: [Footprint]) -> List<Size> {
  least = cases.map(case => case.least).min() else 0
  cases.map(case => Size.of(case.least - least) else panic("no case is under the least"))
}

// Adds a part to a record or a case.
pub fn Footprint.add(edit self, part: Footprint) {
  @room.add_capped(part.room)
  @least.add_capped(part.least)
  @has_text_or_list = @has_text_or_list or part.has_text_or_list
}

// The same list, if it can't be empty.
pub fn Footprint.with_item(self) -> Footprint {
  Footprint { ..self, least: @least.plus_capped(@first_item), first_item: 0 }
}

// A value that's on the heap is given all of its room, even if its case is a small one.
fn Footprint.on_heap(self) -> Size { @room.plus_capped(@least) }

fn times(count: Size, size: Size) -> Size { Size.of(i128(count) * size) else Size.largest() }
