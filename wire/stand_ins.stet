// Chooses stand-ins, which are the made-up values that fill an array until its items move in.

part of wire

fn needs_stand_in<T: Wire, n>() -> Bool { n == 0 or footprint_of<T>.has_text_or_list }

// What a stand-in may hold beyond its type's least. The larger amount is only tried if need be, and
// the item's room is added to it, since each place takes that anyway.
const usual_excess = 256
const most_excess = 1024

fn small_stand_in<T: Wire>() -> T? {
  for allowed in [usual_excess, footprint_of<T>.room.plus_capped(most_excess)] {
    var spare: Size = allowed
    return T.stand_in(0, edit spare) else continue
  }

  none
}

fn record_stand_in<R: Wire + record of Wire>(seed: Int, edit spare: Size) -> R? {
  first_accepted<R>(seed, edit spare, (guess, left) => R {
    for part<F> => try part_stand_in<F>(guess, part.name, R.facts.rules, edit left)
  })
}

fn wrapper_stand_in<W: Wire + wrapper of Wire>(seed: Int, edit spare: Size) -> W? {
  first_accepted<W>(seed, edit spare, (guess, left) => W {
    for _<F> => try part_stand_in<F>(guess, "", W.facts.rules, edit left)
  })
}

// Makes a value from `seed`, or from 1 if that gives none that its type's rules accept. The seed is
// usually 0, and a rule that isn't a range most often refuses just that, as `id != 0` and
// `not name.is_empty()` do. A 1 meets both, since it also gives a text a byte and a list an item.
fn first_accepted<T: Wire>(
  seed: Int,
  edit spare: Size,
  make: fn(Int, edit Size) -> T? fails Unmet,
) -> T? {
  allowed = spare
  for guess in [seed, 1] {
    spare = allowed
    return (make(guess, edit spare) catch Unmet(_) { continue }) else continue
  }

  none
}

fn part_stand_in<F: Wire>(seed: Int, part: Str, rules: [Rule], edit spare: Size) -> F? {
  // An item that the rules ask for has been counted in the least of the type that has them.
  if needs_item<F>(part, rules) { spare.add_capped(footprint_of<F>.first_item) }
  F.stand_in(nearest(seed, part, rules), edit spare)
}

// The number that's nearest to `seed`, of those that the rules' ranges allow a part or its size.
fn nearest(seed: Int, part: Str, rules: [Rule]) -> Int {
  var number = seed
  for rule in rules {
    range = rule.range else continue
    if range.part != part { continue }

    if range.low is some(low) and low.whole is some(bound) and number <= bound {
      number = bound.saturating_add(Int(low.is_open))
    }

    if range.high is some(high) and high.whole is some(bound) and number >= bound {
      number = bound.saturating_sub(Int(high.is_open))
    }
  }

  number
}

fn variant_stand_in<V: Wire + variant of Wire>(seed: Int, edit spare: Size) -> V? {
  allowed = spare
  var is_short_of_room = false
  for tag in min(seed, V.facts.size - 1)..V.facts.size {
    match tag {
      for case in V => {
        spare = Size.of(allowed - case_excess<V>(tag)) else {
          is_short_of_room = true
          continue
        }

        return case { for _<F> => F.stand_in(0, edit spare) else continue }
      }
      else => {}
    }
  }

  // One of the earlier cases may be smaller.
  spare = allowed
  if is_short_of_room and seed > 0 { V.stand_in(0, edit spare) } else { none }
}

fn list_stand_in<T: Wire>(seed: Int, edit spare: Size) -> List<T> {
  var items = List<T>()
  if seed <= 0 { return items }

  var left = Size.of(spare - footprint_of<List<T>>.first_item) else return items
  if T.stand_in(0, edit left) is some(item) {
    items.push(item)
    spare = left
  }

  items
}

fn array_stand_in<T: Wire + Copy, n>(seed: Int, edit spare: Size) -> [T; n]? {
  share = spare / max(n, 1)
  var left: Size = share
  item = try T.stand_in(seed, edit left)
  spare = Size.of(spare - n * (share - left)) else panic("an item takes at most its share")
  [item; n]
}
