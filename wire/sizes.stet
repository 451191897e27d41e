// Sizes the caller's types and values in memory, so that an array can be filled with a small one.

part of wire

const footprint_of<T: Wire>: Footprint = T.footprint()

fn record_footprint<R: record of Wire>() -> Footprint {
  var total = Footprint {}
  if not R.facts.nests {
    for part<F> in R { total.add(part_footprint<F>(part.name, R.facts.rules)) }
  }

  total
}

fn wrapper_footprint<W: Wire + wrapper of Wire>() -> Footprint {
  var inside = Footprint {}
  if not W.facts.nests {
    for _<F> in W { inside = part_footprint<F>("", W.facts.rules) }
  }

  if W.is_boxed { footprint.of_box(inside) } else { inside }
}

fn part_footprint<F: Wire>(part: Str, rules: [Rule]) -> Footprint {
  if needs_item<F>(part, rules) { footprint_of<F>.with_item() } else { footprint_of<F> }
}

// Whether a part is a list, and one of the rules plainly says that it isn't empty.
fn needs_item<F: Wire>(part: Str, rules: [Rule]) -> Bool {
  if footprint_of<F>.first_item == 0 { return false }
  nearest(0, part, rules) > 0 or rules.any(rule => says_not_empty(rule.source, variable_of(part)))
}

fn case_footprints<V: variant of Wire>() -> List<Footprint> {
  var cases = List<Footprint>()
  if not V.facts.nests {
    for case in V {
      var total = Footprint {}
      for _<F> in case { total.add(footprint_of<F>) }
      cases.push(total)
    }
  }

  cases
}

const case_excesses<V: variant of Wire>: List<Size> = footprint.excesses(case_footprints<V>())

fn case_excess<V: variant of Wire>(tag: Int) -> Size {
  case_excesses<V>.get(tag) else panic("a tag is one of the cases")
}

fn record_excess<R: record of Wire>(record: R) -> Size {
  var total: Size = 0
  for part in R { total.add_capped(record[part].excess()) }
  total
}

fn wrapper_excess<W: wrapper of Wire>(wrapper: W) -> Size {
  for part in W { return wrapper[part].excess() }
  0
}

fn variant_excess<V: variant of Wire>(variant: V) -> Size {
  match variant {
    for case(values) => {
      var total = case_excess<V>(case.index)
      for part in case { total.add_capped(values[part].excess()) }
      total
    }
  }
}

fn array_excess<T: Wire, n>(array: [T; n]) -> Size {
  var total: Size = 0
  for item in array { total.add_capped(item.excess()) }
  total
}
