// Works out a type's layout, or says why it can't have one. This runs while a program is built.

part of wire

pub fn describe_record<R: Wire>() -> Layout {
  var parts = List<Part>(), variants = Variants.new()
  R.describe(Place.whole_record(), none, edit parts, edit variants)
  Layout.of(parts, variants) else fail too_large()
}

fn describe_fields<R: record of Wire>(
  place: Place,
  edit parts: List<Part>,
  edit variants: Variants,
) {
  if R.facts.nests { fail contains_itself(R.facts.name) }

  var variables: List<Str> = ["self"]
  variables.extend(R.facts.skipped)
  for part in R { variables.push(part.name) }

  record = place.or_named(R.facts.name)
  for part<F> in R {
    limit = limit_on<F>(part.name, variables, R.facts.limits, R.facts.rules)
    F.describe(record.dot(name_or_index(part.name, part.index)), limit, edit parts, edit variants)
  }
}

fn describe_wrapper<W: Wire + wrapper of Wire>(
  place: Place,
  limit: Int?,
  edit parts: List<Part>,
  edit variants: Variants,
) {
  if W.facts.nests { fail contains_itself(W.facts.name) }

  own = limit_on<W>("", ["it"], W.facts.limits, W.facts.rules)
  for _<F> in W {
    F.describe(place.or_named(W.facts.name), lower(limit, own), edit parts, edit variants)
  }
}

const most_cases = 256

fn describe_variant<V: Wire + variant of Wire>(place: Place, edit variants: Variants) -> Part {
  if V.facts.nests { fail contains_itself(V.facts.name) }
  if V.facts.size > most_cases {
    fail Refused {
      message: "{V.facts.name} has more than {most_cases} cases, and a tag is one byte.",
    }
  }

  tag = place.or_named(V.facts.name)
  variant = variants.find(V.facts.full_name) else {
    cases = describe_cases<V>(tag.inside_variant(), edit variants)
    variants.add(V.facts.full_name, cases)
  }

  :field(Field { label: tag.label, shape: :tag(V.facts.size, variant) })
}

fn describe_cases<V: Wire + variant of Wire>(
  place: Place,
  edit variants: Variants,
) -> List<List<Part>> {
  var cases = List<List<Part>>()
  for case in V {
    var contents = List<Part>()
    for part<F> in case {
      name = name_or_index(part.name, part.index)
      value = if V.is_optional { place } else { place.dot(case.name).dot(name) }
      F.describe(value, none, edit contents, edit variants)
    }

    cases.push(contents)
  }

  cases
}

fn describe_list<T: Wire>(place: Place, limit: Int?, edit variants: Variants) -> Part {
  if T.is_byte { return bytes_field(place, limit) }

  most = required_limit(place, "count limit", limit)
  item = describe_item<T>(place, edit variants)

  // Four bytes could otherwise keep a reader busy with billions of items.
  if item.is_empty() {
    fail Refused { message: "{place} is a list whose items take no bytes." }
  }

  :field(Field { label: place.label, shape: :count(most, item) })
}

fn describe_array<T: Wire, n>(place: Place, edit variants: Variants) -> Part? {
  item = describe_item<T>(place, edit variants)
  if needs_stand_in<T, n>() and small_stand_in<T>() is none {
    fail Refused {
      message: "{place} is an array that needs a stand-in for its items, and their rules refuse each small one that's tried. Use a tuple, which has the same bytes.",
    }
  }

  if n == 0 and footprint_of<T>.least > most_excess {
    fail Refused {
      message: "{place} is an array of no items, which would need a large stand-in for every record. Leave it out, since it has no bytes.",
    }
  }

  // An array that takes no bytes is left out, so that a decoder spends no time on it.
  if n == 0 or item.is_empty() { return none }
  :array(Box.of(place.label), u32.of(n) else fail too_large(), item)
}

// No limit on what holds an item applies to the item.
fn describe_item<T: Wire>(place: Place, edit variants: Variants) -> List<Part> {
  var item = List<Part>()
  T.describe(place.inside_item(), none, edit item, edit variants)
  item
}

// A tuple's values have no names, and a case's needn't.
fn name_or_index(name: Str, index: Int) -> Text {
  if name.is_empty() { "{index}" } else { name }
}

// The limit that a type's `where` puts on its part of type F, if that's a text or a list.
fn limit_on<F: Wire>(part: Str, variables: [Str], known: [Limit], rules: [Rule]) -> Int? {
  size_limit(try F.limit_name(), part, variables, known, rules)
}

fn required_limit(place: Place, kind: Str, limit: Int?) -> u32 {
  most = limit
    else fail Refused { message: "{place} needs a {kind}, such as `where it.size <= 64`." }

  u32.of(most) else fail too_large()
}

fn bytes_field(place: Place, limit: Int?) -> Part {
  :field(Field { label: place.label, shape: :bytes(required_limit(place, "byte limit", limit)) })
}

fn too_large() -> Refused {
  Refused { message: "A record's limits have to add up to less than 4 GiB." }
}

fn contains_itself(type_name: Str) -> Refused {
  Refused { message: "{type_name} contains itself, so there's no limit on its length." }
}
