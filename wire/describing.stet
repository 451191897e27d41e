// Works out a type's layout, or says why it can't have one. This runs while a program is built.

part of wire

fn describe_record<R: Wire>() -> Layout {
  var parts = List<Part>(), variants = Variants.new()
  R.describe("", none, edit parts, edit variants)
  Layout.of(parts, variants) else fail too_large()
}

fn describe_fields<R: record of Wire>(name: Str, edit parts: List<Part>, edit variants: Variants) {
  if R.facts.nests { fail contains_itself(R.facts.name) }

  var variables: List<Str> = ["self"]
  variables.extend(R.facts.skipped)
  for part in R { variables.push(part.name) }

  for part<F> in R {
    label: Text = if R.facts.is_tuple { "{part.index}" } else { part.name }
    path = "{if name.is_empty() { R.facts.name } else { name }}.{label}"
    limit = limit_on<F>(part.name, variables, R.facts.limits, R.facts.rules)
    F.describe(path, limit, edit parts, edit variants)
  }
}

fn describe_wrapper<W: Wire + wrapper of Wire>(
  name: Str,
  limit: Int?,
  edit parts: List<Part>,
  edit variants: Variants,
) {
  if W.facts.nests { fail contains_itself(W.facts.name) }

  own = limit_on<W>("", ["it"], W.facts.limits, W.facts.rules)
  for _<F> in W {
    F.describe(
      if name.is_empty() { W.facts.name } else { name },
      lower(limit, own),
      edit parts,
      edit variants,
    )
  }
}

const most_cases = 256

fn describe_variant<V: Wire + variant of Wire>(name: Str, edit variants: Variants) -> Part {
  if V.facts.nests { fail contains_itself(V.facts.name) }
  if V.facts.size > most_cases {
    fail Refused {
      message: "{V.facts.name} has more than {most_cases} cases, and a tag is one byte.",
    }
  }

  own_name = if name.is_empty() { V.facts.name } else { name }
  variant = variants.find(V.facts.full_name) else {
    cases = describe_cases<V>(own_name, edit variants)
    variants.add(V.facts.full_name, own_name, cases)
  }

  :field(Field { name: own_name, shape: :tag(V.facts.size, variant) })
}

fn describe_cases<V: Wire + variant of Wire>(
  name: Str,
  edit variants: Variants,
) -> List<List<Part>> {
  var cases = List<List<Part>>()
  for case in V {
    var contents = List<Part>()
    for part<F> in case {
      label: Text = if part.name.is_empty() { "{part.index}" } else { part.name }
      path: Text = if V.is_optional { name } else { "{name}.{case.name}.{label}" }
      F.describe(path, none, edit contents, edit variants)
    }

    cases.push(contents)
  }

  cases
}

fn describe_list<T: Wire>(name: Str, limit: Int?, edit variants: Variants) -> Part {
  if T.is_byte { return bytes_field(name, limit) }

  most = required_limit(name, "count limit", limit)
  item = describe_item<T>(name, edit variants)

  // Four bytes could otherwise keep a reader busy with billions of items.
  if item.is_empty() {
    fail Refused { message: "{subject(name)} is a list whose items take no bytes." }
  }

  :field(Field { name, shape: :count(most, item) })
}

fn describe_array<T: Wire, n>(name: Str, edit variants: Variants) -> Part? {
  item = describe_item<T>(name, edit variants)
  if needs_stand_in<T, n>() and small_stand_in<T>() is none {
    fail Refused {
      message: "{subject(name)} is an array that needs a stand-in for its items, and their rules refuse each small one that's tried. Use a tuple, which has the same bytes.",
    }
  }

  if n == 0 and footprint_of<T>.least > most_excess {
    fail Refused {
      message: "{subject(name)} is an array of no items, which would need a large stand-in for every record. Leave it out, since it has no bytes.",
    }
  }

  // An array that takes no bytes is left out, so that a decoder spends no time on it.
  if n == 0 or item.is_empty() { return none }
  :array(u32.of(n) else fail too_large(), item)
}

// No limit on what holds an item applies to the item.
fn describe_item<T: Wire>(name: Str, edit variants: Variants) -> List<Part> {
  var item = List<Part>()
  T.describe("{name}[]", none, edit item, edit variants)
  item
}

// The limit that a type's `where` puts on its part of type F, if that's a text or a list.
fn limit_on<F: Wire>(part: Str, variables: [Str], known: [Limit], rules: [Rule]) -> Int? {
  size_limit(try F.limit_name(), part, variables, known, rules)
}

fn required_limit(name: Str, kind: Str, limit: Int?) -> u32 {
  most = limit
    else fail Refused { message: "{subject(name)} needs a {kind}, such as `where it.size <= 64`." }

  u32.of(most) else fail too_large()
}

fn subject(name: Str) -> Str {
  if name.is_empty() { "A record" } else { name }
}

fn bytes_field(name: Str, limit: Int?) -> Part {
  :field(Field { name, shape: :bytes(required_limit(name, "byte limit", limit)) })
}

fn too_large() -> Refused {
  Refused { message: "A record's limits have to add up to less than 4 GiB." }
}

fn contains_itself(type_name: Str) -> Refused {
  Refused { message: "{type_name} contains itself, so there's no limit on its length." }
}
