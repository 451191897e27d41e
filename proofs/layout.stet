// The lemmas that the layout's proofs use.

part of layout

// A tag whose variant is missing counts as too long, so a later variant changes no shorter length.
proof fn record_is_as_long(variants: [Variant], later: Variant, parts: [Part]) {
  claim longest_record(variants, parts) >= too_long
    or longest_record(variants + [later], parts) == longest_record(variants, parts)

  if parts.size > 0 {
    prove parts == [parts[0]] + parts[1..]
    record_is_as_long(variants, later, parts[1..])
    if parts[0] is :array(_, _, item) { record_is_as_long(variants, later, item) }
    if parts[0] is :field(Field { shape: :count(_, item), .. }) {
      record_is_as_long(variants, later, item)
    }
  }
}

proof fn cases_are_as_long(variants: [Variant], later: Variant, cases: [List<Part>]) {
  claim longest_case(variants, cases) >= too_long
    or longest_case(variants + [later], cases) == longest_case(variants, cases)

  if cases.last() is some(last) {
    record_is_as_long(variants, later, last)
    cases_are_as_long(variants, later, cases[..cases.size - 1])
  }
}
