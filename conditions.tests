fn count(condition: Str) -> Int { count_limits(condition, "t", ["self", "t", "kind"]) }

test "a limit is found wherever it stands among other clauses" {
  limit = each("t.size <= m", "t.size<=m", "f(1, 2) > @t.size", "(1 < self.t.size < limits.t)")
  other = each(`t != "\" or ("`, `not t.has(')')`, "(kind == 0 or kind == 1)", "t.size <= kind")
  space = each(" ", "\n  ")
  expect count(limit) == 1 and count(other) == 0
  expect count("{limit}{space}and {other}") == 1 and count("{other}{space}and {limit}") == 1
  expect count("({limit}{space}and {other}) and {limit}") == 2
  expect count("{limit} and {other}{space}or kind == 2") == 0
  expect count("{limit} and if {other} and {limit} \{ false }") == 1
}

test "a comparison that depends on the record, or isn't of the size alone, is no limit" {
  expect count(
    each(
      "t.size <= f(0..kind)",
      "t.size <= @most()",
      "t.size <= self.most()",
      "2 * t.size <= m",
      "m >= t.size - 1",
      "last.size <= m",
      "inner.t.size <= m",
      "f(1 <= t.size <= m)",
      "(t.size <= m) == (kind == 0)",
      "(f(kind) is some(m) and m > 0) and t.size <= m",
    )
  ) == 0
}

// Each of these has the spelling of a field or of a keyword in it, and depends on no field.
const constants: [Str] = [
  "m",
  "f(:t)",
  "f(t: 1)",
  `Limits { kind: 4 }.kind`,
  `sizes["t"]`,
  `sizes["@ or \" t"]`,
  `sizes["{names["t"]}"]`,
  "sizes[`t\\`]",
  "f('t', '\"', '(')",
  "f(\"\"\"\n  \"t\n  \"\"\")",
  "f(`\n  a `t\n  `)",
  "gen<u8, List<u8>>()",
  `if a { f(2) } else { f(3) }`,
  `if a or b and c < d { 1 } else if e is :t { 2 } else { m }`,
  `if s is Size { width } or a { 1 } else { m }`,
  `match mode is :kind { true => 1; false => m }`,
]

const sizes: [Str] = ["t.size", "@t.size", "(t.size)", "((t).size)", "t\n  .size"]

const comparisons: [Str] = [
  "SIZE <= BOUND",
  "SIZE < BOUND",
  "BOUND >= SIZE",
  "BOUND == SIZE",
  "SIZE <= BOUND <= @kind",
  "not SIZE > BOUND",
  "not (BOUND < SIZE)",
  "not not (SIZE <= BOUND)",
]

const surroundings: [Str] = [
  "LIMIT",
  `{ LIMIT }`,
  "@kind is 0..=m and LIMIT",
  "f(kind) is some(none) and (LIMIT)",
  "(a or b) and LIMIT",
]

// Every way to compare the size with this bound.
fn conditions_with(bound: Str) -> List<Text> {
  limits = comparisons.flat_map(form => sizes.map(size => form.replace("SIZE", size)))
  limits.flat_map(limit => {
    surroundings.map(around => around.replace("LIMIT", limit).replace("BOUND", bound))
  })
}

test "a comparison with a constant is a limit, however either side is written" {
  for condition in conditions_with(constants[each(0..constants.size)]) {
    expect (condition, count(condition)) == (condition, 1)
  }
}

test "the same comparison is no limit if its bound uses a field too" {
  for condition in conditions_with("@kind + ({constants[each(0..constants.size)]})") {
    expect (condition, count(condition)) == (condition, 0)
  }
}

test "a name stands for a constant if a pattern took it from one, or it may be in a claim" {
  expect count(`sizes.get("t") is some(most) and t.size <= most`) == 1
  expect count("@t.size <= kind") == 1
  expect count(`kind is Kind { most: _ } and t.size <= f(most: 1)`) == 1
}

test "no text makes it panic" (before: Text, after: Text) {
  expect count("{before} t.size <= {after}") >= 0
}

test says_not_empty {
  "not t.is_empty()", "t"              => true
  "not other.is_empty()", "t"          => false
  "kind == 0 or not t.is_empty()", "t" => false
}

test may_compare_strictly {
  "t.size <= 5 and t.all(c => c >= 1)" => false
  "n > 0 and t.size <= 5"              => true
  `t != "<" and t.size <= 5`           => true
}
