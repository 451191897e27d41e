fn count(condition: Str) -> Int { count_limits(condition, "t.size", ["self", "t", "kind"]) }

test "a limit is found wherever it stands among other clauses" {
  limit = each("t.size <= m", "t.size<=m", "f(1, 2) > @t.size", "(1 < self.t.size < limits.t)")
  other = each(`t != "\" or ("`, `not t.has(')')`, "(kind == 0 or kind == 1)", "t.size <= kind")
  space = each(" ", "\n  ")
  expect count(limit) == 1 and count(other) == 0
  expect count("{limit}{space}and {other}") == 1 and count("{other}{space}and {limit}") == 1
  expect count("({limit}{space}and {other}) and {limit}") == 2
  expect count("{limit} and {other}{space}or kind == 2") == 0
  expect count("{limit} and if {other} and {limit} \{ false }") == 1
}

test "a comparison that depends on the record, or isn't of the size alone, is no limit" {
  expect count(
    each(
      "t.size <= f(0..kind)",
      "t.size <= @most()",
      "t.size <= self.most()",
      "2 * t.size <= m",
      "m >= t.size - 1",
      "last.size <= m",
      "inner.t.size <= m",
      "f(1 <= t.size <= m)",
      "(t.size <= m) == (kind == 0)",
      "(f(kind) is some(m) and m > 0) and t.size <= m",
    )
  ) == 0
}

test "no text makes it panic" (before: Text, after: Text) {
  expect count("{before} t.size <= {after}") >= 0
}
