// Reads the limit on a text's or a list's size from a type's `where`.

import type_parts { Limit, Refused, Rule }
import ./conditions { count_limits, may_compare_strictly, variable_of }

// The limit that a type's `where` puts on the size of one of its parts. It fails if there's one
// that it can't read exactly, and `kind` is what it calls that limit.
pub fn size_limit(kind: Str, part: Str, variables: [Str], limits: [Limit], rules: [Rule]) -> Int? {
  // If a limit were passed over, a looser one would take its place.
  own = limits.filter(limit => limit.part == part)
  for at, rule in rules {
    known = own.count(limit => limit.rule == at)
    if count_limits(rule.source, variable_of(part), variables) > known {
      fail unreadable(kind, rule)
    }
  }

  declared_limit(part, limits, rules)
}

fn unreadable(kind: Str, rule: Rule) -> Refused {
  Refused {
    message: "The {kind} in `{rule.source}` can't be read. Write it in a `where`, as a number or as a constant that's just arithmetic on numbers. If it depends on a field, name that outside any quotes, and with `@` if the size has one.",
  }
}

// The lowest limit that a type's `where` puts on the size of one of its parts.
fn declared_limit(part: Str, limits: [Limit], rules: [Rule]) -> Int? {
  // No limit on the part is passed over, and none is made up.
  claim every limit in limits {
    if succeeds and limit.part == part {
      result is some(size) and size <= largest_size(limit, rules[limit.rule])
    }
  }

  claim if succeeds and result is some(size) {
    any limit in limits {
      limit.part == part and size == largest_size(limit, rules[limit.rule])
    }
  }

  var lowest: Int? = none
  for limit in limits {
    rule = rules.get(limit.rule) else panic("each limit comes from a rule")
    if limit.part == part { lowest = lower(lowest, largest_size(limit, rule)) }
  }

  lowest
}

// A Limit doesn't say whether it was written with `<` or `<=`. The rule's range does, but a rule
// only has one if it's about nothing else. A guess could let a prefix through that's 1 too large.
fn largest_size(limit: Limit, rule: Rule) -> Int {
  if rule.range?.high is some(high) and high.whole is some(size) and not high.is_open {
    return size
  }

  if may_compare_strictly(rule.source) {
    fail Refused {
      message: "The limit in `{rule.source}` is unclear. Join its conditions with commas.",
    }
  }

  limit.size
}

pub fn lower(a: Int?, b: Int?) -> Int? {
  if a is some(x) and b is some(y) { min(x, y) } else { a else b }
}
