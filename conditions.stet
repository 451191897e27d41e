// Reads the text of a `where` condition, for what type_parts doesn't say about it. Most of this is
// for a limit whose constant has to be computed, as in `text.size <= u8.max_value()`. type_parts
// leaves that out, so only the text shows it.

// A colon stays with its name, so that a case or a label is never taken for a field.
const not_in_names =
  ascii_set_where(c => not (c.is_letter() or c.is_digit() or c is '_' | '.' | '@' | ':'))

// What a type's rules call this part. A wrapper's has no name.
pub fn variable_of(part: Str) -> Str {
  if part.is_empty() { "it" } else { part }
}

// Whether the whole condition is `not variable.is_empty()`.
pub fn says_not_empty(condition: Str, variable: Str) -> Bool {
  condition.strip_prefix("not ")?.strip_suffix(".is_empty()") == variable
}

// If this is false, none of the condition's comparisons is a `<` or a `>`. To be safe, it's true
// wherever one of those characters stands alone, even in a string or a shift.
pub fn may_compare_strictly(condition: Str) -> Bool {
  others = condition.replace("<=", "").replace(">=", "").replace("=>", "")
  others.has('<') or others.has('>')
}

// How many times the condition puts the size of `variable` under a bound that names no variable.
// The `variables` are the names that stand for the value or its parts, and include that one.
pub fn count_limits(condition: Str, variable: Str, variables: [Str]) -> Int {
  if not condition.contains(variable) { return 0 }

  // Only these comparisons can be written with no spaces around them.
  var code = without_literals(condition)
  for operator in ["<=", ">=", "==", "!="] { code = code.replace(operator, " {operator} ") }

  // A claim reaches its fields through self, and a bare name there is a constant.
  size = "{variable}.size"
  may_be_claim = names_in(code).any(name => name == "self" or name == "@{variable}")
    and not code.split_in(not_in_names).has(size)

  var count = 0, names: List<Str> = if may_be_claim { ["self"] } else { copy variables }
  for clause in clauses_of(code) {
    if clause.find("is") is some(at) {
      if not is_constant(clause[..at], names) { names.append(names_bound_by(clause[at..])) }
    } else {
      for bound in upper_bounds(clause, size) {
        if is_constant(bound, names) { count += 1 }
      }
    }
  }

  count
}

// Splits a condition at each `and`, and returns the terms of the clauses that always have to hold.
// An empty clause stands for what can't be split in that way.
fn clauses_of(condition: Str) -> List<List<Str>> {
  claim terminates
  decreases condition.size

  terms = terms_of(condition)
  if terms.has("or") { return [[]] }

  var clauses = List<List<Str>>()
  for clause in terms.split_where(term => term == "and") {
    nots = clause.find_where(term => term != "not") else clause.size
    plain: List<List<Str>> = if clause[nots..] is [term] and inside_brackets(term) is some(inner) {
      // allow(deep-input): it only reads the program's own source, while that's being built.
      clauses_of(inner)
    } else {
      [copy clause[nots..]]
    }

    if nots % 2 == 0 { clauses.append(plain) } else { clauses.push(opposite(plain)) }
  }

  clauses
}

fn inside_brackets(term: Str) -> Str? {
  claim if result is some(inner) { inner.size < term.size }

  term.strip_prefix("(")?.strip_suffix(")") else term.strip_prefix("\{")?.strip_suffix("}")
}

// Only a single comparison has an opposite that's a clause too.
fn opposite(clauses: [List<Str>]) -> List<Str> {
  [clause] = clauses else return []
  if clause.count(is_comparison) != 1 { return [] }
  clause.map(term => opposite_of(term) else term)
}

table opposite_of(operator: Str) -> Str? {
  "<"  => ">="
  "<=" => ">"
  "==" => "!="
  "!=" => "=="
  ">=" => "<"
  ">"  => "<="
  else => none
}

fn is_comparison(term: Str) -> Bool { opposite_of(term) is not none }

// The high side of each comparison in a chain that has `size` alone on its low side.
fn upper_bounds(clause: [Str], size: Str) -> List<[Str]> {
  sides = clause.split_where(is_comparison).list()
  var bounds = List<[Str]>()
  for at, operator in clause.filter(is_comparison) {
    some([left, right]) = sides.slice(at, at + 2) else panic("a comparison has two sides")
    if operator is "<" | "<=" | "==" and is_size(left, size) { bounds.push(right) }
    if operator is ">" | ">=" | "==" and is_size(right, size) { bounds.push(left) }
  }

  bounds
}

// Whether these terms are just that size, in any brackets and over any lines.
fn is_size(terms: [Str], size: Str) -> Bool {
  plain = terms.flat_map(term => term.words().list()).join("").replace(")", "")
  plain.trim_chars("(").trim_prefix("self.").trim_prefix("@") == size
}

fn is_constant(terms: [Str], variables: [Str]) -> Bool {
  not terms.any(term => {
    names_in(term).any(name => name.starts_with("@") or variables.has(name))
  })
}

// The names that a term starts from. In `limits.text`, that's only `limits`.
fn names_in(term: Str) -> List<Str> {
  paths = term.split_in(not_in_names).flat_map(run => run.split_text(".."))
  paths.map(path => path.cut('.').0).filter(name => not name.is_empty())
}

const between_patterns = ascii_set("()[]\{}, \n")

// The names that stand alone in a pattern, which the clauses after it can use.
fn names_bound_by(pattern: [Str]) -> List<Str> {
  pattern.flat_map(term => term.split_in(between_patterns).list()).filter(word => {
    word.get(0) is some('a'..='z')
      and not word.ends_with(":")
      and word is not "is" | "not" | "some" | "none" | "true" | "false"
  })
}

// Splits a condition at the spaces that aren't in brackets, or in the head of an `if` or a `match`.
fn terms_of(condition: Str) -> List<Str> {
  claim every term in result { term.size <= condition.size }

  var terms = List<Str>(), start: Size = 0, word_start: Size = 0, depth = 0, heads = 0
  var is_after_type = false
  for at, byte in condition.bytes {
    if byte is '(' | '[' | '{' {
      // Braces that follow a type's name hold a record.
      if byte == '{' and depth == 0 and heads > 0 and not is_after_type { heads -= 1 }
      depth += 1
    } else if byte is ')' | ']' | '}' {
      depth -= 1
    } else if depth == 0 and byte.is_space() {
      if word_start < at {
        word = condition[word_start..at]
        if word is "if" | "match" { heads += 1 }
        is_after_type = is_type_name(word)
      }

      word_start = at + 1
      if heads > 0 { continue }
      if start < at { terms.push(condition[start..at]) }
      start = at + 1
    }
  }

  if start < condition.size { terms.push(condition[start..]) }
  terms
}

fn is_type_name(word: Str) -> Bool {
  not word.ends_with(")") and word.cut('<').0.split('.').last()?.get(0) is some('A'..='Z')
}

// Leaves out each string and character, with its interpolations.
fn without_literals(condition: Str) -> Text {
  // `open` has the quotes that haven't been closed, and the braces of what's interpolated there.
  var code = List<u8>(), open = List<u8>(), is_escaped = false
  for byte in without_long_strings(condition).bytes {
    if open.last() is some(mark) and mark != '{' {
      if byte == mark and not is_escaped { _ = open.pop() }
      if byte == '{' and mark == '"' and not is_escaped { open.push(byte) }
      is_escaped = byte == '\\' and mark != '`' and not is_escaped
    } else if byte is '"' | '\'' | '`' {
      open.push(byte)
    } else if open.is_empty() {
      code.push(byte)
    } else if byte == '{' {
      open.push(byte)
    } else if byte == '}' {
      _ = open.pop()
    }
  }

  code.utf8_lossy()
}

// Leaves out the strings that span lines, in which a quote needs no escape.
fn without_long_strings(condition: Str) -> Text {
  var kept = "", open: Str? = none
  for line in condition.lines() {
    rest = if open is some(mark) {
      line.trim_start().strip_prefix(mark) else continue
    } else {
      line
    }

    open = if rest.ends_with(`"""`) {
      `"""`
    } else if rest.ends_with("`") and rest.count("`") % 2 == 1 {
      "`"
    } else {
      none
    }

    kept.add("{rest.trim_suffix(open else "")}\n")
  }

  kept
}
