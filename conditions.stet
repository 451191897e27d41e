// Finds the size limits in the text of a `where` condition. type_parts leaves out a limit whose
// constant has to be computed, as in `text.size <= u8.max_value()`, so only the text shows it.

const not_in_names =
  ascii_set_where(c => not (c.is_letter() or c.is_digit() or c is '_' | '.' | '@'))

// How many times the condition says that `size`, such as "text.size", is at most some constant.
// `variables` are the names that stand for the value or its parts.
pub fn count_limits(condition: Str, size: Str, variables: [Str]) -> Int {
  if not condition.contains(size) { return 0 }

  // Only these three comparisons can be written with no spaces around them.
  spaced = condition.replace("<=", " <= ").replace(">=", " >= ").replace("==", " == ")
  var count = 0, names = copy variables
  for clause in clauses_of(spaced) {
    if clause.has("is") {
      // The clauses after a pattern can use the names that it binds.
      for term in clause { names.append(names_in(term)) }
    } else if is_limit(clause, size, names) {
      count += 1
    }
  }

  count
}

// Splits a condition at each `and`, and returns the terms of the clauses that always have to hold.
fn clauses_of(condition: Str) -> List<List<Str>> {
  claim terminates
  decreases condition.size

  terms = terms_of(condition)
  if terms.has("or") { return [] }

  var clauses = List<List<Str>>()
  for clause in terms.split_where(term => term == "and") {
    // A later `and` may belong to the `if`.
    if clause.has("if") { break }

    if clause is [term] and term.strip_prefix("(")?.strip_suffix(")") is some(inner) {
      // allow(deep-input): it only reads the program's own source, while that's being built.
      clauses.append(clauses_of(inner))
    } else if clause.first() != "not" {
      clauses.push(copy clause)
    }
  }

  clauses
}

// Whether a comparison, or a chain of them, has `size` alone on the low side of a constant.
fn is_limit(clause: [Str], size: Str, variables: [Str]) -> Bool {
  at = clause.find_where(term => term.trim_prefix("self.").trim_prefix("@") == size)
    else return false
  (before, after) = (clause[..at], clause[at + 1..])
  (left, right) = (before.last() else "", after.first() else "")
  if not [left, right].all(term => term is "" | "<" | "<=" | "==" | ">=" | ">") { return false }

  (right is "<" | "<=" | "==" and is_constant(after, variables))
    or (left is ">" | ">=" | "==" and is_constant(before, variables))
}

fn is_constant(terms: [Str], variables: [Str]) -> Bool {
  not terms.any(term => {
    names_in(term).any(name => name.starts_with("@") or variables.has(name))
  })
}

// The names that a term starts from. In `limits.text`, that's only `limits`.
fn names_in(term: Str) -> List<Str> {
  paths = term.split_in(not_in_names).flat_map(run => run.split_text(".."))
  paths.map(path => path.cut('.').0).filter(name => not name.is_empty())
}

// Splits a condition at the spaces that aren't in brackets or quotes.
fn terms_of(condition: Str) -> List<Str> {
  claim every term in result { term.size <= condition.size }

  var terms = List<Str>(), start: Size = 0, depth = 0, quote: u8? = none, is_escaped = false
  for at, byte in condition.bytes {
    if quote is some(mark) {
      if byte == mark and not is_escaped { quote = none }
      is_escaped = byte == '\\' and mark != '`' and not is_escaped
    } else if byte is '"' | '\'' | '`' {
      quote = byte
    } else if byte is '(' | '[' | '{' {
      depth += 1
    } else if byte is ')' | ']' | '}' {
      depth -= 1
    } else if depth == 0 and byte.is_space() {
      if start < at { terms.push(condition[start..at]) }
      start = at + 1
    }
  }

  if start < condition.size { terms.push(condition[start..]) }
  terms
}
