// Connects the caller's types to the stream, by going through their parts. This file writes values
// and builds them. The files in wire/ work out layouts, convert scalars, size values and choose
// stand-ins. They're parts of this module, since only it can see the fields that a type lends Wire.

part wire/describing, wire/scalars, wire/sizes, wire/stand_ins

import type_parts { Array, Limit, Optional, Refused, Rule, Unmet }
import ./conditions { says_not_empty, variable_of }
import ./cursor { Cursor }
import ./footprint { Footprint }
import ./format { Token, as_token, as_tokens }
import ./layout { Field, Layout, Part, Value, Variants, Width }
import ./limits { lower, size_limit }
import ./place { Place }
import ./refusal { Refusal }

// A type that can be a record, or a field of one. A `data` record meets it if its fields do.
pub trait Wire: Owned reads, builds {
  // Adds the fields that a value of this type has in the stream. `limit` is the lowest limit that
  // the types around it have put on it. Its variants are added too, if they aren't there yet.
  internal describe(place: Place, limit: Int?, edit parts: List<Part>, edit variants: Variants)
    fails Refused

  // What its limit is called, if it's a text or a list under any wrappers. Any other `.size` is a
  // field of that name, or an array's.
  internal limit_name() -> Str? { none }

  internal const is_optional: Bool = false
  internal const is_boxed: Bool = false

  // A line can't be for List<u8> alone, so u8 tells List's line how to treat its items as bytes.
  internal const is_byte: Bool = false
  internal as_bytes(items: [Self]) -> [u8] { panic("only a u8 is a byte") }
  internal from_bytes(take bytes: List<u8>) -> List<Self> { panic("only a u8 is a byte") }

  // What a value has in those fields, as plain numbers and bytes.
  internal spec wire_tokens(self) -> [Token]

  // Whether the tokens from `at` on start with this value's. That's so of its own, and it only
  // allows others if they differ in which NaN they hold, since Stet has just one.
  internal spec is_read_from(self, tokens: [Token], at: Int) -> Bool

  // Those fields, as bytes.
  internal spec wire_bytes(self) -> [u8]

  // Appends them.
  internal put(self, edit out: List<u8>)

  // Makes a value of those fields, starting at `next`, and moves `next` past them.
  internal build(edit values: [Value], edit next: Size) -> Self fails Invalid

  // About how much memory its values take.
  internal footprint() -> Footprint

  // How much more this value holds than its type's least, apart from what's in its texts and lists.
  internal excess(self) -> Size { 0 }

  // A made-up value, to fill an array until its items move in. Its numbers are as near to `seed` as
  // their ranges allow. Its texts and lists are empty, or have one byte or item if that's positive.
  // What it holds beyond its type's least is taken from `spare`, and can't be more than that.
  internal stand_in(seed: Int, edit spare: Size) -> Self?

  else "Fields can be numbers, Bool, Text, lists, arrays, optionals, variants and records that are `data` or have a line."
}

// What's wrong with the value that was taken last, or the rule that its type couldn't meet.
type Invalid = bad_field | broken_rule(Text)

// A type that can't be bounded stops the build of the program that chose it.
pub const layout_of<R: Wire>: Layout = describe_record<R>()

// Returns a record's bytes in the stream, with its length prefix.
pub fn encode<R: Wire>(record: R) -> List<u8> {
  claim result == bytes_of(record)

  var out = List<u8>()
  out.put_be32(0)
  put_one(record, edit out)

  length = out.size - layout.prefix_size
  if not (0 <= length <= layout_of<R>.limit) { panic("a record is within its own type's limits") }
  out.store_be32(0, u32(length))
  out
}

// Makes a record of the values that were decoded with its layout. Their lists are moved into it.
pub fn assemble<R: Wire>(edit values: [Value]) -> R fails Refusal {
  claim if succeeds { result.is_read_from(as_tokens(old values), 0) }
  claim every record: R {
    if record.is_read_from(as_tokens(old values), 0) { succeeds and identical(result, record) }
  }

  var next: Size = 0
  build_one<R>(edit values, edit next) catch invalid {
    match invalid {
      :bad_field => fail :invalid_field(path_of_last(layout_of<R>, values, next))
      :broken_rule(rule) => fail :broken_rule(rule)
    }
  }
}

// Names the value before `next`, by going through the layout as the decoder did.
fn path_of_last(layout: Layout, values: [Value], next: Size) -> Text {
  var cursor = Cursor.new()
  for at, value in values {
    field = cursor.seek(layout) else break
    if at + 1 == next { return cursor.path(layout) }
    cursor.pass(field.shape, if value is :number(number) { number } else { 0 })
  }

  panic("only a value that was taken is invalid")
}

pub spec fn tokens_of<R: Wire>(record: R) -> [Token] { record.wire_tokens() }

// A record's length, and then its fields.
pub spec fn bytes_of<R: Wire>(record: R) -> [u8] {
  big_endian_bytes(record.wire_bytes().size, 4) + record.wire_bytes()
}

// Unlike a List, this can be of any size.
spec data Tokens { tokens: List<Token> }

// Whether the values that haven't been taken yet are still those tokens.
spec fn agrees_from(next: Int, values: [Value], tokens: [Token]) -> Bool {
  opaque
  values.size == tokens.size
    and every i in max(next, 0)..tokens.size { tokens[i] == as_token(values[i]) }
}

// These two hold the claims on Wire's members. If those stood in the trait, every program that
// imports the package would have to prove them for its own types, which a wide record makes slow.
fn put_one<F: Wire>(value: F, edit out: List<u8>) {
  claim out == old out + value.wire_bytes()

  value.put(edit out)
}

fn build_one<F: Wire>(edit values: [Value], edit next: Size) -> F fails Invalid {
  claim if succeeds { next == old next + result.wire_tokens().size }
  claim every all: Tokens {
    if succeeds and agrees_from(old next, old values, all.tokens) {
      result.is_read_from(all.tokens, old next) and agrees_from(next, values, all.tokens)
    }
  }

  claim every all: Tokens, value: F {
    if agrees_from(old next, old values, all.tokens) and value.is_read_from(all.tokens, old next) {
      succeeds and identical(result, value)
    }
  }

  F.build(edit values, edit next)
}

fn take_value(edit values: [Value], edit next: Size) -> Value {
  claim next == old next + 1
  claim every all: Tokens {
    if agrees_from(old next, old values, all.tokens) {
      all.tokens.get(old next) == as_token(result) and agrees_from(next, values, all.tokens)
    }
  }

  edit value = values.get(next) else panic("each field has a value")
  next += 1

  // Numbers stay, since the counts and tags are needed to name an invalid field.
  if value is :number(number) { :number(number) } else { replace(edit value, :number(0)) }
}

fn take_number(edit values: [Value], edit next: Size) -> u64 {
  :number(number) = take_value(edit values, edit next) else panic("a value has its field's shape")
  number
}

fn take_size(edit values: [Value], edit next: Size) -> Size {
  Size.of(take_number(edit values, edit next)) else panic("a count or a tag is within its limit")
}

fn take_bytes(edit values: [Value], edit next: Size) -> List<u8> {
  :bytes(bytes) = take_value(edit values, edit next) else panic("a value has its field's shape")
  bytes
}

every record of Wire is Wire {
  fn describe(place: Place, _limit: Int?, edit parts: List<Part>, edit variants: Variants)
      fails Refused {
    describe_fields<Self>(place, edit parts, edit variants)
  }

  spec fn wire_tokens(self) -> [Token] {
    var tokens: [Token] = []
    for part in Self { tokens = tokens + self[part].wire_tokens() }
    tokens
  }

  spec fn is_read_from(self, tokens: [Token], at: Int) -> Bool {
    var next = at, agrees = true
    for part in Self {
      agrees = agrees and self[part].is_read_from(tokens, next)
      next += self[part].wire_tokens().size
    }

    agrees
  }

  spec fn wire_bytes(self) -> [u8] {
    var bytes: [u8] = []
    for part in Self { bytes = bytes + self[part].wire_bytes() }
    bytes
  }

  fn put(self, edit out: List<u8>) {
    for part in Self { put_one(self[part], edit out) }
  }

  fn build(edit values: [Value], edit next: Size) -> Self fails Invalid {
    (Self { for _<F> => build_one<F>(edit values, edit next) }) catch Unmet(unmet) {
      fail broken_rule(Self.facts.name, Self.facts.rules, unmet)
    }
  }

  fn footprint() -> Footprint { record_footprint<Self>() }
  fn excess(self) -> Size { record_excess(self) }
  fn stand_in(seed: Int, edit spare: Size) -> Self? { record_stand_in<Self>(seed, edit spare) }
}

// A refined or distinct type is written as the type beneath it, so it's like a record of one part.
// Stet lets no block or function go through the parts of both shapes, so each has its own loops,
// and they share what's done with a part or a broken rule.
every wrapper of Wire is Wire {
  fn describe(place: Place, limit: Int?, edit parts: List<Part>, edit variants: Variants)
      fails Refused {
    describe_wrapper<Self>(place, limit, edit parts, edit variants)
  }

  fn limit_name() -> Str? {
    for _<F> in Self { return F.limit_name() }
    none
  }

  spec fn wire_tokens(self) -> [Token] {
    var tokens: [Token] = []
    for part in Self { tokens = tokens + self[part].wire_tokens() }
    tokens
  }

  spec fn is_read_from(self, tokens: [Token], at: Int) -> Bool {
    var next = at, agrees = true
    for part in Self {
      agrees = agrees and self[part].is_read_from(tokens, next)
      next += self[part].wire_tokens().size
    }

    agrees
  }

  spec fn wire_bytes(self) -> [u8] {
    var bytes: [u8] = []
    for part in Self { bytes = bytes + self[part].wire_bytes() }
    bytes
  }

  fn put(self, edit out: List<u8>) {
    for part in Self { put_one(self[part], edit out) }
  }

  fn build(edit values: [Value], edit next: Size) -> Self fails Invalid {
    (Self { for _<F> => build_one<F>(edit values, edit next) }) catch Unmet(unmet) {
      fail broken_rule(Self.facts.name, Self.facts.rules, unmet)
    }
  }

  fn footprint() -> Footprint { wrapper_footprint<Self>() }
  fn excess(self) -> Size { wrapper_excess<Self>(self) }
  fn stand_in(seed: Int, edit spare: Size) -> Self? { wrapper_stand_in<Self>(seed, edit spare) }
}

Box<T: Wire> is Wire { is_boxed = true }
Frozen<T: Wire> is Wire { is_boxed = true }

every variant of Wire is Wire {
  fn describe(place: Place, _limit: Int?, edit parts: List<Part>, edit variants: Variants)
      fails Refused {
    parts.push(describe_variant<Self>(place, edit variants))
  }

  spec fn wire_tokens(self) -> [Token] {
    match self {
      for case(values) => {
        var tokens: [Token] = [Token.number(case.index)]
        for part in case { tokens = tokens + values[part].wire_tokens() }
        tokens
      }
    }
  }

  spec fn is_read_from(self, tokens: [Token], at: Int) -> Bool {
    match self {
      for case(values) => {
        var next = at + 1, agrees = tokens.get(at) == Token.number(case.index)
        for part in case {
          agrees = agrees and values[part].is_read_from(tokens, next)
          next += values[part].wire_tokens().size
        }

        agrees
      }
    }
  }

  spec fn wire_bytes(self) -> [u8] {
    match self {
      for case(values) => {
        var bytes: [u8] = big_endian_bytes(case.index, 1)
        for part in case { bytes = bytes + values[part].wire_bytes() }
        bytes
      }
    }
  }

  fn put(self, edit out: List<u8>) {
    match self {
      for case(values) => {
        out.push(u8.of(case.index) else panic("a variant with more cases doesn't build"))
        for part in case { put_one(values[part], edit out) }
      }
    }
  }

  fn build(edit values: [Value], edit next: Size) -> Self fails Invalid {
    tag: Int = take_size(edit values, edit next)
    match tag {
      for case in Self => case { for _<F> => build_one<F>(edit values, edit next) }
      else => panic("a tag is one of the cases")
    }
  }

  fn footprint() -> Footprint { footprint.of_variant(case_footprints<Self>()) }
  fn excess(self) -> Size { variant_excess(self) }
  fn stand_in(seed: Int, edit spare: Size) -> Self? { variant_stand_in<Self>(seed, edit spare) }
}

// An optional is the variant of `none` and `some`, but it adds nothing to its value's path.
Optional<T: Wire> is Wire { is_optional = true }

fn broken_rule(type_name: Str, rules: [Rule], unmet: Unmet) -> Invalid {
  rule = rules.get(unmet.rule) else return :broken_rule("{type_name}: one of its claims")
  :broken_rule("{type_name}: {rule.message else rule.source}")
}

fn put_size(size: Size, edit out: List<u8>) {
  out.put_be32(u32.of(size) else panic("a field is within its limit"))
}

fn put_bytes(bytes: [u8], edit out: List<u8>) {
  put_size(bytes.size, edit out)
  out.extend(bytes)
}

Text is Wire {
  fn describe(place: Place, limit: Int?, edit parts: List<Part>, edit variants: Variants)
      fails Refused {
    parts.push(bytes_field(place, limit))
  }

  fn limit_name() -> Str? { "byte limit" }

  spec fn wire_tokens(self) -> [Token] { [Token.bytes(@bytes)] }

  spec fn is_read_from(self, tokens: [Token], at: Int) -> Bool {
    tokens.get(at) == Token.bytes(@bytes)
  }

  spec fn wire_bytes(self) -> [u8] { big_endian_bytes(@size, 4) + @bytes }

  fn put(self, edit out: List<u8>) { put_bytes(self, edit out) }

  fn build(edit values: [Value], edit next: Size) -> Text fails Invalid {
    take_bytes(edit values, edit next).into_text() else fail :bad_field
  }

  fn footprint() -> Footprint { footprint.of_text() }

  fn stand_in(seed: Int, edit _spare: Size) -> Text? {
    if seed > 0 { "a" } else { "" }
  }
}

u8 is Wire {
  is_byte = true
  fn as_bytes(items: [u8]) -> [u8] { items }

  fn from_bytes(take bytes: List<u8>) -> List<u8> {
    claim result == old bytes

    bytes
  }
}

// Here and for arrays, `put` and `build` need claims of their own. `stet add` would otherwise try
// those of `put_one` and `build_one` for any Wire at all, of which nothing is known.
List<T: Wire> is Wire {
  fn describe(place: Place, limit: Int?, edit parts: List<Part>, edit variants: Variants)
      fails Refused {
    parts.push(describe_list<T>(place, limit, edit variants))
  }

  fn limit_name() -> Str? {
    if T.is_byte { "byte limit" } else { "count limit" }
  }

  spec fn wire_tokens(self) -> [Token] {
    if T.is_byte {
      [Token.bytes(T.as_bytes(self))]
    } else {
      [Token.number(@size)] + tokens_of_all(self)
    }
  }

  spec fn is_read_from(self, tokens: [Token], at: Int) -> Bool {
    if T.is_byte { return tokens.get(at) == Token.bytes(T.as_bytes(self)) }
    tokens.get(at) == Token.number(@size) and are_read_from(self, tokens, at + 1)
  }

  spec fn wire_bytes(self) -> [u8] {
    big_endian_bytes(@size, 4) + if T.is_byte { T.as_bytes(self) } else { bytes_of_all(self) }
  }

  fn put(self, edit out: List<u8>) {
    claim out == old out + Wire.wire_bytes(self)

    if T.is_byte { return put_bytes(T.as_bytes(self), edit out) }

    put_size(@size, edit out)
    put_all(self, edit out)
  }

  fn build(edit values: [Value], edit next: Size) -> List<T> fails Invalid {
    claim if succeeds { next == old next + Wire.wire_tokens(result).size }

    if T.is_byte { return T.from_bytes(take_bytes(edit values, edit next)) }

    count = take_size(edit values, edit next)
    build_all<T>(count, edit values, edit next)
  }

  fn footprint() -> Footprint { footprint.of_list(footprint_of<T>) }

  fn stand_in(seed: Int, edit spare: Size) -> List<T>? { list_stand_in<T>(seed, edit spare) }
}

Array<T: Wire + Copy, n> is Wire {
  fn describe(place: Place, _limit: Int?, edit parts: List<Part>, edit variants: Variants)
      fails Refused {
    if describe_array<T, n>(place, edit variants) is some(part) { parts.push(part) }
  }

  spec fn wire_tokens(self) -> [Token] { tokens_of_all(self) }

  spec fn is_read_from(self, tokens: [Token], at: Int) -> Bool { are_read_from(self, tokens, at) }

  spec fn wire_bytes(self) -> [u8] { bytes_of_all(self) }

  fn put(self, edit out: List<u8>) {
    claim out == old out + Wire.wire_bytes(self)

    put_all(self, edit out)
  }

  fn build(edit values: [Value], edit next: Size) -> [T; n] fails Invalid {
    claim if succeeds { next == old next + Wire.wire_tokens(result).size }

    array_of<T, n>(build_all<T>(n, edit values, edit next))
  }

  fn footprint() -> Footprint { footprint.of_array(n, footprint_of<T>) }
  fn excess(self) -> Size { array_excess<T, n>(self) }
  fn stand_in(seed: Int, edit spare: Size) -> [T; n]? { array_stand_in<T, n>(seed, edit spare) }
}

// Moves the items into an array. Stet can only make one by copying a value into every place, so
// that value mustn't have a text or a list that came from the stream, or be much larger than any
// item.
fn array_of<T: Wire + Copy, n>(take items: List<T>) -> [T; n] {
  claim identical(result[..], old items)

  if items.size != n { panic("it has n items") }

  var array = if needs_stand_in<T, n>() {
    [small_stand_in<T>() else panic("an array with no stand-in doesn't build"); n]
  } else {
    [items.min_by(item => item.excess()) else panic("it has n items"); n]
  }

  for at, item in take items { array[at] = item }
  array
}

fn put_all<T: Wire>(all: [T], edit out: List<u8>) {
  claim out == old out + bytes_of_all(all)

  for value in all { put_one(value, edit out) }
}

fn build_all<T: Wire>(count: Size, edit values: [Value], edit next: Size) -> List<T> fails Invalid {
  claim if succeeds {
    result.size == count and next == old next + tokens_of_all(result).size
  }

  claim every source: Tokens {
    if succeeds and agrees_from(old next, old values, source.tokens) {
      are_read_from(result, source.tokens, old next) and agrees_from(next, values, source.tokens)
    }
  }

  claim every source: Tokens, sent: List<T> {
    if sent.size == count
        and agrees_from(old next, old values, source.tokens)
        and are_read_from(sent, source.tokens, old next) {
      succeeds and identical(result, sent)
    }
  }

  var all = List<T>()
  all.reserve_exact(count)
  for at in 0..count {
    invariant all.size == at and next == old next + tokens_of_all(all).size
    invariant every source: Tokens {
      if agrees_from(old next, old values, source.tokens) {
        are_read_from(all, source.tokens, old next) and agrees_from(next, values, source.tokens)
      }
    }

    invariant every source: Tokens, sent: List<T> {
      if sent.size == count
          and agrees_from(old next, old values, source.tokens)
          and are_read_from(sent, source.tokens, old next) {
        identical(all, sent[..at])
      }
    }

    all.push(build_one<T>(edit values, edit next))
  }

  all
}

pub spec fn tokens_of_all<T: Wire>(all: [T]) -> [Token] {
  all.flat_map(value => value.wire_tokens())
}

pub spec fn bytes_of_all<T: Wire>(all: [T]) -> [u8] { all.flat_map(value => value.wire_bytes()) }

pub spec fn are_read_from<T: Wire>(all: [T], tokens: [Token], at: Int) -> Bool {
  every i in 0..all.size {
    all[i].is_read_from(tokens, at + tokens_of_all(all[..i]).size)
  }
}
