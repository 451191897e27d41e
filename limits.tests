// Tests which limits are read from a type, where they apply, and which types stop the build for
// want of one.
import ./bufring { record_limit }
import ./internal_helpers { complaint }
import ./layout { Field, Layout, Shape, Value }
import ./tests/helpers { hex, refusal_of }
import ./wire { Wire, describe_record, layout_of }

fn flat_fields(layout: Layout) -> List<Field> {
  layout.parts.map(part => if part is :field(field) { field } else { panic("it has no arrays") })
}

fn shapes<R: Wire>() -> List<Shape> { flat_fields(layout_of<R>).map(field => field.shape) }

type Name = Text where 1 <= it.size <= 16
type Shorter = Name where it.size < 7
type Code = distinct Text where it.size == 3
type Word = Text where it.size <= 9 and not it.has(' ')

data Limited {
  name: Name,
  shorter: Shorter,
  code: Code,
  word: Word,
  inline_limit: Text where it.size <= 44,
  blob: List<u8>,
  narrowed: Name,
  not_widened: Name,
} where blob.size < 5, 10 >= narrowed.size, not_widened.size <= 99

test "a field has the lowest limit that's written on it, in any of the ways to write one" {
  limits: List<u32> = [16, 6, 3, 9, 44, 4, 10, 16]
  expect shapes<Limited>() == limits.map(limit => Shape.bytes(limit))
  expect layout_of<Limited>.limit == 8 * 4 + 108
}

// The most bytes that a type of one text can have. It's found by trying each size on the type's own
// `where`, and not by reading its limits.
fn longest_value<R: Wire>() -> Shape {
  for size in reverse 0..20 {
    var values: List<Value> = [:bytes(List.filled(size, u8('x')))], next: Size = 0
    _ = R.build(edit values, edit next) catch _ { continue }
    return :bytes(u32(size))
  }

  panic("the type has a value")
}

fn has_exact_limit<R: Wire>() -> Bool { shapes<R>() == [longest_value<R>()] }

const five = 5

data LowestFirst { t: Text } where t.size <= 5, t.size <= 9
data LowestLast { t: Text } where t.size <= 9, t.size <= 5
data LowestInside { t: Text } where t.size <= 7, t.size < 5, t.size <= 9
data LowestOfOneRule { t: Text } where t.size <= 7 and t != "a" and t.size <= 4 and t.size <= 6
data LowestOnType { t: Shorter } where t.size <= 9
data LowestOnRecord { t: Shorter } where t.size <= 2
type Wider = Shorter where it.size <= 12

test "of several limits, the lowest applies, wherever it stands" {
  expect has_exact_limit<LowestFirst>() and has_exact_limit<LowestLast>()
  expect has_exact_limit<LowestInside>() and has_exact_limit<LowestOfOneRule>()
  expect has_exact_limit<LowestOnType>() and has_exact_limit<LowestOnRecord>()
  expect has_exact_limit<Wider>()
}

data Below { t: Text } where t.size < five
data Above { t: Text } where 3 > t.size
data Between { t: List<u8> } where 5 > t.size > 1
data AtMost { t: Text } where five * 2 >= t.size and t != "a"
data Exactly { t: Text } where t.size == 4 and t != "abcd"
data Empty { t: Text } where t.size <= 0
data Boxed { t: Box<Text> } where t.size <= 4

test "a limit is the longest value that the type can have, however it's compared" {
  expect has_exact_limit<Below>() and has_exact_limit<Above>() and has_exact_limit<Between>()
  expect has_exact_limit<AtMost>() and has_exact_limit<Exactly>()
  expect has_exact_limit<Empty>() and has_exact_limit<Boxed>()
}

data Header { id: u16, size: u8, from: Name }
data Message { header: Header, pair: (Bool, Name) } where header.size <= 3

test "a nested record's fields are named by their paths, and keep their own limits" {
  expect flat_fields(layout_of<Message>).map(field => field.label) == [
    "Message.header.id",
    "Message.header.size",
    "Message.header.from",
    "Message.pair.0",
    "Message.pair.1",
  ]
  expect shapes<Message>() == [:number(2), :number(1), :bytes(16), :number(1), :bytes(16)]
}

data Unbounded { note: Text }
data OnlyCharacters { note: Text } where note.char_count() <= 5
data Sometimes { kind: u8, note: Text } where kind == 0 or note.size <= 5
data Unclear { a: Text, b: Text } where a.size < 3 and b.size <= 3
data UnclearReversed { a: Text, b: Text } where 3 > a.size and b.size <= 3
data Huge { a: Text, b: Text } where a.size <= 3_000_000_000, b.size <= 3_000_000_000

test "a type that can't be bounded is refused" {
  expect complaint<Unbounded>().starts_with("Unbounded.note needs a byte limit")
  expect complaint<OnlyCharacters>().starts_with("OnlyCharacters.note needs a byte limit")
  expect complaint<Sometimes>().starts_with("Sometimes.note needs a byte limit")
  expect complaint<Unclear>().contains("Join its conditions with commas")
  expect complaint<UnclearReversed>().contains("Join its conditions with commas")
  expect complaint<Huge>().contains("less than 4 GiB")
}

data ByAnd { n: u8, t: Text } where n > 0 and t.size <= 5
data ByComma { n: u8, t: Text } where n > 0, t.size <= 5

test "a limit beside a strict comparison is only read if a comma joins them" {
  expect complaint<ByAnd>().contains("Join its conditions with commas")
  expect shapes<ByComma>() == [:number(1), :bytes(5)]
}

data Packet { header: Header } where header.size < 3 and header.id != 0

test "a rule on a nested record's field named `size` doesn't stop the build" {
  expect complaint<Packet>() == "none"
}

type SmallHeader = Header where 3 > it.size and it.id != 0
type NamedHeader = Header where it.from != "a"
data BoxedHeader { header: Box<Header> } where header.size < 3 and header.id != 0
data FrozenHeader { header: Frozen<Header> } where header.size <= 3 and header.id > 0
data RefinedHeader { header: NamedHeader } where header.size == 3 and header.id < 9
data InlineHeader { header: Header where it.size < 3 and it.id != 0 }

fn is_laid_out_as_header<R: Wire>() -> Bool {
  flat_fields(describe_record<R>()).map(field => field.shape) == shapes<Header>()
}

test "only a text or a list has a byte limit, whatever is around a record and is said of it" {
  expect is_laid_out_as_header<SmallHeader>() and is_laid_out_as_header<InlineHeader>()
  expect is_laid_out_as_header<BoxedHeader>() and is_laid_out_as_header<FrozenHeader>()
  expect is_laid_out_as_header<RefinedHeader>()
}

const computed = 2.pow(2)

data Narrowed { name: Name } where name.size <= computed

test "a limit that's a computed constant doesn't give way to a looser one" {
  expect complaint<Narrowed>()
    .starts_with("The byte limit in `name.size <= computed` can't be read")
}

data Settings { name: Int }

const settings = Settings { name: 4 }
const sizes = [3, 4]

fn most_for(name: Str) -> Int { name.size + 1 }

// Name allows 16 bytes, so each of these has a looser limit to fall back on.
data ByCall { name: Name } where name.size < most_for("abc")
data ByField { name: Name } where settings.name >= name.size
data ByIndex { name: Name } where @name.size == sizes[1]
data BySize<n> { name: Name } where 1 <= name.size <= n
data AfterLooser { name: Name } where name.size <= 9 and name.size <= computed
data AmongOthers { name: Name } where (name == "a" or name != ")") and (name.size <= computed)
data AfterPattern { name: Name } where name.get(0) is some('x') and name.size <= computed
data OnField { name: Name where it.size <= computed }
data OnList { list: List<u8> } where list.size <= 9, computed > list.size
data OnBox { name: Box<Name> } where name.size <= computed
type OnType = Name where it.size <= computed
data ByLabel { name: Name } where (name).size <= Settings { name: 4 }.name
data ByPattern { name: Name } where sizes.get(1) is some(most) and name.size <= most
data BeforeField { name: Name } where name.size <= computed <= name.size + 9
data Negated { name: Name } where not name.size > 4
data InBlock { name: Name } where { name.size <= 4 }

fn is_exact_or_unreadable<R: Wire>() -> Bool {
  layout = describe_record<R>() catch e { return e.message.contains("can't be read") }
  flat_fields(layout).map(field => field.shape) == [longest_value<R>()]
}

test "a size that's compared with a constant gets exactly that limit, or the build stops" {
  expect is_exact_or_unreadable<ByCall>() and is_exact_or_unreadable<ByField>()
  expect is_exact_or_unreadable<ByIndex>() and is_exact_or_unreadable<BySize<4>>()
  expect is_exact_or_unreadable<AfterLooser>() and is_exact_or_unreadable<AmongOthers>()
  expect is_exact_or_unreadable<AfterPattern>() and is_exact_or_unreadable<OnField>()
  expect is_exact_or_unreadable<OnList>() and is_exact_or_unreadable<OnBox>()
  expect is_exact_or_unreadable<OnType>() and is_exact_or_unreadable<ByLabel>()
  expect is_exact_or_unreadable<ByPattern>() and is_exact_or_unreadable<BeforeField>()
  expect is_exact_or_unreadable<Negated>() and is_exact_or_unreadable<InBlock>()
}

table Column | width: Int {
  name       | 4
  note       | 9
}

fn width_of(column: Column) -> Int { column.width }

const widths = Map.of_pairs([("name", 4)])
const is_small = true

data ByCase { name: Name } where name.size <= width_of(:name)
data ByKey { name: Name } where name.size <= widths["name"]
data ByIf { name: Name } where name.size <= if is_small { 2.pow(2) } else { 2.pow(3) }
data InBrackets { name: Name } where (name.size) <= 2.pow(2)

fn is_unreadable<R: Wire>(condition: Str) -> Bool {
  complaint<R>().starts_with("The byte limit in `{condition}` can't be read")
}

test "a computed limit stops the build, which quotes it" {
  expect is_unreadable<ByCase>("name.size <= width_of(:name)")
  expect is_unreadable<ByKey>(`name.size <= widths["name"]`)
  expect is_unreadable<ByIf>(`name.size <= if is_small { 2.pow(2) } else { 2.pow(3) }`)
  expect is_unreadable<InBrackets>("(name.size) <= 2.pow(2)")
}

data MaybeClaim { name: Name, most: u8 } where @name.size <= most

test "a bare name counts as a constant if the size has an @, even though a field has that name" {
  expect is_unreadable<MaybeClaim>("@name.size <= most")
}

type OtherRules { name: Name, other: Name, most: u8, cache: Int = 9 }
  where name.size <= most,
    name.size <= other.size,
    name.size <= most_for(@other),
    name.size <= cache,
    name.size >= computed,
    computed < name.size,
    name.size % computed == 0,
    Int(name.size) <= computed,
    name.size <= computed or most == 0,
    not 1 <= name.size <= computed,
    if most == 1 and name.size <= computed { false },
    other.to_int() is some(n) and name.size <= n,
    other != "a and name.size <= computed and b"

OtherRules is Wire { skip cache }

data ComputedHeader { header: Header } where header.size <= computed

test "any other rule about a size builds, and leaves the limits as they were" {
  expect shapes<OtherRules>() == [:bytes(16), :bytes(16), :number(1)]
  expect is_laid_out_as_header<ComputedHeader>()
}

type AnyName = Text where it.size <= 16

data Short { name: AnyName } where (name.size) <= 4
data Pair { name: AnyName, other: AnyName } where name.size <= other.size

test "a size in brackets is limited at its prefix" {
  expect refusal_of<Short>(hex("00000009 00000005 6162636465")) == (:record_too_long(9, 8), 9)
}

test "a comparison with another field is only tested on the whole record" {
  expect record_limit<Pair>() == 40
  expect refusal_of<Pair>(hex("0000000b 00000002 6162 00000001 63"))
    == (:broken_rule("Pair: name.size <= other.size"), 0)
}

data AtMostField { name: AnyName, most: u8 } where @name.size <= @most

test "so is one that writes both fields with an @" {
  expect record_limit<AtMostField>() == 21
  expect refusal_of<AtMostField>(hex("00000007 00000002 6162 01"))
    == (:broken_rule("AtMostField: @name.size <= @most"), 0)
}

data InRange { name: AnyName } where name.size is 1..=4
data InBox { name: Box<AnyName> } where name.value.size <= 4

test "a range of sizes, or a bound on a Box's value, is only tested on the whole record" {
  stream = hex("00000009 00000005 6162636465")
  expect record_limit<InRange>() == 20 and record_limit<InBox>() == 20
  expect refusal_of<InRange>(stream) == (:broken_rule("InRange: name.size is 1..=4"), 0)
  expect refusal_of<InBox>(stream) == (:broken_rule("InBox: name.value.size <= 4"), 0)
}

data LooseItems { texts: [Text; 2] } where texts.size <= 2

test "an array's items need limits of their own, which have to add up" {
  expect complaint<LooseItems>().starts_with("LooseItems.texts[] needs a byte limit")
  expect complaint<[[Name; 1 << 14]; 1 << 14]>().contains("less than 4 GiB")
}

type Few<T> = List<T> where it.size <= 3
type Many<T> = List<T> where it.size <= 0xffff_ffff
type Line = Text where it.size <= 5000

data Blank {}
data Uncounted { names: List<Name> }
data Texts { texts: List<Text> } where texts.size <= 3
data Lines { lines: List<Line> } where lines.size <= 1_000_000
data Tree { children: List<Tree> } where children.size <= 2
data ComputedCount { names: Few<Name> } where names.size <= computed

test "a list that can't be bounded is refused" {
  expect complaint<Uncounted>().starts_with("Uncounted.names needs a count limit")
  expect complaint<Texts>().starts_with("Texts.texts[] needs a byte limit")
  expect complaint<Few<List<u8>>>().starts_with("Few[] needs a byte limit")
  expect complaint<ComputedCount>().starts_with("The count limit in `names.size <= computed` can't")
  expect complaint<Few<Blank>>() == "Few is a list whose items take no bytes."
  expect complaint<Few<(Blank, [u8; 0], [Blank; 2])>>().contains("items take no bytes")
  expect complaint<Lines>().contains("less than 4 GiB")
  expect complaint<Many<Many<Many<u64>>>>().contains("less than 4 GiB")
  expect complaint<Tree>().starts_with("Tree contains itself")
  expect complaint<Few<Few<Name>>>() == "none"
}

data Maybe { note: Text? }
data Linked { next: Box<Linked>? }
type Chain = end | link(u8, Chain)
type Loose = quiet | say(text: Text)
type Longest = Text where it.size <= 0xffff_fffb
type TooLong = quiet | say(Longest)

test "a variant or an optional that can't be bounded is refused" {
  expect complaint<Maybe>().starts_with("Maybe.note needs a byte limit")
  expect complaint<Linked>().starts_with("Linked contains itself")
  expect complaint<Chain>().starts_with("Chain contains itself")
  expect complaint<Loose>().starts_with("Loose.say.text needs a byte limit")
  expect complaint<Longest>() == "none" and complaint<TooLong>().contains("less than 4 GiB")
}
