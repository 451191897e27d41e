// Compares a Reader with a plain parser of whole streams, on records that may be damaged. The
// parser is written from the format alone, and calls nothing of the package's.
import bufring { Reader, Refusal, Ring, Wire, encode }
import ./helpers { Small }

data Entry { is_set: Bool, key: Text, code: u16, value: List<u8> }
  where key.size <= 3, value.size <= 4, code != 0

// What became of a record, and how many bytes of the stream had been consumed by then.
type Outcome<R> = read(R) | refused(Refusal)
data Event<R> { outcome: Outcome<R>, position: Int }

// The stream ended in the middle of a record.
data CutShort {}
data Stop { refusal: Refusal }

type Parser { stream: [u8], at: Int = 0, end: Int = 0, first_fault: Refusal? = none }

fn Parser.bytes(edit self, count: Int) -> List<u8> {
  if @at + count > @end { fail Stop { refusal: :wrong_length } }
  piece = @stream.slice(@at, @at + count) else fail CutShort {}
  @at += count
  copy piece
}

fn Parser.number(edit self, width: Int) -> Int {
  var number = 0
  for byte in @bytes(width) { number = number * 256 + byte }
  number
}

fn Parser.sized(edit self, field: Str, limit: u32) -> List<u8> {
  length = @number(4)
  if length > limit {
    fail Stop { refusal: :field_too_long(field, u64(length), limit) }
  }

  @bytes(length)
}

fn Parser.prefix(edit self, limit: u32) {
  @end = @at + 4
  length = @number(4)
  @end = @at + length
  if length > limit { fail Stop { refusal: :record_too_long(u64(length), limit) } }
}

fn Parser.entry(edit self) -> Entry {
  @prefix(18)
  flag = @number(1)
  key_bytes = @sized("Entry.key", 3)
  code = @number(2)
  value = @sized("Entry.value", 4)
  if @at != @end { fail Stop { refusal: :wrong_length } }
  if flag > 1 { fail Stop { refusal: :invalid_field("Entry.is_set") } }
  key = key_bytes.utf8() else fail Stop { refusal: :invalid_field("Entry.key") }
  if code == 0 { fail Stop { refusal: :broken_rule("Entry: code != 0") } }
  Entry { is_set: flag == 1, key, code: u16(code), value }
}

fn parse(stream: [u8]) -> List<Event<Entry>> { parse_by(stream, parser => parser.entry()) }

fn parse_by<R: Owned>(
  stream: [u8],
  record: fn(edit Parser) -> R fails CutShort | Stop,
) -> List<Event<R>> {
  var parser = Parser { stream }, events = List<Event<R>>()
  loop {
    outcome = Outcome<R>.read(record(edit parser)) catch e {
      match e {
        CutShort(_) => return events
        Stop(stop) => :refused(stop.refusal)
      }
    }

    events.push(Event { outcome, position: parser.at })
    parser.at = parser.end
  }
}

// Sends the stream through a ring in fills of these sizes, and skips each record that's refused.
fn read_through_ring<R: Wire>(stream: [u8], count: Small, sizes: [Small]) -> List<Event<R>> {
  var ring = Ring.new(count, 16), reader = Reader<R>.new(), events = List<Event<R>>()
  var sent: Size = 0
  while sent < stream.size {
    while sent < stream.size and ring.free_count() > 0 {
      size: Size = sizes.get(ring.fill_count) else 16
      sent += ring.fill(stream[sent..].first_items(size))
    }

    while next_outcome(edit reader, edit ring) is some(outcome) {
      events.push(Event { outcome, position: sent - ring.unread_size() })
      reader.skip()
    }

    expect ring.free_count() == count and ring.return_count == ring.fill_count
  }

  events
}

fn next_outcome<R: Wire>(edit reader: Reader<R>, edit ring: Ring) -> Outcome<R>? {
  record = reader.next(edit ring) catch refusal { return :refused(refusal) }
  :read(try record)
}

type Slip = Int where -2 <= it <= 2
type Short = List<u8> where it.size <= 5
type Flag = u8 where it <= 2

// A record whose fields may be too long or invalid, and whose length may be a little wrong.
data Draft { flag: Flag, key: Short, code: u16, value: Short, slip: Slip? }

fn Draft.bytes(self) -> List<u8> {
  var fields: List<u8> = [@flag]
  fields.put_be32(u32(@key.size))
  fields.extend(@key)
  fields.put_be16(@code)
  fields.put_be32(u32(@value.size))
  fields.extend(@value)

  // The length is true of the record as a whole, so the next record can still be found.
  length = fields.size + (@slip else 0)
  fields.truncate(length)
  fields.grow_to(length, 0)
  concat([u32(length).be_bytes(), fields])
}

test "damaged records meet the same fate as in the plain parser, at the same byte" (
  drafts: List<Draft>,
  count: Small,
  sizes: List<Small>,
) {
  stream = drafts.flat_map(draft => draft.bytes())
  events = read_through_ring<Entry>(stream, count, sizes)
  expect events == parse(stream) and events.size == drafts.size
}

test "so does noise" (stream: List<u8>, count: Small, sizes: List<Small>) {
  expect read_through_ring<Entry>(stream, count, sizes) == parse(stream)
}

test "so does a stream with any one byte changed" {
  first = Draft { flag: 1, key: ['k', 'e'], code: 1, value: [1, 2, 3], slip: none }
  good = first.bytes() + Draft { ..first, key: [], value: [] }.bytes()
  expect parse(good).count(event => event.outcome is :read(_)) == 2

  for at in 0..good.size {
    for byte in [u8(0), 1, 2, 3, 4, 5, 10, 11, 15, 17, 18, 19, 0x80, 0xff] {
      var stream = copy good
      stream[at] = byte
      expect read_through_ring<Entry>(stream, 2, [3, 1, 5, 2, 7]) == parse(stream)
    }
  }
}

type Word = Text where it.size <= 2
type Level = u8 where it != 3
type Levels = List<Level> where it.size <= 2
type Action = stop | say(Word?) | set(flags: [Bool; 2], levels: Levels)

data Plan { actions: List<Action>, spares: [Action?; 2] } where actions.size <= 3

// Keeps a fault that's only reported if the record turns out to be whole.
fn Parser.note(edit self, take fault: Refusal) {
  if @first_fault is none { @first_fault = fault }
}

fn Parser.tag(edit self, field: Str, case_count: Int) -> Int {
  tag = @number(1)
  if tag >= case_count { fail Stop { refusal: :unknown_case(field, u8(tag)) } }
  tag
}

fn Parser.count(edit self, field: Str, limit: u32) -> Int {
  count = @number(4)
  if count > limit {
    fail Stop { refusal: :too_many_items(field, u64(count), limit) }
  }

  count
}

fn Parser.flag(edit self, field: Str) -> Bool {
  byte = @number(1)
  if byte > 1 { @note(:invalid_field(field)) }
  byte == 1
}

fn Parser.action(edit self, path: Str) -> Action {
  match @tag(path, 3) {
    0 => :stop
    1 => {
      if @tag("{path}.say.0", 2) == 0 { return :say(none) }

      word = @sized("{path}.say.0", 2).into_text()
      if word is none { @note(:invalid_field("{path}.say.0")) }
      :say(Word.of(word else ""))
    }
    else => {
      flags = [@flag("{path}.set.flags[0]"), @flag("{path}.set.flags[1]")]
      var levels = List<Level>()
      for _ in 0..@count("{path}.set.levels", 2) {
        byte = u8(@number(1))
        if byte == 3 { @note(:broken_rule("Level: it != 3")) } else { levels.push(byte) }
      }

      :set(flags, levels)
    }
  }
}

fn Parser.spare(edit self, path: Str) -> Action? {
  if @tag(path, 2) == 0 { none } else { @action(path) }
}

fn Parser.plan(edit self) -> Plan {
  // The longest action has 9 bytes.
  @prefix(4 + 3 * 9 + 2 * 10)
  @first_fault = none
  actions = List.filled_by(@count("Plan.actions", 3), i => @action("Plan.actions[{i}]"))
  spares = [@spare("Plan.spares[0]"), @spare("Plan.spares[1]")]
  if @at != @end { fail Stop { refusal: :wrong_length } }
  if @first_fault is some(refusal) { fail Stop { refusal } }
  Plan { actions, spares }
}

fn parse_plans(stream: [u8]) -> List<Event<Plan>> { parse_by(stream, parser => parser.plan()) }

type Damage = u8 where it <= 4

test "nested records meet the same fate as in the plain parser, damaged or not" (
  plans: List<Plan>,
  changes: List<(u16, Damage)>,
  count: Small,
  sizes: List<Small>,
) {
  var stream = plans.flat_map(plan => encode(plan))
  expect parse_plans(stream).map(event => event.outcome) == plans.map(plan => Outcome.read(plan))
  expect read_through_ring<Plan>(stream, count, sizes) == parse_plans(stream)

  if stream.is_empty() { return }
  for (at, byte) in changes {
    stream[at % stream.size] = byte
    expect read_through_ring<Plan>(stream, count, sizes) == parse_plans(stream)
  }
}

test "so does a stream of them with any one byte changed" {
  longest = Action.set([true, false], [1, 2])
  good = concat([
    encode(Plan { actions: [:say("hi"), :stop, longest], spares: [none, :say(none)] }),
    encode(Plan { actions: [longest, longest, longest], spares: [longest, longest] }),
    encode(Plan { actions: [], spares: [:say(""), none] }),
  ])

  for at in 0..good.size {
    for byte in [u8(0), 1, 2, 3, 4, 9, 26, 50, 52, 0xff] {
      var stream = copy good
      stream[at] = byte
      expect read_through_ring<Plan>(stream, 2, [3, 1, 5, 2, 7]) == parse_plans(stream)
    }
  }
}
