// Compares a Reader with a plain parser of whole streams, on records that may be damaged. The
// parser is written from the format alone, and calls nothing of the package's.
import bufring { Reader, Refusal, Ring }

data Entry { is_set: Bool, key: Text, code: u16, value: List<u8> }
  where key.size <= 3, value.size <= 4, code != 0

// What became of a record, and how many bytes of the stream had been consumed by then.
type Outcome = read(Entry) | refused(Refusal)
data Event { outcome: Outcome, position: Int }

// The stream ended in the middle of a record.
data CutShort {}
data Stop { refusal: Refusal }

type Parser { stream: [u8], at: Int = 0, end: Int = 0 }

fn Parser.bytes(edit self, count: Int) -> List<u8> {
  if @at + count > @end { fail Stop { refusal: :wrong_length } }
  piece = @stream.slice(@at, @at + count) else fail CutShort {}
  @at += count
  copy piece
}

fn Parser.number(edit self, width: Int) -> Int {
  var number = 0
  for byte in @bytes(width) { number = number * 256 + byte }
  number
}

fn Parser.sized(edit self, field: Str, limit: u32) -> List<u8> {
  length = @number(4)
  if length > limit {
    fail Stop { refusal: :field_too_long(field, u64(length), limit) }
  }

  @bytes(length)
}

fn Parser.entry(edit self) -> Entry {
  @end = @at + 4
  length = @number(4)
  @end = @at + length
  if length > 18 { fail Stop { refusal: :record_too_long(u64(length), 18) } }

  flag = @number(1)
  key_bytes = @sized("Entry.key", 3)
  code = @number(2)
  value = @sized("Entry.value", 4)
  if @at != @end { fail Stop { refusal: :wrong_length } }
  if flag > 1 { fail Stop { refusal: :invalid_field("Entry.is_set") } }
  key = key_bytes.utf8() else fail Stop { refusal: :invalid_field("Entry.key") }
  if code == 0 { fail Stop { refusal: :broken_rule("Entry: code != 0") } }
  Entry { is_set: flag == 1, key, code: u16(code), value }
}

fn parse(stream: [u8]) -> List<Event> {
  var parser = Parser { stream }, events = List<Event>()
  loop {
    outcome = Outcome.read(parser.entry()) catch e {
      match e {
        CutShort(_) => return events
        Stop(stop) => :refused(stop.refusal)
      }
    }

    events.push(Event { outcome, position: parser.at })
    parser.at = parser.end
  }
}

// Sends the stream through a ring in fills of these sizes, and skips each record that's refused.
fn read_through_ring(stream: [u8], count: Small, sizes: [Small]) -> List<Event> {
  var ring = Ring.new(count, 16), reader = Reader<Entry>.new(), events = List<Event>()
  var sent: Size = 0
  while sent < stream.size {
    while sent < stream.size and ring.free_count() > 0 {
      size: Size = sizes.get(ring.fill_count) else 16
      sent += ring.fill(stream[sent..].first_items(size))
    }

    while next_outcome(edit reader, edit ring) is some(outcome) {
      events.push(Event { outcome, position: sent - ring.unread_size() })
      reader.skip()
    }

    expect ring.free_count() == count and ring.return_count == ring.fill_count
  }

  events
}

fn next_outcome(edit reader: Reader<Entry>, edit ring: Ring) -> Outcome? {
  entry = reader.next(edit ring) catch refusal { return :refused(refusal) }
  :read(try entry)
}

type Small = Size where 1 <= it <= 9
type Slip = Int where -2 <= it <= 2
type Short = List<u8> where it.size <= 5
type Flag = u8 where it <= 2

// A record whose fields may be too long or invalid, and whose length may be a little wrong.
data Draft { flag: Flag, key: Short, code: u16, value: Short, slip: Slip? }

fn Draft.bytes(self) -> List<u8> {
  var fields: List<u8> = [@flag]
  fields.put_be32(u32(@key.size))
  fields.extend(@key)
  fields.put_be16(@code)
  fields.put_be32(u32(@value.size))
  fields.extend(@value)

  // The length is true of the record as a whole, so the next record can still be found.
  length = fields.size + (@slip else 0)
  fields.truncate(length)
  fields.grow_to(length, 0)
  concat([u32(length).be_bytes(), fields])
}

test "damaged records meet the same fate as in the plain parser, at the same byte" (
  drafts: List<Draft>,
  count: Small,
  sizes: List<Small>,
) {
  stream = drafts.flat_map(draft => draft.bytes())
  events = read_through_ring(stream, count, sizes)
  expect events == parse(stream) and events.size == drafts.size
}

test "so does noise" (stream: List<u8>, count: Small, sizes: List<Small>) {
  expect read_through_ring(stream, count, sizes) == parse(stream)
}

test "so does a stream with any one byte changed" {
  first = Draft { flag: 1, key: ['k', 'e'], code: 1, value: [1, 2, 3], slip: none }
  good = first.bytes() + Draft { ..first, key: [], value: [] }.bytes()
  expect parse(good).count(event => event.outcome is :read(_)) == 2

  for at in 0..good.size {
    for byte in [u8(0), 1, 2, 3, 4, 5, 10, 11, 15, 17, 18, 19, 0x80, 0xff] {
      var stream = copy good
      stream[at] = byte
      expect read_through_ring(stream, 2, [3, 1, 5, 2, 7]) == parse(stream)
    }
  }
}
