# bufring
This Stet package simulates a ring of provided buffers, like those that modern kernels lend to network and storage code. Use it to test your record decoding before it meets real I/O.

A producer fills the buffers in order. A reader consumes them a piece at a time, decodes length-prefixed records into your own type, and hands each buffer back once it's spent. A record may straddle any number of buffers, and may be larger than the whole ring.

## Reading your first record
Make a project, and add the package to it. It needs no grants.
```sh
stet new messages tool empty
cd messages
stet add PATH/TO/THIS/FOLDER local/bufring
```
Put this in src/main.stet. Then `stet run src/main.stet` prints `larger than the ring`.
```stet
import local/bufring { Reader, Ring, encode }

data Message { id: u16, text: Text } where text.size <= 24

fn main() {
  stream = encode(Message { id: 1, text: "larger than the ring" })
  var ring = Ring.new(2, 8), reader = Reader<Message>.new(), sent: Size = 0
  while sent < stream.size {
    sent += ring.write(stream[sent..])
    while reader.next(edit ring) is some(message) { Console.print(message.text) }
  }

  if not reader.is_between_records() { Console.print("the stream was cut short") }
}
```
The `where` gives the text a *limit* of 24 bytes, and every text and list needs one. If a record is over a limit, or is bad in another way, `next` fails with a *refusal*, which says what's wrong. You can then skip that record, or *drop* the connection, which throws away all that's waiting. demo/main.stet has a record refused, and skips it.

## What's proved and what's only tested
It's proved that a filled buffer never goes back twice, or before all of its bytes have been consumed or dropped. It's also proved that a record is split into the same fields however its bytes fall across buffers. If its first fault is a length over its limit, it's proved to be refused with nothing past that consumed.

For one sample type, which has numbers, texts, lists, variants and more, it's proved that the records that are read are exactly those that were written, in order. For your own types, the same code is only tested.

It's only tested that no byte is copied twice, that the limits are read correctly from your type, and that no stream makes the package panic. [The proofs and tests in full](#the-proofs-and-tests-in-full) are listed below.

## The calls
| Call | What it does |
|-|-|
| `Ring.new(count, size)` | Makes a ring of `count` buffers, of `size` bytes each. |
| `ring.fill(bytes)` | Fills one buffer, like one completed read, and returns how many bytes it took. Use it to choose where a stream is cut. |
| `ring.write(bytes)` | Fills buffers until the bytes or the free buffers run out, and returns how many bytes it took. |
| `reader.next(edit ring)` | Returns the next record, or none if it needs more bytes. It fails with a `Refusal` if the record is bad, and repeats that until you skip it or drop the connection. |
| `reader.skip()` | Gives up on a refused record. `next` then passes over the rest of it, going by its length prefix. If the prefix itself was damaged, that passes over good records too. |
| `reader.drop_connection(edit ring)` | Throws away every waiting byte and any half-read record, and returns how many bytes were waiting. The next byte that's written starts a record. |
| `reader.is_between_records()` | Is false if a stream that ended here would be cut short. |
| `encode(record)`, `record_limit<R>()` | Give a record's bytes, and the most that its prefix may say. |

To see what the ring is doing, use `free_count()`, `unread_size()`, `fill_count` and `return_count`.

## Refusals
| Refusal | When |
|-|-|
| `:record_too_long`, `:field_too_long` | A length prefix is over its limit. Nothing past that prefix has been consumed. |
| `:too_many_items`, `:unknown_case` | A count is over its limit, or a tag isn't one of a variant's or an optional's. Nothing past that count or tag has been consumed. |
| `:wrong_length` | The fields don't add up to the record's length. The one that would run past its end hasn't been consumed. |
| `:invalid_field`, `:broken_rule` | A text isn't UTF-8, a Bool isn't 0 or 1, or the values break a rule of your type. Every item is tested, once the record is whole. |

A refusal names its field by the whole path, such as `Command.put.key`, `Command.quit.0` or `Batch.tags[1]`. Positions count from 0, and an optional adds nothing.

## Records and their limits
A record is its length and then its fields, in order. A length is a u32 that doesn't count itself, and every number is big-endian.

| A field of type | Is written as |
|-|-|
| u8 to u64, i8 to i32, Int, F32, F64 | Its 1, 2, 4 or 8 bytes |
| Bool | One byte, which is 0 or 1 |
| Text, `List<u8>` | A length and then the bytes |
| Any other list | A count of items, as a u32, and then the items |
| A fixed array | Its items, with no count |
| A record or a tuple | Its fields, with no length |
| A variant | A one-byte tag, which is the case's position from 0, and then that case's values |
| An optional | The tag 0, or the tag 1 and then the value |
| A refined or distinct type | The type beneath it |

Any of these can be the whole record, and they nest in any way. A record with private fields also needs the line `Message is bufring.Wire { may read, build }`.

Each Text and `List<u8>` needs a byte limit, and any other list needs a limit on its count. A limit compares the field's own `.size` with a number, or with a constant that's just arithmetic on numbers. Write it on the field's type, as in `Text where it.size <= 24`, or on the record that directly holds the field, as above. A list's limit doesn't limit its items. So a text or a list that's itself an item, an optional's value or a case's value needs a type with a limit, like Name below.

A record's limit is its longest encoding, so a variant counts as its tag and its longest case. Any other `where` is only tested once the whole record has arrived. **Join your conditions with commas,** since an `and` can [stop the build](#rare-limits).

## Several kinds of message
Make the record a variant. If you add new cases at the end, an old reader can skip the ones that it doesn't know, but it has to catch two refusals. A new case gets `:unknown_case` if it fits the old record's limit, and `:record_too_long` if it's longer. A damaged prefix can get that one too, and skipping then passes over good records. The refusal gives the length, so you can stop at one that no sender would write.
```stet
import local/bufring { Reader, Ring, encode }

type Name = Text where it.size <= 8
type Names = List<Name> where it.size <= 3

type Command = ping | put(key: Name, note: Name?) | remove(Names)

type NewCommand =
  | ping
  | put(key: Name, note: Name?)
  | remove(Names)
  | resize([u16; 2])
  | sign([u8; 64])

fn show(command: Command) {
  match command {
    :ping => Console.print("ping")
    :put(key, note) => Console.print("put {key}: {note else "no note"}")
    :remove(keys) => Console.print("remove {keys.join(" and ")}")
  }
}

fn main() {
  sent: List<NewCommand> = [
    :ping,
    :put("a", none),
    :resize([640, 480]),
    :sign([0; 64]),
    :remove(["a", "b"]),
  ]
  var ring = Ring.new(16, 8), reader = Reader<Command>.new()
  _ = ring.write(sent.flat_map(command => encode(command)))
  loop {
    next = reader.next(edit ring) catch refusal {
      if refusal is not :unknown_case(_, _) | :record_too_long(_, _) { fail refusal }

      Console.print("skipped: {refusal}")
      reader.skip()
      continue
    }

    show(next else return)
  }
}
```
It prints:
```text
ping
put a: no note
skipped: Command has no case with the tag 3
skipped: a record has 65 bytes, and its limit is 41
remove a and b
```

## Borrowing buffers yourself
To test a decoder of your own, borrow the oldest buffer, consume some of it and put it back. The ring frees a spent buffer, and keeps any other, with its `offset`, for the next loan.
```stet
import local/bufring { Ring }

fn main() {
  var ring = Ring.new(2, 4)
  _ = ring.write("abcdef")
  loop {
    var buffer = ring.borrow() else return
    piece = buffer.unread().first_items(3)
    Console.print("buffer {buffer.id} at {buffer.offset}: {piece.utf8_lossy()}")
    buffer.consume(piece.size)
    ring.put_back(buffer)
  }
}
```
A program that loses a buffer, or puts one back twice, doesn't compile. Putting one back in another ring panics, and `ring.has_lent(buffer)` asks first.

## Dropping a connection
One call gets a reader and its ring ready for the next connection, at any moment.
```stet
import local/bufring { Reader, Ring, encode }

type Line = Text where it.size <= 24

fn main() {
  var ring = Ring.new(5, 4), reader = Reader<Line>.new()
  _ = ring.write(encode<Line>("cut short").first_items(10))
  Console.print("dropped {reader.drop_connection(edit ring)} bytes")

  _ = ring.write(encode<Line>("afresh"))
  while reader.next(edit ring) is some(line) { Console.print(line) }
}
```
Every byte that's waiting is thrown away, even whole records, and every buffer is free again. `fill_count` and `return_count` carry on, and buffer ids keep their order. The reader forgets any half-read record, refusal or unfinished skip, and frees their texts and lists of bytes.

If you have a buffer on loan, the bytes still go at once, and you can write to the buffers that were already free. But the old connection's buffers are only freed when you put yours back, and whatever is left in it is thrown away then. Those bytes weren't waiting, so the result doesn't count them.

## The proofs and tests in full
### What's proved
These hold for every call that returns. That no stream causes a panic is only tested.

**The ring**
- A buffer returns to the producer only when all of its bytes have been consumed or thrown away by a drop, and a spent one returns as soon as it's put back. Each fill is either still out or has come back once, and buffers come back in the order that they were filled.
- The ring lends the bytes that were written to it, in order, with none repeated, and none lost except by a drop. Putting a buffer back can't add bytes that the ring didn't lend.
- `unread_size` is the number of bytes that are waiting, apart from those in a buffer on loan.
- A drop returns that number, leaves nothing waiting and keeps the count of fills. With no loan, every buffer is then free and counted as returned, and if nothing was waiting, the ring is unchanged.
- After a drop during a loan, no buffer returns until the lent one is put back. Then all that were filled before the drop return, and none of their bytes is lent again.

**Splitting a record into numbers and bytes.** These hold for any fields, limits and nesting. But the limits and cases here are those that the package read from your type. Reading them is only tested.
- However a stream falls across buffers, and however writes and reads take turns, a record gets the same fields or is refused at the same byte. `parse` in format.stet says which.
- A record within its limits yields exactly the numbers, tags, counts and bytes that were written, and leaves what follows it.
- No record is accepted with a field over its limit or an unknown tag.
- If a record's first fault is an unknown tag, or a length or a count over its limit, it's refused with nothing past that consumed.
- A record ends where its length prefix says, even if it's refused.
- Copying a piece at a time gives the same result as decoding one byte at a time.

**Records of a type.** These are proved for just one type, `Sample` in sample.stet. For your own types, the same code is only tested. Sample has every kind of number, a Bool, a text, a list of bytes, a nested record, tuples, a refined and a distinct type, an array of texts, and a list of variants, one of whose cases holds an optional. An array with no text or list in it is made in another way, which is only tested.
- Any list of records that's encoded and sent through any ring is read back exactly, in order, and none is refused.
- Whatever state a reader and its ring are in, after a drop the reader is between records, and reads exactly the records that are written next, in order. That's so even if a buffer was on loan.
- On any stream, a record that `next` returns holds the numbers and bytes that were split from it. Once they've all been split, `next` only refuses the record if no value of the type could hold them.
- After `skip`, reading goes on at the byte where the refused record ends. If none was refused, `skip` changes nothing.

### What's only tested
- **No byte is copied twice.** Tests count what the reader allocates for texts and lists, however deep they lie, and a script checks the peak memory for records of 256 MiB. A copy that allocated nothing wouldn't show. The tests only follow texts and lists: an array with neither in it does copy its smallest item into every place.
- **No stream makes the package's own code panic.**
- **A limit is no looser than your `where`.** Only one step is proved, which is picking the lowest of the limits that were read from one `where`. The rest is tested against the longest value that the type accepts. It's also only tested that some value is as long as a record's limit.
- **The build stops when it should.** That includes a computed limit, which is found by the text of its condition, and an array with no stand-in.
- **A refusal is the right one, and has the right path and words.** Damaged streams are compared with a separate plain parser. It's proved that a prefix over its limit gets one of the two refusals for that, a count `:too_many_items`, and a tag `:unknown_case`.
- **Signed numbers, floats and Bools have the usual bits, and `none` has the tag 0.** The proofs only say that what `encode` writes is read back.
- **A drop frees the reader's texts,** and changes nothing in a reader that's between records.
- **`is_between_records` is right.** That's only proved after a drop.
- **Reading takes time in step with the bytes,** natively and in node, and no call slows down in a larger ring.
- **An array takes about the memory that its items do,** and deep variants build into a small program.
- **A program can't lose, copy, reuse or alter a buffer.** test/misuse.sh checks that none of those compiles.
- **A new project can use the package.** test/add.sh adds it, and builds, runs and proves the examples above. slow/add.sh, which is run by hand, also has that project prove the package's own claims.

### What's checked at run time
The package panics if you borrow or call `next` while a buffer is on loan, consume more than a buffer has, or put back a buffer that isn't the one on loan.

Your type's `where` runs on whatever the stream holds. If a function that it calls panics, say on an empty text, so does `next`. Have it return false.

## Rare limits
### Types that stop the build
The build stops, and says why, for a missing limit, a record's limit of 4 GiB or more, a variant of more than 256 cases, a type that contains itself, and a list whose items take no bytes.

A variant or an optional is described once, however often it occurs, so deep ones keep your program small. But a nested record or tuple is written out wherever it stands, at over 100 bytes a field, and Stet stops the build at 64 MB. That's several hundred thousand fields. Your own `stet prove` also slows down with depth: an expression of five operators takes it seconds at five levels, and minutes at six.

### Conditions and claims
One rule tells a limit from any other comparison: **an upper bound on a field's own `.size`, if it always has to hold, is a limit unless it names a field.** A limit is either applied at its prefix or stops the build. It stops it if it has to be computed, such as `u8.max_value()`, `widths["name"]` or a generic size, or if it's written backwards, as in `not name.size > 4`. So `name.size <= other.size` is no limit, and builds. A name doesn't count if it's in quotes, or is a case or a label. One that a pattern took from a field does. If you write the size as `@name.size`, as a claim has to, write the other field with `@` too.

These conditions aren't limits, so they're only tested on the whole record: `text.size is 1..=5`, `Int(text.size) <= n`, and one on `text.bytes.size`, on a field of a nested record, behind an `or` or inside an `if`.

A condition that joins a limit to something else by `and`, and has a `<` or a `>` in it, may stop the build, since the limit can't be read exactly. `n > 0 and t.size <= 5` does, so write `n > 0, t.size <= 5`.

A type's claim that calls one of its methods, such as `claim @is_short()`, isn't tested when a record is read. So `next` can return a record that breaks it, and your own `stet prove` reports that claim as false. Write the rule as a `where` instead.

### Arrays
Stet makes an array by copying one value into every place, and the items then move in. If they hold no text or list, that value is the smallest item. Otherwise that would copy bytes twice, so the package makes up a *stand-in*, which you never see. It does so for an array of 0 items too, whatever they'd hold. If the item's rules refuse every small stand-in that's tried, **the build stops. Use a tuple, which has the same bytes.**

A stand-in's texts and lists are empty, or have one `a` or one item. Its numbers are 0 or 1, or the nearest whole number that a plain bound allows. So `[Name; 100]` works, even if a Name can't be empty, and so do items with `id != 0` or `port >= 1024`. A bound has to be a condition of its own, so an array of items with `port >= 1024 and name.size <= 8` stops the build, and a comma mends that. With `type Code = Text where it.size == 3`, write `(Code, Code)` for `[Code; 2]`. Your `where` is run on the stand-ins, so if it panics on one, the build stops too.

A stand-in is *small* if it holds at most about 1 KiB more than the least that a value of its type can, on top of the room that each place takes anyway. So large cases are passed over, wherever they're declared, and an array costs about what its own items do. But `[Scan; 2]` stops the build, with `type Scan = image(Box<[u8; 4096]>) | coded(Code)`, since its only stand-in is an image. A list of large items counts as able to be empty, unless it has a bound such as `it.size >= 1`, or `not it.is_empty()` is a whole condition. An array of 0 items stops the build if even the least item holds more than about 1 KiB.

An array of 20,001 texts stops the build, since Stet allows at most 20,000 items that own memory, such as texts, lists and Boxes. Use a list instead.

An array's items also have to be Copy. That only rules out a record that skips a `unique` field, but generic code that makes its own `[T; n]` has to say `T: Wire + Copy`.

### Memory
Each item of a list or an array takes the room of its largest case. With `type Op = nop | write([u8; 4096])`, a `nop` is one byte in the stream and 4 KiB in memory, even as a `Box<Op>`. Only your limit on the count bounds that.

Until a record is whole, the reader keeps 24 bytes for each of its numbers, tags, counts and texts, and it keeps that room for later records. So for bulk data, use a `List<u8>`, and not an array of u8.

### Borrowed buffers
A ring knows its buffer by its id, its bytes and the offset that it was lent at. So if two rings have loans that are alike in all three, either one takes either buffer.

**In a build with `--js`, each `put_back` and `has_lent` can take time in step with the bytes that the buffer was filled with.** They compare those bytes to tell it from another ring's, and there Stet can't see that both are the same memory. So consume a large buffer in a few loans, or keep your fills small. A `Reader` has no such cost.
