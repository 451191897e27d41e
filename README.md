# bufring
A Stet package that simulates a ring of provided buffers, so that you can test record decoding before it meets real I/O. A producer fills the buffers in order. A reader consumes them a piece at a time, decodes length-prefixed records into your own type, and hands each buffer back once it's spent. A record may straddle any number of buffers, and may be larger than the whole ring.

Add it with `stet add PATH/TO/THIS/FOLDER local/bufring`. It needs no grants.

```stet
import local/bufring { Reader, Ring, encode }

data Message { id: u16, text: Text } where text.size <= 24

fn main() {
  stream = encode(Message { id: 1, text: "larger than the ring" })
  var ring = Ring.new(2, 8), reader = Reader<Message>.new(), sent: Size = 0
  while sent < stream.size {
    sent += ring.write(stream[sent..])
    while reader.next(edit ring) is some(message) { Console.print(message.text) }
  }

  if not reader.is_between_records() { Console.print("the stream was cut short") }
}
```
demo/main.stet goes further: it has a record refused, and skips it.

| Call | What it does |
|-|-|
| `Ring.new(count, size)` | Makes a ring of `count` buffers, of `size` bytes each. |
| `ring.fill(bytes)` | Fills one buffer, like one completed read, and returns how many bytes it took. Use it to choose where a stream is cut. |
| `ring.write(bytes)` | Fills buffers until the bytes or the free buffers run out, and returns how many bytes it took. |
| `reader.next(edit ring)` | Returns the next record, or none if it needs more bytes. It fails with a `Refusal` if the record is bad, and repeats that until you skip it. |
| `reader.skip()` | Gives up on a refused record. `next` then passes over the rest of it, going by its length prefix. If the prefix itself was damaged, that passes over good records too. |
| `reader.is_between_records()` | Is false if a stream that ended here would be cut short. |
| `encode(record)`, `record_limit<R>()` | Give a record's bytes, and the most that its prefix may say. |

To see what the ring is doing, use `free_count()`, `unread_size()`, `fill_count` and `return_count`.

## Records and their limits
A record is its length and then its fields, in order. A length is a u32 that doesn't count itself, and every number is big-endian.

| A field of type | Is written as |
|-|-|
| u8 to u64, i8 to i32, Int, F32, F64 | Its 1, 2, 4 or 8 bytes |
| Bool | One byte, which is 0 or 1 |
| Text, `List<u8>` | A length and then the bytes |
| A record or a tuple | Its fields, with no length |
| A refined or distinct type | The type beneath it |

Each Text and `List<u8>` needs a byte limit, or your program won't build. Write it on the field's type, as in `Text where it.size <= 24`, or on the record that has the field, as above. It has to compare the field's own `.size` with a number, or with a constant that's just arithmetic on numbers. One that has to be computed, such as `u8.max_value()` or a generic size, stops the build. A record's limit is its length when every field is at its own limit, and has to be under 4 GiB.

Any other `where` is only tested once the whole record has arrived. That includes `text.size is 1..=5`, `Int(text.size) <= n`, and one on `text.bytes.size`, on a field of a nested record or with an `if`. A record with private fields also needs the line `Message is bufring.Wire { may read, build }`.

| Refusal | When |
|-|-|
| `:record_too_long`, `:field_too_long` | A length prefix is over its limit. Nothing past that prefix has been consumed. |
| `:wrong_length` | The fields don't add up to the record's length. |
| `:invalid_field`, `:broken_rule` | A text isn't UTF-8, a Bool isn't 0 or 1, or the values break a rule of your type. |

## Borrowing buffers yourself
To test a decoder of your own, borrow the oldest buffer, consume some of it and put it back. The ring frees a spent buffer, and keeps any other, with its `offset`, for the next loan.
```stet
import local/bufring { Ring }

fn main() {
  var ring = Ring.new(2, 4)
  _ = ring.write("abcdef")
  loop {
    var buffer = ring.borrow() else return
    piece = buffer.unread().first_items(3)
    Console.print("buffer {buffer.id} at {buffer.offset}: {piece.utf8_lossy()}")
    buffer.consume(piece.size)
    ring.put_back(buffer)
  }
}
```
A program that drops a buffer, or puts one back twice, doesn't compile. Putting one back in another ring panics, and `ring.has_lent(buffer)` asks first.

## What's proved
These hold for every call that returns.

**The ring**
- A buffer returns to the producer exactly when all of its bytes have been consumed. Each fill is either still out or has come back once, and buffers come back in the order that they were filled.
- The ring lends the bytes that were written to it, in order, with none lost or repeated. No buffer that's put back can give it other bytes.
- `unread_size` is the number of bytes that are waiting, apart from those in a buffer on loan.

**Fields, as plain numbers and bytes, under any limits**
- However a stream falls across buffers, and however the two sides take turns, the reader splits a record into the fields that `parse` in format.stet gives, or refuses it if that does, and stops at the same byte. So a length prefix over its limit is refused with nothing past it consumed.
- By that `parse`, a record within its limits yields exactly the numbers and bytes that were written, and leaves what follows it. No record is accepted with a field over its limit. A record ends where its length prefix says, even if it's refused.
- Copying a piece at a time gives the same result as decoding one byte at a time.

**Records of a type.** Generic code is only proved for the types that it's given. These are proved for `Sample` in sample.stet, which has every kind of number, a Bool, a text, a list, a nested record, tuples, and a refined and a distinct type. For your own types, the same code is only tested.
- Any list of records that's encoded and sent through any ring is read back exactly, in order, and none is refused.
- On any stream, a record that `next` returns has the fields that were decoded. It only refuses a whole record if no value of the type has those fields.
- After `skip`, reading goes on at the byte where the refused record ends. If none was refused, `skip` changes nothing.

## What's only tested
- **That no byte is copied twice.** Tests count what the reader allocates, which has to be exactly the size of a record's texts and lists. A script reads a record of 256 MiB, and checks its peak memory. A copy that allocated nothing wouldn't show.
- **That a limit is no looser than your `where`.** It's proved that a field gets the lowest of the limits that were read from one `where`. Reading each one, and combining those of the types around a field, are tested against the longest value that the type accepts. That a computed limit stops the build is only tested too, and goes by the text of the condition.
- **That signed numbers, floats and Bools have the usual bits.** The proofs only say that what `encode` writes is read back.
- **Which refusal is given, and what it says.** Damaged streams are compared with a separate plain parser. That a prefix over its limit gets one of the two refusals for that is proved.
- **That no call slows down in a larger ring.** A script fills and empties a ring of a million buffers, asking about it for every record.
- **That misuse doesn't compile.** test/misuse.sh tries to drop, copy, reuse and alter a buffer.
- **That a new project can use the package.** test/add.sh adds it, and builds, runs and proves the examples above and a record of 70 fields.
- `is_between_records`, and that no stream makes the package's own code panic.

## What's checked at run time
It panics if you borrow or call `next` while a buffer is on loan, consume more than a buffer has, or put back a buffer that isn't the one on loan.

Your type's `where` runs on whatever the stream holds. If a function that it calls panics, say on an empty text, so does `next`. Have it return false.

A ring knows its buffer by its id, its bytes and the offset that it was lent at. So if two rings have loans that are alike in all three, either one takes either buffer.
