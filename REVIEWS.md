# Reviews
Bugs 1 to 5 below have been fixed. The owner settled all seven points as the package behaved then.

## 2027-01-07, at dafdb01
Three bugs. None loses a record or gives a wrong one.

**Tried, with no fault**
- 129,000 generated streams of a deeply nested type, whole and damaged. Answers and positions didn't
  depend on the cuts, and each accepted record encoded to the bytes that it came from.
- 251,000 generated drops during a loan: in mid-record, after a refusal or a skip, several in a row,
  and with the loan's own bytes written back to the ring.
- About 60 ways to write a limit, apart from those in bug 3. None gave a limit that was too low.
- Nested optionals, tables, private refined types, empty records, NaN, rules that overflow or divide
  by 0, the paths in refusals, and arrays of up to 32 MiB.
- Adding the package to a new project, and `stet prove`, `stet prove deps` and `stet release` there.

### Bugs
Times are for `stet build`, reading the record 200 times through `Ring.new(4, 4096)`.

**1. An array's first item is copied once for every place, even if it's large and the rest are small.**
```stet
type Slots = [Box<[u8; 262144]>?; 4096]
```
- Input: the prefix `00041000`, then `01` and 262,144 bytes, and then 4,095 bytes of `00`. That's one
  page and 4,095 empty slots.
- Right: the same cost wherever the page stands. With it in the last slot, reading takes 1.3 s and
  peaks at 13 MiB. SPEC.md says that a byte is copied at most once, and the ticket says that an array
  with no text or list is read as before. README.md says that the first item is repeated, but not
  that this can cost more than the array does.
- Seen: **71 s and 1,037 MiB**, for a record of 260 KiB. The sender chooses which slot is used.

**2. An array of variants pays for its first case in every place, even if no item has that case.**
```stet
type Name = Text where it.size <= 8
type Cell = image(Box<[u8; 262144]>) | label(Name)
type Row = [Cell; 4096]
```
- Input: the prefix `00006000`, and then `01 00000001 61` 4,096 times. Every item is `label("a")`.
- Right: time in step with the bytes (NOTES.md). With the two cases declared in the other order, the
  same labels take 0.09 s and peak at 13 MiB.
- Seen: **69 s and 1,029 MiB**, for a record of 24 KiB.

**3. Some computed limits are passed over with no warning, and a looser limit takes their place.**
```stet
type Name = Text where it.size <= 16
table Column | width: Int { name | 4; note | 9 }
fn width_of(column: Column) -> Int { column.width }
data R { name: Name } where name.size <= width_of(:name)
```
- Input: `00000009 00000005 6162636465`, a name of 5 bytes.
- Right: the build stops, as README.md and NOTES.md say of a computed limit, and as it does if the
  field is called `label`. Or else the record is refused at its prefix, by rule 5.
- Seen: it builds, and `record_limit<R>()` is 20 and not 8. The whole record is consumed, and then
  it's refused as `broken_rule`.
- These conditions do the same:
  - `name.size <= widths["name"]`, where `widths` is a constant Map
  - `name.size <= if is_small { 2.pow(2) } else { 2.pow(3) }`, where `is_small` is a constant
  - `(name.size) <= 2.pow(2)`

### For the owner to decide
These are gaps that README.md or NOTES.md names, at least in part. I tried each one.

1. **Should more arrays build?** Each of these stops the build, and a tuple is no help for a long one:
   - `[Digest; 2]`, where a Digest is a `List<u8>` of exactly 32 bytes.
   - An array of `data H { id: u8, code: Code? } where id != 0`, where a Code is exactly 3 bytes.
     Yet `id != 0` and `Code?` each work alone.
   - An array of `data H { port: u16, name: Name } where port >= 1024 and name.size <= 8`, though
     README.md says that `port >= 1024` works.
   - `[Odd; 0]`, with `type Odd = u8 where it % 10 == 9`, which the ticket wants kept (open question 2).
   - `[Name; 20001]`. That's Stet's own limit, but README.md doesn't give it, and the error points
     into wire.stet.
2. **Is it enough that a drop during a loan frees nothing yet?** On a full ring, the next connection's
   `write` returns 0 until the buffer is put back (open question 1).
3. **Is an array of u8 too costly?** A record of `[u8; 33554432]`, which is 32 MiB, peaks at 834 MiB.
   Its bytes are handled as numbers, which the tests of copying leave out.
4. **May a stream make `next` panic through the caller's `where`?** An empty text does, if the rule
   calls a function that reads its first byte.

Three more gaps can hurt, but the owner has already accepted them. After one damaged prefix, `skip`
passed over 100 good records. `name.size is 1..=4` is only tested after the name is consumed. And when
two rings swapped alike buffers, one freed a buffer whose own 4 bytes nobody had consumed.

## 2027-01-07, a second look, at 64d50ca
Two more bugs, numbered on from those above, which are still open. Neither loses a record or gives
a wrong one.

**Tried, with no fault**
- Other targets: the tests pass under `stet test --js`, and `--dev` and Wasm builds don't have bug 4.
- The largest input: a text of 4 GiB less 5 bytes, read and encoded, and a skip of 4 GiB less 1.
- 4,000 generated runs in which readers of three types and a borrower share one ring, records lie
  inside records, and reading goes on from copies of the reader and the ring made in mid-record.
- What's allocated for texts and lists in a Box, a Frozen, a refined array or variant, and a record
  with a claim or a skipped field. No byte was copied twice.
- Records of 500 limited texts, 256 cases that each hold a list of 256 cases, and arrays of 1 MiB
  through buffers of 7 bytes.
- About 90 small types, for limits, stand-ins and which rule a refusal names.
- README.md's first example, proved in a project that says `must only panic explicitly`.

### Bugs
**4. In a JavaScript build, each record takes time in step with the size of its buffer.**
- Input: 200,000 records of `encode(u8(7))`, which is 1 MB. Send them through `Ring.new(2, size)`
  with the loop of README.md's first example. Build with `stet build FILE --js DIR`, and run node.
- Right: about the same time for any size. NOTES.md says that reading takes time in step with the
  bytes, however they're cut, and README.md that no call slows down in a larger ring. Neither rules
  out JavaScript. A native build takes 3 to 5 ms for each size below.
- Seen: 0.2 s with buffers of 64 bytes, about 3 s with 4 KiB, and **about 35 s with 64 KiB**.
  `stet release --js` is no faster. With buffers of 1 MiB, and as many 5-byte records of a variant,
  I stopped it after **7 minutes**.

**5. A small type doesn't build if several cases hold the same type, a few levels deep.**
```stet
type Node<T> = number(i32) | both(Box<T>, Box<T>) | either(Box<T>, Box<T>)
  | equal(Box<T>, Box<T>) | less(Box<T>, Box<T>) | plus(Box<T>, Box<T>)
type Filter = Node<Node<Node<Node<Node<Node<i32>>>>>>
```
- Input: a project that has added the package, and reads `00000005 00 00000007` as a Filter. A type
  can't contain itself, so this is how a user writes an expression of limited depth.
- Right: `number(7)`, with a record's limit of 319 bytes. README.md says that the forms nest in any
  way, and this type is in neither its list nor NOTES.md's of what stops the build.
- Seen: **the build stops,** with `too-large: This constant takes up more than 64 MB`. With five
  levels it builds, but the program is 18 MB, for a limit of 159 bytes.
- Six levels of a Redis-like value, with three kinds of list and two of map, fail in the same way.
  Seven fail with `Can't compute layout_of<V7> because it takes more than a billion steps`.

### For the owner to decide
5. **Should README.md say that some claims aren't tested when a record is read?** With
   `claim @ok()` on a type, where the method `ok` is `@name.size <= 4`, a plain build returns a record
   whose name has 5 bytes. The user's `stet prove` does report that claim as false.
6. **Is `name.value.size <= 4` a limit on a `Box<Name>`?** It builds, and is only tested once the name
   has been consumed, while `name.size <= 4` on the same field is a limit.
7. **Should README.md warn that a list's items each take the room of their largest case?** With
   `type Op = nop | write([u8; 4096])`, a record of a million `nop`s is 1 MB, and peaks at 3.8 GiB.
   That's the user's own type, but a record's count limit is all that bounds it.
