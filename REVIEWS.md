# Reviews

## 2027-01-07, at dafdb01
Three bugs. None loses a record or gives a wrong one.

**Tried, with no fault**
- 129,000 generated streams of a deeply nested type, whole and damaged. Answers and positions didn't
  depend on the cuts, and each accepted record encoded to the bytes that it came from.
- 251,000 generated drops during a loan: in mid-record, after a refusal or a skip, several in a row,
  and with the loan's own bytes written back to the ring.
- About 60 ways to write a limit, apart from those in bug 3. None gave a limit that was too low.
- Nested optionals, tables, private refined types, empty records, NaN, rules that overflow or divide
  by 0, the paths in refusals, and arrays of up to 32 MiB.
- Adding the package to a new project, and `stet prove`, `stet prove deps` and `stet release` there.

### Bugs
Times are for `stet build`, reading the record 200 times through `Ring.new(4, 4096)`.

**1. An array's first item is copied once for every place, even if it's large and the rest are small.**
```stet
type Slots = [Box<[u8; 262144]>?; 4096]
```
- Input: the prefix `00041000`, then `01` and 262,144 bytes, and then 4,095 bytes of `00`. That's one
  page and 4,095 empty slots.
- Right: the same cost wherever the page stands. With it in the last slot, reading takes 1.3 s and
  peaks at 13 MiB. SPEC.md says that a byte is copied at most once, and the ticket says that an array
  with no text or list is read as before. README.md says that the first item is repeated, but not
  that this can cost more than the array does.
- Seen: **71 s and 1,037 MiB**, for a record of 260 KiB. The sender chooses which slot is used.

**2. An array of variants pays for its first case in every place, even if no item has that case.**
```stet
type Name = Text where it.size <= 8
type Cell = image(Box<[u8; 262144]>) | label(Name)
type Row = [Cell; 4096]
```
- Input: the prefix `00006000`, and then `01 00000001 61` 4,096 times. Every item is `label("a")`.
- Right: time in step with the bytes (NOTES.md). With the two cases declared in the other order, the
  same labels take 0.09 s and peak at 13 MiB.
- Seen: **69 s and 1,029 MiB**, for a record of 24 KiB.

**3. Some computed limits are passed over with no warning, and a looser limit takes their place.**
```stet
type Name = Text where it.size <= 16
table Column | width: Int { name | 4; note | 9 }
fn width_of(column: Column) -> Int { column.width }
data R { name: Name } where name.size <= width_of(:name)
```
- Input: `00000009 00000005 6162636465`, a name of 5 bytes.
- Right: the build stops, as README.md and NOTES.md say of a computed limit, and as it does if the
  field is called `label`. Or else the record is refused at its prefix, by rule 5.
- Seen: it builds, and `record_limit<R>()` is 20 and not 8. The whole record is consumed, and then
  it's refused as `broken_rule`.
- These conditions do the same:
  - `name.size <= widths["name"]`, where `widths` is a constant Map
  - `name.size <= if is_small { 2.pow(2) } else { 2.pow(3) }`, where `is_small` is a constant
  - `(name.size) <= 2.pow(2)`

### For the owner to decide
These are gaps that README.md or NOTES.md names, at least in part. I tried each one.

1. **Should more arrays build?** Each of these stops the build, and a tuple is no help for a long one:
   - `[Digest; 2]`, where a Digest is a `List<u8>` of exactly 32 bytes.
   - An array of `data H { id: u8, code: Code? } where id != 0`, where a Code is exactly 3 bytes.
     Yet `id != 0` and `Code?` each work alone.
   - An array of `data H { port: u16, name: Name } where port >= 1024 and name.size <= 8`, though
     README.md says that `port >= 1024` works.
   - `[Odd; 0]`, with `type Odd = u8 where it % 10 == 9`, which the ticket wants kept (open question 2).
   - `[Name; 20001]`. That's Stet's own limit, but README.md doesn't give it, and the error points
     into wire.stet.
2. **Is it enough that a drop during a loan frees nothing yet?** On a full ring, the next connection's
   `write` returns 0 until the buffer is put back (open question 1).
3. **Is an array of u8 too costly?** A record of `[u8; 33554432]`, which is 32 MiB, peaks at 834 MiB.
   Its bytes are handled as numbers, which the tests of copying leave out.
4. **May a stream make `next` panic through the caller's `where`?** An empty text does, if the rule
   calls a function that reads its first byte.

Three more gaps can hurt, but the owner has already accepted them. After one damaged prefix, `skip`
passed over 100 good records. `name.size is 1..=4` is only tested after the name is consumed. And when
two rings swapped alike buffers, one freed a buffer whose own 4 bytes nobody had consumed.
