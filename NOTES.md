# Notes

## Rules that must always hold
1. Each buffer that's filled goes back exactly once, to the ring that lent it, so none is lost or
   handed out twice. It only goes back after every byte of it has been consumed, or thrown away by a
   drop, and never while it's on loan. But a ring may take another ring's buffer that has the same id,
   bytes and starting offset as its own loan, and README.md has to give that limit.
2. No byte is copied more than once on its way from a buffer to a decoded record, however deep its
   text or list of bytes lies.
3. The records that are read are exactly those that were written, in order, however their bytes fell
   across buffers, apart from those that a drop throws away. So are their cases, optionals and items.
   A drop throws away nothing that's written after it, and no byte from before it is read afterward.
4. A length or a count that's over its limit, or an unknown tag, is refused with no byte past it
   consumed. That includes a record's own length. Skipping then leads to the next record.
5. A limit that compares a field's own size with a constant is either applied at its prefix or stops
   the build.
6. Reading takes time in step with the bytes, in any build, whatever the buffers' size, however the
   bytes are cut and wherever in an array a large item stands. But putting a buffer back by hand in
   JavaScript compares its bytes, for rule 1, and README.md has to give that limit.
7. A new project can add the package as README.md says, and then build and prove README.md's
   examples, with every step passing. No claim is reported as unproved, whether or not the project
   already uses the package.
8. The package imports no module that's left out of its toolchain, such as `arrays`.

## Other rules
**Buffers and drops**
- Buffer ids count from 0.
- Each fill takes a new buffer, even if the last one has room, but an empty fill takes none.
- A buffer whose last byte ends a record goes back in the same call that returns the record.
- What's left of a buffer that was on loan at a drop is thrown away, even if the drop returned 0.

**Reading**
- Only a `List<u8>` is a list of plain bytes. A list of a refined or distinct u8 has items, and so
  has an array of u8.
- A count within its limit is accepted, even if that many items can't fit in the record.
- Every NaN in a stream is read as the same NaN, since Stet has only one.
- A reader sets aside the memory for a text or a list of bytes when it accepts its prefix, before
  the bytes arrive. For any other list, it only takes memory as the items arrive.
- A drop doesn't free the reader's room for numbers, tags and counts.

**Refusals**
- A record that's wrong in several ways gets the refusal that its bytes show first. Invalid values
  and broken rules come last, as they're only tested on a whole record.
- A path starts with the name of the record's type. An array, a tuple, an optional or a number has
  none, so a whole record that's one of those gives a path such as `[1]`, or an empty one. An
  optional's value then starts the path with its own name. If the path is empty, the refusal's
  sentence starts with "a record".

**Building**
- If a field has several limits, the lowest applies. A limit on characters isn't one, and nor is one
  on a Box's `.value`.
- A limit whose constant has to be computed, or that's written in a claim, stops the build, even if
  the field has another. Stet doesn't give the package its value, and it could be the lowest.
- A high limit on a count doesn't slow the build.
- A project with a wide record of its own passes its proofs, in seconds for 70 fields.
