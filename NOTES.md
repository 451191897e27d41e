# Notes

## Open questions about the spec
1. Should an array stop the build if its items are large even when their bytes are few? With
   `type Op = nop | write([u8; 4096])`, each `nop` of an `[Op; n]` or a `[Box<Op>; n]` takes 4 KiB for
   one byte. That's the room of the user's own type, which is settled for lists, so these still build.

## Rules that must always hold
1. A buffer goes back to the ring only after every byte of it has been consumed, or thrown away by
   a drop, and never while it's on loan.
2. Each buffer that's filled goes back exactly once, to the ring that lent it. None is lost, and none
   is handed out twice. But a ring may take another ring's buffer that has the same id, bytes and
   starting offset as its own loan, and README.md has to give that limit.
3. No byte is copied more than once on its way from a buffer to a decoded record, however deep its
   text or list of bytes lies.
4. The records that I read are exactly those that were written, in order, however their bytes fell
   across buffers, apart from those that a drop throws away. So are their cases, optionals and items.
5. A record whose length prefix exceeds its declared limit is refused, and no byte past that prefix
   is consumed. The same goes for a text's prefix inside a record.
6. A new project can add the package as README.md says, and then build and prove README.md's
   examples, with every step passing. No claim is reported as unproved, whether or not the project
   already uses the package.
7. An unknown tag or a count over its limit is refused with no byte past it consumed, and skipping
   then leads to the next record.
8. After a drop, I read exactly the records that are written after it, in order, and no byte from
   before it.
9. The package imports no module that's left out of its toolchain, such as `arrays`.
10. A limit that compares a field's own size with a constant is either applied at its prefix or stops
    the build.
11. Reading takes time in step with the bytes, in any build, whatever the buffers' size, however the
    bytes are cut and wherever in an array a large item stands. But putting a buffer back by hand in
    JavaScript compares its bytes, for rule 2, and README.md has to give that limit.

## Other rules
- A refusal repeats until the caller skips the record or drops the connection.
- A drop frees the reader's texts and lists of bytes, but not its room for numbers, tags and counts.
- What's left of a buffer that was on loan at a drop is thrown away, even if the drop returned 0.
- An array of no items stops the build if no stand-in of about 1 KiB or less is found, and any array
  does if its items skip a `unique` field. That's so even if they hold no text or list.
- Skipping trusts the record's prefix, even one that's too long. The refusal gives the length, so
  the caller can choose to stop.
- These stop the build: a text or a list with no limit, a record's limit of 4 GiB or more, a variant
  of more than 256 cases, a type that contains itself, a list whose items take no bytes, and an
  array that needs a stand-in and has no small one (README.md).
- A high limit on a count doesn't slow the build.
- Each fill takes a new buffer, even if the last one has room.
- A project with a wide record of its own passes its proofs, in seconds for 70 fields.
- Buffer ids count from 0, and an empty fill takes no buffer.
- A buffer whose last byte ends a record goes back in the same call that returns the record.
- A reader sets aside the memory for a text or a list of bytes when it accepts its prefix, before
  the bytes arrive. For any other list, it only takes memory as the items arrive.
- A count within its limit is accepted, even if that many items can't fit in the record.
- Only a `List<u8>` is a list of plain bytes. A list of a refined or distinct u8 has items, and so
  has an array of u8.
- A path starts with the name of the record's type. An array, a tuple, an optional or a number has
  none, so a whole record that's one of those gives a path such as `[1]`, or an empty one. An
  optional's value then starts the path with its own name. If the path is empty, the refusal's
  sentence starts with "a record".
- A record that's wrong in several ways gets the refusal that its bytes show first. Invalid values
  and broken rules come last, as they're only tested on a whole record.
- Every NaN in a stream is read as the same NaN, since Stet has only one.
- If a field has several limits, the lowest applies. A limit on characters isn't one, and nor is one
  on a Box's `.value`.
- A limit whose constant has to be computed, or that's written in a claim, stops the build, even if
  the field has another. Stet doesn't give the package its value, and it could be the lowest.
- A condition that joins a limit to something else by `and`, and has a `<` or a `>` in it, may
  stop the build, since the limit can't be read exactly. Joining them by a comma always works.
