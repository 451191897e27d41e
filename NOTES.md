# Notes

## Open questions about the spec
1. Should a limit whose value can't be read, such as `name.size <= u8.max_value()`, stop the build?
   It does, since a looser limit in its place would break rule 5. That also stops a type whose other
   limit is the lower one. The alternative is to build it, and test that limit after the record.
2. Is every bound on a size a "declared limit"? Only a plain comparison of the field's own `.size` is.
   With `name.size is 1..=5`, or `inner.name.size <= 5` on an outer record, a longer name is consumed
   up to the field's other limit, and is then refused as a broken rule. The alternative is to stop
   the build for those too.
3. Should `skip` trust the prefix of a record that's too long? It does, so one damaged prefix can
   make it pass over up to 4 GiB of good records, with no further refusal. The alternative is a call
   that says how many bytes a skip would drop, or a limit on them.

## Rules that must always hold
1. A buffer goes back to the ring only after every byte of it has been consumed.
2. Each buffer that's filled goes back exactly once, to the ring that lent it. None is lost, and none
   is handed out twice. But a ring may take another ring's buffer that has the same id, bytes and
   starting offset as its own loan, and README.md has to give that limit.
3. No byte is copied more than once on its way from a buffer to a decoded record.
4. The records that I read are exactly those that were written, in order, however their bytes fell
   across buffers.
5. A record whose length prefix exceeds its declared limit is refused, and no byte past that prefix
   is consumed. The same goes for a text's prefix inside a record.
6. A new project can add the package as README.md says, and then build and prove README.md's
   examples, with every step passing. No claim is reported as unproved, whether or not the project
   already uses the package.

## Other rules
- A refusal repeats until the caller skips the record.
- A text or a list with no byte limit stops the build.
- Each fill takes a new buffer, even if the last one has room.
- A project with a wide record of its own passes its proofs, in seconds for 70 fields.
- Buffer ids count from 0, and an empty fill takes no buffer.
- A buffer whose last byte ends a record goes back in the same call that returns the record.
- A reader sets aside a field's memory when it accepts the field's prefix, before the bytes arrive.
- A record that's wrong in several ways gets the refusal that its bytes show first. Invalid values
  and broken rules come last, as they're only tested on a whole record.
- Every NaN in a stream is read as the same NaN, since Stet has only one.
- If a field has several byte limits, the lowest applies. A limit on characters, or one behind an
  `or`, isn't a byte limit.
- A limit whose constant has to be computed, or that's written in a claim, stops the build, even if
  the field has another. Stet doesn't give the package its value, and it could be the lowest.
- A condition that joins a byte limit to something else by `and`, and has a `<` or a `>` in it, may
  stop the build, since the limit can't be read exactly. Joining them by a comma always works.
