# Notes

## Open questions about the spec
- **What happens after a refusal?** The spec only says that nothing past the prefix is consumed.
  Here the reader stays where it is, and repeats the refusal, until its caller asks it to skip the
  record. It doesn't skip by itself, since a length that was refused may not be worth trusting.
- **What bounds a text field that has no byte limit?** Here nothing does, so such a record type is
  refused when the program is built. Otherwise a few bytes of input could reserve 4 GiB.
- **May the producer add to a buffer that's partly full?** Here it may not. Each fill takes a new
  buffer, as a short read does, and it's the reader that uses a buffer a piece at a time.
- **Must a ring refuse another ring's buffer that's just like its own?** Here it can't tell them
  apart if they have the same id, bytes and starting offset, and it takes either. It still gets one
  buffer back for each loan, and lends only its own bytes. Telling them apart would take a random id
  for each ring, which every user would have to grant, or a name that the caller gives it.

## Rules that must always hold
1. A buffer goes back to the ring only after every byte of it has been consumed.
2. Each buffer that's filled goes back exactly once, to the ring that lent it. None is lost, and none
   is handed out twice.
3. No byte is copied more than once on its way from a buffer to a decoded record.
4. The records that I read are exactly those that were written, in order, however their bytes fell
   across buffers.
5. A record whose length prefix exceeds its declared limit is refused, and no byte past that prefix
   is consumed. The same goes for a text's prefix inside a record.

## Other rules
- Buffer ids count from 0, and an empty fill takes no buffer.
- A buffer whose last byte ends a record goes back in the same call that returns the record.
- A reader sets aside a field's memory when it accepts the field's prefix, before the bytes arrive.
- A record that's wrong in several ways gets the refusal that its bytes show first. Invalid values
  and broken rules come last, as they're only tested on a whole record.
- Every NaN in a stream is read as the same NaN, since Stet has only one.
- If a field has several byte limits, the lowest applies. A limit on characters, or one behind an
  `or`, isn't a byte limit.
- A condition that joins a byte limit to something else by `and`, and has a `<` or a `>` in it, may
  stop the build, since the limit can't be read exactly. Joining them by a comma always works.
