# Notes

## Open questions about the spec
- **What happens after a refusal?** The spec only says that nothing past the prefix is consumed.
  Here the reader stays where it is, and repeats the refusal, until its caller asks it to skip the
  record. It doesn't skip by itself, since a length that was refused may not be worth trusting.
- **What bounds a text field that has no byte limit?** Here nothing does, so such a record type is
  refused when the program is built. Otherwise a few bytes of input could reserve 4 GiB.
- **May the producer add to a buffer that's partly full?** Here it may not. Each fill takes a new
  buffer, as a short read does, and it's the reader that uses a buffer a piece at a time.

## Rules that must always hold
1. A buffer goes back to the ring only after every byte of it has been consumed.
2. Each buffer that's filled goes back exactly once. None is lost, and none is handed out twice.
3. No byte is copied more than once on its way from a buffer to a decoded record.
4. The records that I read are exactly those that were written, in order, however their bytes fell
   across buffers.
5. A record whose length prefix exceeds its declared limit is refused, and no byte past that prefix
   is consumed. The same goes for a text's prefix inside a record.
