// The definitions and lemmas that the decoder's proofs use.

part of decoder

// What `shift_in` works out.
spec fn shifted(number: Int, bytes: [u8]) -> Int {
  last = bytes.last() else return number
  (shifted(number, bytes[..bytes.size - 1]) * 256 + last) % (1 << 64)
}

// Whether this decoder is the earlier one with these bytes added to its current item.
spec fn Decoder.has_added(self, earlier: Decoder, bytes: [u8]) -> Bool {
  opaque
  identical(@stage, earlier.stage)
    and @left == earlier.left
    and identical(@values, earlier.values)
    and @needed == earlier.needed - bytes.size
    and match @stage {
      :body => @body == earlier.body + bytes and @number == earlier.number
      :skipping => @body == earlier.body and @number == earlier.number
      else => @body == earlier.body and @number == shifted(earlier.number, bytes)
    }
}

proof fn adds_more(a: Decoder, b: Decoder, c: Decoder, bytes: [u8], byte: u8) {
  require b.has_added(a, bytes)

  about b.has_added(a, bytes), c.has_added(b, [byte])
  claim c.has_added(b, [byte]) == c.has_added(a, bytes + [byte])
}

proof fn adds_same(a: Decoder, b: Decoder, c: Decoder, bytes: [u8]) {
  require b.has_added(a, bytes), c.has_added(a, bytes)

  about b.has_added(a, bytes), c.has_added(a, bytes)
  claim identical(b, c)
}
