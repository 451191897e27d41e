// The lemmas that the reader's proofs use.

part of reader

proof fn moves_on(
  waiting: [u8],
  left: [u8],
  count: Int,
  a: Decoder,
  b: Decoder,
  c: Decoder,
  layout: Layout,
) {
  require has_moved(waiting, left, a, b, layout)
  require 0 <= count <= left.size, c.follows(b, layout, left[..count])
  claim has_moved(waiting, left[count..], a, c, layout)
}
