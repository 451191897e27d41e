// The lemmas that the reader's proofs use.

part of reader

proof fn moves_on(
  waiting: [u8],
  left: [u8],
  count: Int,
  a: Decoder,
  b: Decoder,
  c: Decoder,
  layout: Layout,
) {
  require has_moved(waiting, left, a, b, layout)
  require 0 <= count <= left.size, c.follows(b, layout, left[..count])
  claim has_moved(waiting, left[count..], a, c, layout)

  done = waiting.size - left.size
  follows_on(a, b, c, layout, waiting[..done], left[..count])
  prove waiting[..done] + left[..count] == waiting[..done + count]
}

pub proof fn moving_keeps_outcome(
  waiting: [u8],
  left: [u8],
  before: Decoder,
  after: Decoder,
  layout: Layout,
  later: [u8],
) {
  require has_moved(waiting, left, before, after, layout)
  claim after.outcome(layout, left + later) == before.outcome(layout, waiting + later)

  done = waiting[..waiting.size - left.size]
  follows_for(before, after, layout, done, left + later)
  prove done + (left + later) == waiting + later
}
