// What a stream means, said for the whole stream at once, with no buffers and no state. None of
// this is compiled: it's what the reader is proved against.

import ./layout { Layout }

// Unlike a List, this can be of any size.
pub spec data Stream { bytes: List<u8> }

pub spec type Item = number(Int) | bytes(List<u8>)

// What becomes of the record at the front of a stream. `rest` is what hasn't been consumed by then.
pub spec type Outcome =
  | unfinished
  | decoded(items: List<Item>, rest: List<u8>)
  | too_long(rest: List<u8>)
  | malformed(rest: List<u8>)

pub spec fn parse(layout: Layout, stream: [u8]) -> Outcome {
  if stream.size < 4 { return :unfinished }
  length = big_endian(stream[..4])
  if length > layout.limit { return :too_long(stream[4..]) }
  parse_fields(layout, [], length, stream[4..])
}

// Parses the fields after those that are `done`, which have to take up exactly `left` bytes.
pub spec fn parse_fields(layout: Layout, done: [Item], left: Int, stream: [u8]) -> Outcome {
  decreases layout.fields.size - done.size

  if done.size >= layout.fields.size {
    return if left == 0 { :decoded(done, stream) } else { :malformed(stream) }
  }

  match layout.fields[done.size].shape {
    :number(width) => {
      if width > left { return :malformed(stream) }
      if width > stream.size { return :unfinished }
      item = Item.number(big_endian(stream[..width]))
      parse_fields(layout, done + [item], left - width, stream[width..])
    }
    :bytes(limit) => {
      if 4 > left { return :malformed(stream) }
      if 4 > stream.size { return :unfinished }
      length = big_endian(stream[..4])
      body = stream[4..]
      if length > limit { return :too_long(body) }
      if length > left - 4 { return :malformed(body) }
      if length > body.size { return :unfinished }
      parse_fields(layout, done + [Item.bytes(body[..length])], left - 4 - length, body[length..])
    }
  }
}
