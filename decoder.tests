import ./layout { Layout, Shape }
import ./internal_helpers { layout_with }

fn small_layout(shapes: [Shape]) -> Layout {
  layout_with(shapes) else panic("its limits are small")
}

// Its records have from 7 to 10 bytes.
const sample: Layout = small_layout([:number(2), :bytes(3), :number(1)])

// Feeds a new decoder, and returns how many bytes it consumed and where that left it.
fn outcome(bytes: [u8]) -> (Size, Stage) {
  var decoder = Decoder.new()
  consumed = decoder.feed(sample, bytes)
  (consumed, decoder.stage)
}

test "a record is decoded wherever it's cut, and the next one is left alone" {
  bytes: List<u8> = [0, 0, 0, 9, 1, 2, 0, 0, 0, 2, 'h', 'i', 7, 0xff, 0xff]
  cut = each(0..13)
  var decoder = Decoder.new()
  expect decoder.feed(sample, bytes[..cut]) == cut and decoder.stage is not :complete
  expect decoder.feed(sample, bytes[cut..]) == 13 - cut and decoder.stage is :complete
  expect decoder.values == [:number(0x102), :bytes(['h', 'i']), :number(7)]
}

test "a record is complete at its last byte, even if that ends a prefix" {
  var decoder = Decoder.new()
  expect decoder.feed(small_layout([:bytes(3)]), [0, 0, 0, 4, 0, 0, 0, 0]) == 8
  expect decoder.stage is :complete and decoder.values == [:bytes([])]

  decoder = Decoder.new()
  expect decoder.feed(small_layout([]), [0, 0, 0, 0]) == 4 and decoder.stage is :complete
}

test "a length at its limit is accepted" {
  expect outcome([0, 0, 0, 10, 1, 2, 0, 0, 0, 3, 'a', 'b', 'c', 7]) == (14, :complete)
}

test "a length over its limit is refused at its prefix" {
  expect outcome([0, 0, 0, 11, 1, 2]) == (4, :refused(:record_too_long(11, 10)))
  expect outcome([255, 255, 255, 255, 1]) == (4, :refused(:record_too_long(0xffff_ffff, 10)))
  expect outcome([0, 0, 0, 10, 1, 2, 0, 0, 0, 4, 'a', 'b', 'c', 'd'])
    == (10, :refused(:field_too_long("field 1", 4, 3)))
}

test "fields that don't add up are refused without leaving the record" {
  expect outcome([0, 0, 0, 0, 9, 9]) == (4, :refused(:wrong_length))
  expect outcome([0, 0, 0, 5, 1, 2, 0, 0, 0, 9]) == (6, :refused(:wrong_length))
  expect outcome([0, 0, 0, 7, 1, 2, 0, 0, 0, 2, 'a', 9]) == (10, :refused(:wrong_length))
  expect outcome([0, 0, 0, 8, 1, 2, 0, 0, 0, 0, 7, 7]) == (11, :refused(:wrong_length))
}

test "a decoder that has stopped consumes nothing more" {
  var decoder = Decoder.new()
  _ = decoder.feed(sample, [0, 0, 1, 0])
  expect decoder.feed(sample, [0, 0, 0, 7]) == 0
}
