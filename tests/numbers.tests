// Tests the bits that numbers have in the stream.
import bufring { encode }
import ./helpers { Small, hex, read_all }

test "numbers are big-endian, and signed ones are in two's complement" {
  expect encode((u32(0x102_0304), i8(-1), i16(-2)))[4..] == [1, 2, 3, 4, 0xff, 0xff, 0xfe]
  expect encode((i32(-3), F32(1.0)))[4..] == [0xff, 0xff, 0xff, 0xfd, 0x3f, 0x80, 0, 0]
  expect encode(Int.min_value())[4..] == [0x80, 0, 0, 0, 0, 0, 0, 0]
  expect encode(u64(0x102))[4..] == [0, 0, 0, 0, 0, 0, 1, 2]
  expect encode(F64(-2.0))[4..] == [0xc0, 0, 0, 0, 0, 0, 0, 0]
}

test "floats keep their bits" (single: F32, double: F64, size: Small) {
  [(a, b)] = read_all<(F32, F64)>(encode((single, double)), size) else panic("one record was sent")
  expect a.bits() == single.bits() and b.bits() == double.bits()
}

test "every NaN is read as the same one" {
  [number] = read_all<F32>(hex(each("00000004 7fa00001", "00000004 ffffffff")), 4)
    else panic("one record was sent")
  expect number.is_nan() and encode(number) == hex("00000004 7fc00000")
}
