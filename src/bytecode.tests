test "each operation on one byte" {
  expect Unary.keep.apply(0b1100_1010) == 0b1100_1010
  expect Unary.mirror.apply(0b1100_1010) == 0b0101_0011
  expect Unary.rotate(3).apply(0b1100_1010) == 0b0101_0110
}

test "each operation on two bytes" {
  (a, b) = (u8(0b1100_1010), u8(0b1010_0110))
  expect Binary.both.apply(a, b) == 0b1000_0010
  expect Binary.either.apply(a, b) == 0b1110_1110
  expect Binary.toggle.apply(a, b) == 0b0110_1100
  expect Binary.add.apply(a, b) == 0b0111_0000
  expect Binary.blend(0b1111_0000).apply(a, b) == 0b1100_0110
  expect Binary.splice(3).apply(a, b) == 0b0101_0101
  expect Binary.splice(0).apply(a, b) == a
}

test "each test, on both sides of its edge" {
  expect Test.has_bit(7).holds(0b1000_0000) and not Test.has_bit(7).holds(0b0111_1111)
  expect Test.below(5).holds(4) and not Test.below(5).holds(5)
}
