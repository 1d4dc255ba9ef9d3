test "numbers of each width come back" {
  bits = each(0..63)
  numbers = [(1 << bits) - 1, 0, 1 << bits, 1]
  packed = Packed.of(numbers)
  expect List.filled_by(4, index => packed.at(index)) == numbers
}

test "the largest number comes back, and zeros take no room" {
  expect Packed.of([0, Int.max_value()]).at(1) == Int.max_value()
  zeros = Packed.of(List.filled(100, 0))
  expect zeros.at(99) == 0 and zeros.bytes.size == 8
}
