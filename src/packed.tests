test "numbers of each width come back, singly and in groups" {
  (width, size) = (each(0..64), each(1, 8, 61, 64, 130))
  numbers =
    List.filled_by(size, n => Int((~(u64(n) *% 0x9e37_79b9_7f4a_7c15) >> 1) >> (63 - width)))
  packed = Packed.of(numbers)
  expect packed.width == width
  expect List.filled_by(size, index => packed.at(index)) == numbers

  var group = [0; group_size]
  for first in 0..size by group_size {
    packed.unpack(first, edit group)
    for k, number in group { expect number == (numbers.get(first + k) else 0) }
  }
}

test "the largest number comes back, and zeros take no room" {
  expect Packed.of([0, Int.max_value()]).at(1) == Int.max_value()
  zeros = Packed.of(List.filled(1000, 0))
  expect zeros.at(999) == 0 and zeros.words.size == 2 * lanes
}
