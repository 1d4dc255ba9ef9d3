// A list of numbers that gives each only as many bytes as the largest one needs.

type Width = Int where 0 <= it <= 8

pub type Packed {
  pub readonly size: Size,
  pub readonly largest: Int,  // No number is larger than this, and none is negative.
  width: Width,
  mask: Int where it >= 0,
  bytes: List<u8>,  // This has 8 to spare, so that any number can be read as a whole word.
}

pub inline fn Packed.of(numbers: [Int]) -> Packed {
  Packed.filled_by(numbers.size, numbers.max() else 0, index => numbers[index])
}

pub inline fn Packed.filled_by(size: Size, largest: Int, number: fn(Int) -> Int) -> Packed {
  width = Width(u64(largest).bit_width().ceil_div(8))
  var bytes = List.filled(size * width + 8, u8(0))
  if width > 0 {
    for index in 0..size { bytes.store_le64(index * width, u64.wrap(number(index))) }
  }

  mask = if width == 8 { Int.max_value() } else { (1 << (8 * width)) - 1 }
  Packed { size, largest, width, mask, bytes }
}

pub inline fn Packed.at(self, index: Size) -> Int {
  Int(@bytes.load_le64(index * @width) & u64(@mask))
}

// Fills `numbers` with those from `first` on, or with as many as there are.
pub inline fn Packed.unpack(self, first: Size, edit numbers: [Int]) {
  for k in 0..min(numbers.size, @size - first) { numbers[k] = @at(first + k) }
}
