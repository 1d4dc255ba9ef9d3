// A list of numbers that gives each only as many bits as the largest one needs.
//
// The numbers are dealt in turn to eight lanes, and each lane is a stream of bits. The lanes' words
// are interleaved, so one vector instruction shifts eight numbers in or out.
import ./digits { group_size }

const lanes = 8

type Width = Int where 0 <= it < 64

pub type Packed {
  pub readonly size: Size,
  pub readonly largest: Int,
  width: Width,
  words: List<u64>,  // There's room for whole groups, and for one more word in each lane.
}

pub simd fn Packed.of(numbers: [Int]) -> Packed {
  require (numbers.min() else 0) >= 0

  largest = numbers.max() else 0
  var packed = Packed.with_room(numbers.size, largest)
  var pending = [u64(0); lanes], last_row = [0; lanes]
  whole_size = numbers.size / lanes * lanes
  last_row[..numbers.size - whole_size].copy_from(numbers[whole_size..])
  for first in 0..numbers.size by lanes {
    row = if first < whole_size { numbers[first..first + lanes] } else { last_row[..] }
    (at, shift) = packed.position(first)
    edit words = packed.words[at..at + 2 * lanes]
    for k in 0..lanes { pending[k] |= u64.wrap(row[k]) <<% shift }
    for k in 0..lanes { words[k] = pending[k] }
    if shift + packed.width >= 64 {
      for k in 0..lanes { pending[k] = (u64.wrap(row[k]) >> 1) >> (63 - shift) }
      for k in 0..lanes { words[lanes + k] = pending[k] }
    }
  }

  packed
}

pub fn Packed.zeros(size: Size) -> Packed { Packed.with_room(size, 0) }

fn Packed.with_room(size: Size, largest: Int) -> Packed {
  width = Width(u64(largest).bit_width())
  words_per_lane = size.round_up(group_size) / lanes * width / 64 + 2
  Packed { size, largest, width, words: List.filled(words_per_lane * lanes, u64(0)) }
}

// Returns the first of the eight words that this number's row starts in, and the bit it starts at.
inline fn Packed.position(self, index: Size) -> (Size, Width) {
  bit = index / lanes * @width
  (bit / 64 * lanes, bit % 64)
}

pub fn Packed.at(self, index: Size) -> Int {
  require index < @size

  (at, shift) = @position(index)
  @extract(@words[at + index % lanes], @words[at + lanes + index % lanes], shift)
}

// Gets the numbers from `first`, which is where a group starts. Any past the end are 0.
pub inline fn Packed.unpack(self, first: Size, edit group: [Int; group_size]) {
  for row in 0..group_size by lanes {
    (at, shift) = @position(first + row)
    words = @words[at..at + 2 * lanes]
    for k in 0..lanes { group[row + k] = @extract(words[k], words[lanes + k], shift) }
  }
}

inline fn Packed.extract(self, low: u64, high: u64, shift: Width) -> Int {
  Int(((low >> shift) | ((high <<% 1) <<% (63 - shift))) & ((u64(1) << @width) - 1))
}
