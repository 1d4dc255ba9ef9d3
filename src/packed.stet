// A list of numbers that gives each only as many bits as the largest one needs.
//
// The numbers are dealt in turn to eight lanes, and each lane is a stream of bits. The lanes' words
// are interleaved, so one vector instruction shifts eight numbers in or out.
part proofs/packed

import ./digits { group_size }

const lanes = 8

pub type Natural = Int where it >= 0
type Width = Int where 0 <= it < 64

pub type Packed {
  pub readonly size: Size,
  pub readonly largest: Int,
  pub readonly numbers: ProofOnly<List<Natural>>,
  width: Width,
  words: List<u64>,  // There's room for whole groups, and for one more word in each lane.
}
  claim @numbers.size == @size and @size <= Size.max_items()
  claim every number in @numbers { number <= @largest }
  claim @words.size == word_count(@size, @width)
  claim every index, number in @numbers {
    field(@words, index % lanes, row_start(index / lanes, @width), @width) == number
  }

pub simd fn Packed.of(numbers: [Int]) -> Packed {
  require (numbers.min() else 0) >= 0

  claim result.numbers == numbers
  claim never panics
  claim terminates

  largest = numbers.max() else 0
  width = Width(u64(largest).bit_width())
  var words = List.filled(word_count(numbers.size, width), u64(0))
  var pending = [u64(0); lanes], last_row = [0; lanes]
  whole_rows = numbers.size / lanes
  last_row[..numbers.size % lanes].copy_from(numbers[whole_rows * lanes..])
  for row in 0..numbers.size.ceil_div(lanes) {
    // Each lane is clear from this row on, so a number can be added to it with an `|`.
    invariant is_pending(words, pending, row_start(row, width))
    invariant every index in 0..min(row * lanes, numbers.size) {
      field(words, index % lanes, row_start(index / lanes, width), width) == numbers[index]
    }

    next = if row < whole_rows { numbers[row * lanes..][..lanes] } else { last_row[..] }
    prove every k in 0..lanes { 0 <= next[k] <= largest }
    append_row(edit words, edit pending, next, row * width, width)
  }

  Packed { size: numbers.size, largest, numbers: proof_only(numbers), width, words }
}

// Adds a number to each lane at `bit`. `pending` has the words that the lanes have reached.
inline fn append_row(
  edit words: [u64],
  edit pending: [u64; lanes],
  row: [Int],
  bit: Size,
  width: Width,
) {
  proved require row.size == lanes and bit / 64 * lanes + 2 * lanes <= words.size
  proved require every k in 0..lanes { row[k] >= 0 and u64.wrap(row[k]) >> width == 0 }
  proved require is_pending(words, pending, bit)

  claim is_pending(words, pending, bit + width)
  claim every k in 0..lanes { field(words, k, bit, width) == row[k] }
  claim every k in 0..lanes {
    every earlier in 0..=bit - width {
      field(words, k, earlier, width) == field(old words, k, earlier, width)
    }
  }

  (at, shift) = position(bit)
  edit next = words[at..at + 2 * lanes]
  for k in 0..lanes { pending[k] |= u64.wrap(row[k]) <<% shift }
  for k in 0..lanes { next[k] = pending[k] }
  if shift + width >= 64 {
    for k in 0..lanes { pending[k] = (u64.wrap(row[k]) >> 1) >> (63 - shift) }
    for k in 0..lanes { next[lanes + k] = pending[k] }
  }

  prove every k in 0..lanes {
    is_appended(old words, words, k, bit, width, u64.wrap(row[k]))
  }

  prove every k in 0..lanes {
    field(words, k, bit, width) == row[k]
      and word_at(words, k, bit + width) >> ((bit + width) % 64) == 0
  } by {
    appending_stores(old words, words, k, bit, width, u64.wrap(row[k]))
  }

  prove every k in 0..lanes {
    every earlier in 0..=bit - width {
      field(words, k, earlier, width) == field(old words, k, earlier, width)
    }
  } by {
    appending_keeps(old words, words, k, bit, width, u64.wrap(row[k]), earlier)
  }
}

pub fn Packed.zeros(size: Size) -> Packed {
  require size <= Size.max_items()

  claim result.size == size and every number in result.numbers { number == 0 }

  Packed {
    size,
    largest: 0,
    numbers: proof_only(range_list(0, size).map(_ => 0)),
    width: 0,
    words: List.filled(word_count(size, 0), u64(0)),
  }
}

fn word_count(size: Size, width: Width) -> Int {
  (size.ceil_div(group_size) * (group_size / lanes) * width / 64 + 2) * lanes
}

// Returns the first of the eight words that have this bit of each lane, and its place in them.
inline fn position(bit: Size) -> (Size, Width) { (bit / 64 * lanes, bit % 64) }

pub fn Packed.at(self, index: Size) -> Int {
  require index < @size

  claim result == @numbers[index]
  claim never panics

  (at, shift) = position(index / lanes * @width)
  Int(extract(@words[at + index % lanes], @words[at + lanes + index % lanes], shift, @width))
}

// Gets the numbers from `first`, which is where a group starts. Any past the end are 0.
pub inline fn Packed.unpack(self, first: Size, edit group: [Int; group_size]) {
  require first < @size and first % group_size == 0

  claim every k in 0..min(group_size, @size - first) { group[k] == @numbers[first + k] }
  claim every number in group { number >= 0 }
  claim never panics

  for row in 0..group_size / lanes {
    (at, shift) = position((first / lanes + row) * @width)
    words = @words[at..at + 2 * lanes]
    for k in 0..lanes {
      invariant every done in 0..row * lanes + k {
        group[done] >= 0 and (first + done >= @size or group[done] == @numbers[first + done])
      }

      group[row * lanes + k] = Int(extract(words[k], words[lanes + k], shift, @width))
    }
  }
}

inline fn extract(low: u64, high: u64, shift: Width, width: Width) -> u64 {
  ((low >> shift) | ((high <<% 1) <<% (63 - shift))) & ((u64(1) << width) - 1)
}
