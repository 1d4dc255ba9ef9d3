// The weeks that still have room, as a tree of 64-bit words in one list.
//
// Bits are numbered through the whole list, so bit b is in word b / 64. Word 0 is the root. Above
// the bottom level, bit b stands for word b + 1, and is set when that word isn't 0. The bottom
// level has a bit for each week, which is set while the week is open. So one bit skips 64 full
// weeks, a bit above that skips 4,096, and so on.
import ./calendar { Seats, Week }

pub type WeekTree {
  words: List<u64>,
  first_leaf: Size,  // The bit that stands for week 0.
  week_count: Size,
}

// Opens each week that has a spare seat.
pub fn WeekTree.new(spare: [Seats]) -> WeekTree {
  // Add levels until the bottom one, which ends where the next would begin, can hold every week.
  var first_leaf: Size = 0
  while first_leaf + spare.size > first_child(first_leaf) { first_leaf = first_child(first_leaf) }

  var words = List.filled((first_leaf + spare.size).ceil_div(64), u64(0))
  for week, seats in spare { set_if(edit words, first_leaf + week, seats > 0) }
  for bit in reverse 0..words.size - 1 { set_if(edit words, bit, words[bit + 1] != 0) }
  WeekTree { words, first_leaf, week_count: spare.size }
}

// Returns the earliest open week that's `from` or later.
pub inline fn WeekTree.first_open(self, from: Week) -> Week? {
  if from >= @week_count { return none }

  var bit = @first_leaf + from
  var rest = @words[bit / 64] >> (bit % 64)
  if rest != 0 { return from + rest.trailing_zeros() }

  // Climb until a word has a set bit after the one that stands for the word just left.
  while rest == 0 {
    if bit < 64 { return none }
    bit = parent(bit)
    rest = (@words[bit / 64] >> (bit % 64)) >> 1
  }

  // Go down from that bit, by the first set bit of each word.
  bit += 1 + rest.trailing_zeros()
  while bit < @first_leaf { bit = first_child(bit) + @words[bit + 1].trailing_zeros() }
  bit - @first_leaf
}

pub inline fn WeekTree.close(edit self, week: Week) {
  require week < @week_count

  var bit = @first_leaf + week
  loop {
    @words[bit / 64] &= ~(u64(1) << (bit % 64))
    if @words[bit / 64] != 0 or bit < 64 { return }
    bit = parent(bit)
  }
}

// Returns the bit that stands for this bit's word.
fn parent(bit: Int) -> Int { bit / 64 - 1 }

// Returns the first bit of the word that this bit stands for.
fn first_child(bit: Int) -> Int { 64 * (bit + 1) }

inline fn set_if(edit words: [u64], bit: Size, is_set: Bool) {
  words[bit / 64] |= (if is_set { u64(1) << (bit % 64) } else { 0 })
}
