// The weeks that still have room, as a tree of 64-bit words in one list.
//
// Bits are numbered through the whole list, so bit b is in word b / 64. Word 0 is the root. Above
// the bottom level, bit b stands for word b + 1, and is set when that word isn't 0. The bottom
// level has a bit for each week, which is set while the week is open. So one bit skips 64 full
// weeks, a bit above that skips 4,096, and so on.
part proofs/week_tree

import ./calendar { Seats, Week }

pub type WeekTree {
  words: List<u64>,
  first_leaf: Size,  // The bit that stands for week 0.
  pub readonly week_count: Size,
  depth: ProofOnly<Size>,  // The number of levels above the bottom one.
}
  claim @first_leaf == level_start(@depth)
  claim @first_leaf + @week_count <= level_start(@depth + 1)
  claim @words.size == (@first_leaf + @week_count + 63) / 64
  claim every bit in 0..@first_leaf { is_set(@words, bit) == is_nonzero(@words, bit + 1) }
  claim every bit: Int {
    if is_set(@words, bit) { bit < @first_leaf + @week_count }
  }

pub spec fn WeekTree.is_open(self, week: Int) -> Bool {
  week >= 0 and is_set(@words, @first_leaf + week)
}

// Whether the open weeks are just those that have a spare seat.
pub spec fn WeekTree.matches(self, spare: [Seats]) -> Bool {
  @week_count == spare.size and every week, seats in spare { @is_open(week) == (seats > 0) }
}

// Opens each week that has a spare seat.
pub fn WeekTree.new(spare: [Seats]) -> WeekTree {
  claim result.matches(spare)
  claim never panics
  claim terminates

  // Add levels until the bottom one, which ends where the next would begin, can hold every week.
  var first_leaf: Size = 0
  spec var depth = 0
  while first_leaf + spare.size > first_child(first_leaf) {
    decreases 64 * spare.size - first_leaf

    first_leaf = first_child(first_leaf)
    spec depth += 1
  }

  var words = List.filled((first_leaf + spare.size).ceil_div(64), u64(0))
  for week, seats in spare {
    invariant every bit: Int {
      is_set(words, bit) == (first_leaf <= bit < first_leaf + week and spare[bit - first_leaf] > 0)
    }

    set_if(edit words, first_leaf + week, seats > 0)
  }

  spec leaves = words
  for child in reverse 1..words.size {
    invariant every bit: Int {
      is_set(words, bit)
        == if 0 <= bit and child - 1 <= bit < first_leaf {
          is_nonzero(words, bit + 1)
        } else {
          is_set(leaves, bit)
        }
    }

    set_if(edit words, child - 1, words[child] != 0)
  }

  WeekTree { words, first_leaf, week_count: spare.size, depth: proof_only(depth) }
}

// Returns a bit for each week from `from` to the end of its word, which is set if the week is open.
pub inline fn WeekTree.rest_of_word(self, from: Week) -> u64 {
  require from < @week_count

  claim if result != 0 { from + result.trailing_zeros() < @week_count }
  claim every week in from..(if result == 0 {
    from / 64 * 64 + 64
  } else {
    from + result.trailing_zeros()
  }) {
    not @is_open(week)
  }

  claim never panics

  proof first_bit_from(@words, @first_leaf + from)
  @words[@first_leaf / 64 + from / 64] >> (from % 64)
}

// Returns the earliest open week that's `from` or later.
pub inline fn WeekTree.first_open(self, from: Week) -> Week? {
  claim if result is some(week) { from <= week < @week_count and @is_open(week) }
  claim every week in from..(result else @week_count) { not @is_open(week) }
  claim never panics
  claim terminates

  if from >= @week_count { return none }

  var bit = @first_leaf + from
  var rest = @words[bit / 64] >> (bit % 64)
  proof first_bit_from(@words, bit)
  if rest != 0 { return from + rest.trailing_zeros() }

  // The proof compares `bit` with the bits above the starting week and above each later open one.
  spec start = bit
  spec var height = 0

  // Climb until a word has a set bit after the one that stands for the word just left.
  while rest == 0 {
    invariant 0 <= height <= @depth and bit == ancestor(start, height) and 0 <= bit <= start
    invariant if rest != 0 {
      bit % 64 + 1 + rest.trailing_zeros() < 64 and is_set(@words, bit + 1 + rest.trailing_zeros())
    }

    // No open week has been passed over.
    invariant every week in from..@week_count {
      if @is_open(week) {
        ancestor(@first_leaf + week, height)
          >= if rest == 0 { bit / 64 * 64 + 64 } else { bit + 1 + rest.trailing_zeros() }
      }
    }

    decreases bit

    proof stays_in_level(@depth, start, height)
    prove every week in from..@week_count {
      ancestor(@first_leaf + week, height) < level_start(@depth - height + 1)
    }

    if bit < 64 { return none }
    bit = parent(bit)
    spec height += 1
    rest = (@words[bit / 64] >> (bit % 64)) >> 1
    proof first_bit_after(@words, bit)
    prove every week in from..@week_count {
      if @is_open(week) { is_set(@words, ancestor(@first_leaf + week, height)) }
    } by {
      ancestors_are_set(self, week, height)
    }
  }

  // Go down from that bit, by the first set bit of each word.
  proof stays_in_level(@depth, start, height)
  bit += 1 + rest.trailing_zeros()
  while bit < @first_leaf {
    invariant 0 <= height <= @depth
      and level_start(@depth - height) <= bit < level_start(@depth - height + 1)
    invariant is_set(@words, bit) and bit > ancestor(start, height)

    // No open week is under an earlier bit of this level.
    invariant every week in from..@week_count {
      if @is_open(week) { ancestor(@first_leaf + week, height) >= bit }
    }

    decreases height

    bit = first_child(bit) + @words[bit + 1].trailing_zeros()
    spec height -= 1
    prove every week in from..@week_count {
      if @is_open(week) { is_set(@words, ancestor(@first_leaf + week, height)) }
    } by {
      ancestors_are_set(self, week, height)
    }
  }

  proof levels_are_in_order(@depth - height + 1, @depth)
  bit - @first_leaf
}

// Clears the week's bit, and the bit above each word that this empties.
pub inline fn WeekTree.close(edit self, week: Week) {
  require week < @week_count

  claim @week_count == old @week_count
  claim every other: Int {
    @is_open(other) == (other != week and (old self).is_open(other))
  }

  claim never panics
  claim terminates

  var bit = @first_leaf + week
  loop {
    // Only `bit` is out of date.
    invariant bit == @first_leaf + week
      or (0 <= bit < @first_leaf and not is_nonzero(@words, bit + 1))
    invariant every other in 0..@first_leaf {
      other == bit or is_set(@words, other) == is_nonzero(@words, other + 1)
    }

    invariant every other: Int {
      if other >= @first_leaf and other != bit {
        is_set(@words, other) == (other != @first_leaf + week and is_set(old @words, other))
      }
    }

    decreases bit

    clear(edit @words, bit)
    if @words[bit / 64] != 0 or bit < 64 { return }
    bit = parent(bit)
  }
}

// Returns the bit that stands for this bit's word.
fn parent(bit: Int) -> Int { bit / 64 - 1 }

// Returns the first bit of the word that this bit stands for.
fn first_child(bit: Int) -> Int { 64 * (bit + 1) }

inline fn set_if(edit words: [u64], bit: Size, condition: Bool) {
  require bit / 64 < words.size

  claim every other: Int {
    is_set(words, other) == (is_set(old words, other) or (other == bit and condition))
  }

  claim every at, word in words { at == bit / 64 or word == (old words)[at] }

  words[bit / 64] |= (if condition { u64(1) << (bit % 64) } else { 0 })
}

inline fn clear(edit words: [u64], bit: Size) {
  require bit / 64 < words.size

  claim every other: Int {
    is_set(words, other) == (is_set(old words, other) and other != bit)
  }

  claim every at, word in words { at == bit / 64 or word == (old words)[at] }
  claim if (old words)[bit / 64] == 0 { words[bit / 64] == 0 }

  words[bit / 64] &= ~(u64(1) << (bit % 64))
}
