// The terms and lemmas that the week tree's proofs use.
part of week_tree

spec fn is_set(words: [u64], bit: Int) -> Bool {
  0 <= bit < 64 * words.size and has_bit(words[bit / 64], bit % 64)
}

spec fn is_nonzero(words: [u64], at: Int) -> Bool { 0 <= at < words.size and words[at] != 0 }

// The first bit of a level, where the root is level 0.
spec fn level_start(level: Int) -> Int {
  claim result >= 0 and result % 64 == 0
  claim if level > 0 { result >= 64 }

  if level <= 0 { 0 } else { 64 * (level_start(level - 1) + 1) }
}

// The bit that's `height` levels above this one.
spec fn ancestor(bit: Int, height: Int) -> Int {
  if height <= 0 { bit } else { ancestor(bit, height - 1) / 64 - 1 }
}

proof fn levels_are_in_order(upper: Int, lower: Int) {
  claim if upper <= lower { level_start(upper) <= level_start(lower) }
}

proof fn stays_in_level(depth: Int, leaf: Int, height: Int) {
  require 0 <= height <= depth, level_start(depth) <= leaf < level_start(depth + 1)

  claim level_start(depth - height) <= ancestor(leaf, height) < level_start(depth - height + 1)

  if height > 0 { stays_in_level(depth, leaf, height - 1) }
}

// Every bit on the way from an open week to the root is set.
proof fn ancestors_are_set(tree: WeekTree, week: Int, height: Int) {
  require 0 <= height <= tree.depth, tree.is_open(week)

  claim is_set(tree.words, ancestor(tree.first_leaf + week, height))

  if height > 0 {
    ancestors_are_set(tree, week, height - 1)
    stays_in_level(tree.depth, tree.first_leaf + week, height)
  }
}

// Shifting a word and counting its trailing zeros finds its first set bit from `bit` on.
proof fn first_bit_from(words: [u64], bit: Int) {
  require 0 <= bit < 64 * words.size

  claim is_next(words, bit, bit / 64, words[bit / 64] >> (bit % 64))

  lowest_bit_from(words[bit / 64], bit % 64)
}

proof fn first_bit_after(words: [u64], bit: Int) {
  require 0 <= bit < 64 * words.size

  claim is_next(words, bit + 1, bit / 64, (words[bit / 64] >> (bit % 64)) >> 1)

  two_shifts(words[bit / 64], bit % 64)
  if bit % 64 < 63 { first_bit_from(words, bit + 1) }
}

// Whether `rest` shows where the first set bit from `from` on is in word `at`, or is 0 if it has
// none.
spec fn is_next(words: [u64], from: Int, at: Int, rest: u64) -> Bool {
  next = if rest == 0 { 64 * (at + 1) } else { from + rest.trailing_zeros() }
  (rest == 0 or (next < 64 * (at + 1) and is_set(words, next)))
    and every bit in from..next { not is_set(words, bit) }
}

proof fn lowest_bit_from(word: u64, from: Int) {
  require 0 <= from < 64

  claim word >> from == 0 or has_bit(word, from + (word >> from).trailing_zeros()) by bits
  claim every k in 0..64 {
    if k >= from and has_bit(word, k) {
      word >> from != 0 and from + (word >> from).trailing_zeros() <= k
    }
  } by bits
}

proof fn two_shifts(word: u64, count: Int) {
  require 0 <= count < 64

  claim (word >> count) >> 1 == if count < 63 { word >> (count + 1) } else { 0 } by bits
}
