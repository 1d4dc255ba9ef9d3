// The terms and lemmas that the proofs of packed numbers use.
part of packed

// The bit of each lane at which a row of numbers starts.
spec fn row_start(row: Int, width: Int) -> Int { row * width }

// The word that has this bit of the lane.
spec fn word_at(words: [u64], lane: Int, bit: Int) -> u64 {
  words.get(bit / 64 * lanes + lane) else 0
}

// The number that starts at this bit of the lane.
spec fn field(words: [u64], lane: Int, bit: Int, width: Width) -> u64 {
  if bit < 0 { return 0 }
  extract(word_at(words, lane, bit), word_at(words, lane, bit + 64), bit % 64, width)
}

// Whether these are the words that have `bit`, and they're clear from there on.
spec fn is_pending(words: [u64], pending: [u64; lanes], bit: Int) -> Bool {
  bit >= 0 and every k in 0..lanes {
    word_at(words, k, bit) == pending[k] and pending[k] >> (bit % 64) == 0
  }
}

// Whether `after` is `before` with the number written at the end of the lane.
spec fn is_appended(
  before: [u64],
  after: [u64],
  lane: Int,
  bit: Int,
  width: Width,
  number: u64,
) -> Bool {
  bit >= 0
    and 0 <= lane < lanes
    and number >> width == 0
    and word_at(before, lane, bit) >> (bit % 64) == 0
    and word_at(after, lane, bit) == word_at(before, lane, bit) | (number <<% (bit % 64))
    and (bit % 64 + width < 64
      or word_at(after, lane, bit + 64) == (number >> 1) >> (63 - bit % 64))
    and every at in 0..bit / 64 * lanes { after.get(at) == before.get(at) }
}

proof fn appending_stores(
  before: [u64],
  after: [u64],
  lane: Int,
  bit: Int,
  width: Width,
  number: u64,
) {
  require is_appended(before, after, lane, bit, width, number)

  claim field(after, lane, bit, width) == number
  claim word_at(after, lane, bit + width) >> ((bit + width) % 64) == 0

  (low, shift) = (word_at(before, lane, bit), bit % 64)
  if shift + width < 64 {
    within_a_word(low, word_at(after, lane, bit + 64), shift, width, number)
  } else {
    across_words(low, shift, width, number)
  }
}

proof fn appending_keeps(
  before: [u64],
  after: [u64],
  lane: Int,
  bit: Int,
  width: Width,
  number: u64,
  earlier: Int,
) {
  require is_appended(before, after, lane, bit, width, number), 0 <= earlier <= bit - width

  claim field(after, lane, earlier, width) == field(before, lane, earlier, width)

  (low, high) = (word_at(before, lane, earlier), word_at(before, lane, earlier + 64))
  if earlier / 64 == bit / 64 {
    later_in_low_word(
      low,
      high,
      word_at(after, lane, earlier + 64),
      earlier % 64,
      width,
      number,
      bit % 64,
    )
  } else if earlier / 64 + 1 == bit / 64 {
    later_in_high_word(low, high, earlier % 64, width, number, bit % 64)
  }
}

proof fn within_a_word(low: u64, high: u64, shift: Width, width: Width, number: u64) {
  require low >> shift == 0, number >> width == 0, shift + width < 64

  claim extract(low | (number <<% shift), high, shift, width) == number by bits
  claim (low | (number <<% shift)) >> (shift + width) == 0 by bits
}

proof fn across_words(low: u64, shift: Width, width: Width, number: u64) {
  require low >> shift == 0, number >> width == 0, shift + width >= 64

  claim extract(low | (number <<% shift), (number >> 1) >> (63 - shift), shift, width)
    == number by bits
  claim ((number >> 1) >> (63 - shift)) >> (shift + width - 64) == 0 by bits
}

proof fn later_in_low_word(
  low: u64,
  high: u64,
  other: u64,
  shift: Width,
  width: Width,
  number: u64,
  later: Width,
) {
  require shift + width <= later

  claim extract(low | (number <<% later), other, shift, width)
    == extract(low, high, shift, width) by bits
}

proof fn later_in_high_word(
  low: u64,
  high: u64,
  shift: Width,
  width: Width,
  number: u64,
  later: Width,
) {
  require shift + width <= later + 64

  claim extract(low, high | (number <<% later), shift, width) == extract(low, high, shift, width)

  prove (((high | (number <<% later)) <<% 1) <<% (63 - shift))
    == ((high <<% 1) <<% (63 - shift)) | (((number <<% later) <<% 1) <<% (63 - shift)) by bits
  prove (((number <<% later) <<% 1) <<% (63 - shift)) & ((u64(1) << width) - 1) == 0 by bits
}
