// The terms and lemmas that tie a word of digits' values to a number in decimal.
part of digits

spec fn are_digits(values: u64) -> Bool {
  every at in 0..8 { byte_of(values, at) <= 9 }
}

spec fn number_of(values: u64) -> Int {
  10_000 * number_of_four(values, 0) + number_of_four(values, 4)
}

spec fn number_of_four(values: u64, at: Int) -> Int {
  require 0 <= at <= 4

  1000 * byte_of(values, at)
    + 100 * byte_of(values, at + 1)
    + 10 * byte_of(values, at + 2)
    + byte_of(values, at + 3)
}

// Whether `values` has zeros, and then the values of the text's digits.
spec fn spells(values: u64, text: [u8]) -> Bool {
  1 <= text.size <= 8
    and are_digits(values)
    and (every at in 0..8 - text.size { byte_of(values, at) == 0 })
    and every at, digit in text { digit == '0' + byte_of(values, 8 - text.size + at) }
}

proof fn spelled_value(values: u64, text: [u8]) {
  require spells(values, text)

  claim value_of_digits(text, 10) == number_of(values)
}

proof fn halves_join(high: u32, low: u32) {
  spec both = u64(high) | (u64(low) << 32)
  claim every at in 0..4 {
    byte_of(both, at) == byte_of(high, at) and byte_of(both, at + 4) == byte_of(low, at)
  } by bits
}

spec fn padding_of(values: u64) -> Int { Int(count_top_bits(padding_mask(values))) }

// The padding is the zeros before the number's first digit.
proof fn padding_is_zeros(values: u64) {
  require are_digits(values)

  claim 0 <= padding_of(values) < 8 by bits
  claim every at in 0..7 {
    if at <= padding_of(values) { (byte_of(values, at) == 0) == (at < padding_of(values)) }
  } by bits
}

proof fn decimal_digits(values: u64) {
  require are_digits(values)

  claim spells(values, signed_decimal(number_of(values)))
  claim signed_decimal(number_of(values)).size == 8 - padding_of(values)

  padding_is_zeros(values)
  text = range_list(padding_of(values), 8).map(at => u8('0' + byte_of(values, at)))
  spelled_value(values, text)
  one_decimal(text)
}

proof fn padded_is_aligned(values: u64) {
  require are_digits(values)

  spec word = (values | ascii_zeros) ^ (padding_mask(values) & 0x1010_1010_1010_1010)
  claim word_starts_with(word, aligned(number_of(values), 8))

  decimal_digits(values)
  prove every at in 0..8 {
    byte_of(word, at) == if at < padding_of(values) { ' ' } else { '0' + byte_of(values, at) }
  } by bits
}

proof fn unpadded_is_decimal(values: u64) {
  require are_digits(values)

  spec word = (values | ascii_zeros) >> (padding_of(values) * 8 % 64)
  claim word_starts_with(word, signed_decimal(number_of(values)))
  claim signed_decimal(number_of(values)).size == 8 - padding_of(values)

  decimal_digits(values)
  prove every at in 0..8 {
    byte_of(values | ascii_zeros, at) == '0' + byte_of(values, at)
  } by bits

  bytes_shift_down(values | ascii_zeros, padding_of(values))
}

pub proof fn bytes_shift_down(word: u64, count: Int) {
  require 0 <= count < 8

  claim every at in 0..8 {
    if at + count < 8 {
      byte_of(word >> (8 * count), at) == byte_of(word, at + count)
    }
  } by bits
}

// `values` and `combine` read the digits that a word starts with.
pub proof fn digits_are_read(word: u64, text: [u8]) {
  require text.size > 0, word_starts_with(word, text), every digit in text { '0' <= digit <= '9' }

  claim combine(values(word, u64(text.size))) == value_of_digits(text, 10)
  claim value_of_digits(text, 10) < limit

  values_are_moved(word, text.size)
  spelled_value(values(word, u64(text.size)), text)
}

proof fn values_are_moved(word: u64, count: Int) {
  require 1 <= count <= 8,
    every at in 0..8 {
      if at < count { '0' <= byte_of(word, at) <= '9' }
    }

  claim every at in 0..8 {
    byte_of(values(word, u64(count)), at)
      == if at < 8 - count { 0 } else { byte_of(word, at - (8 - count)) - '0' }
  } by bits
}
