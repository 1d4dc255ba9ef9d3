// Lemmas about the numbers that fit a column.
part of columns

pub proof fn fits_by_size(number: Int, width: Int) {
  require number >= 0, width >= 1

  claim fits(number, width) == (signed_decimal(number).size <= width)

  if width > 1 and number >= 10 { fits_by_size(number / 10, width - 1) }
}

proof fn narrow_word(number: Int, width: NarrowWidth, padded: u64) {
  require fits(number, width)

  claim number < digits.limit
  claim if word_starts_with(padded, aligned(number, 8)) {
    word_starts_with(padded >> (64 - 8 * width), aligned(number, width))
  }

  fits_by_size(number, width)
  digits.bytes_shift_down(padded, 8 - width)
}
