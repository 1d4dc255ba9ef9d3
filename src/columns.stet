// Writes the columns of numbers in the report's tables.
part proofs/columns

import ./digits { aligned, word_starts_with }

pub type Width = Int where 1 <= it <= 19
pub type NarrowWidth = Int where 1 <= it <= 8

// Two spaces follow each column.
pub const gap = 2
const two_spaces: u16 = 0x2020

pub spec fn fits(number: Int, width: Int) -> Bool { 0 <= number < 10.power(width) }

// What a column shows for a number.
pub spec fn cell(number: Int, width: Int) -> [u8] { aligned(number, width) + "  " }

pub fn width_of(heading: Str, largest: Int) -> Width {
  claim result >= heading.size
  claim if largest >= 0 { fits(largest, result) }

  proof if largest >= 0 {
    fits_by_size(largest, max(heading.size, signed_decimal(largest).size))
  }

  max(heading.size, "{largest}".size)
}

// Writes a number that fits the width, at its right, and then the gap. It may overwrite a few more
// bytes, so write a row from left to right.
pub inline fn write(edit out: [u8], at: Size, width: Width, number: Int) {
  claim at + width + gap <= out.size
  claim if fits(number, width) {
    out[..at + width + gap] == (old out)[..at] + cell(number, width)
  }

  proof if number >= 0 { fits_by_size(number, width) }
  if width <= 8 { return write_word(edit out, at, width, word(number, width)) }
  write_wide(edit out[at..at + width], number)
  out.store_le16(at + width, two_spaces)
}

// These two are the steps of `write` for a narrow column, so that the first can be done in vectors.
// The word for a number that doesn't fit means nothing.
pub inline fn word(number: Int, width: NarrowWidth) -> u64 {
  claim if fits(number, width) { word_starts_with(result, aligned(number, width)) }

  proof if fits(number, width) {
    narrow_word(number, width, digits.space_padded(u32.wrap(number)))
  }

  digits.space_padded(u32.wrap(number)) >> (64 - 8 * width)
}

pub inline fn write_word(edit out: [u8], at: Size, width: NarrowWidth, text: u64) {
  claim at + width + gap <= out.size and out[..at] == (old out)[..at]
  claim word_starts_with(text, out[at..at + width]) and out[at + width..at + width + gap] == "  "

  out.store_le64(at, text)
  out.store_le16(at + width, two_spaces)
}

fn write_wide(edit out: [u8], number: Int) {
  require out.size > 0 and number >= 0

  claim if fits(number, out.size) { out == aligned(number, out.size) }

  proof fits_by_size(number, out.size)
  out.fill(' ')
  var rest = number
  for at in reverse 0..out.size {
    invariant rest >= 0 and signed_decimal(rest) + out[at..] == signed_decimal(number)

    out[at] = '0' + u8(rest % 10)
    rest /= 10
    if rest == 0 { return }
  }
}
