// Writes the columns of numbers in the report's tables.
import ./digits

pub type Width = Int where 1 <= it <= 19
pub type NarrowWidth = Int where 1 <= it <= 8

// Two spaces follow each column.
pub const gap = 2
const two_spaces: u16 = 0x2020

pub fn width_of(heading: Str, largest: Int) -> Width { max(heading.size, "{largest}".size) }

// Writes a number that fits the width, at its right, and then the gap. It may overwrite a few more
// bytes, so write a row from left to right.
pub inline fn write(edit out: [u8], at: Size, width: Width, number: Int) {
  if width <= 8 { return write_word(edit out, at, width, word(number, width)) }
  write_wide(edit out[at..at + width], number)
  out.store_le16(at + width, two_spaces)
}

// These two are the steps of `write` for a narrow column, so that the first can be done in vectors.
// The word for a number that doesn't fit means nothing.
pub inline fn word(number: Int, width: NarrowWidth) -> u64 {
  digits.space_padded(u32.wrap(number)) >> (64 - 8 * width)
}

pub inline fn write_word(edit out: [u8], at: Size, width: NarrowWidth, text: u64) {
  out.store_le64(at, text)
  out.store_le16(at + width, two_spaces)
}

fn write_wide(edit cell: [u8], number: Int) {
  cell.fill(' ')
  var rest = number
  for at in reverse 0..cell.size {
    cell[at] = '0' + u8(rest % 10)
    rest /= 10
    if rest == 0 { return }
  }
}
