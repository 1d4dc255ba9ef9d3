// Writes the columns of numbers in the report's tables.
import hint
import ./digits

pub type Width = Int where 1 <= it <= 19

// Two spaces follow each column.
pub const gap = 2

pub fn width_of(heading: Str, largest: Int) -> Width { max(heading.size, "{largest}".size) }

// Writes a number that fits the width, at its right, and then the gap. It may overwrite a few more
// bytes, so write a row from left to right.
pub inline fn write(edit out: [u8], at: Size, width: Width, number: Int) {
  if width <= 8 {
    out.store_le64(at, digits.space_padded(number) >> (64 - 8 * width))
  } else {
    write_wide(edit out[at..at + width], number)
  }

  out.store_le16(at + width, 0x2020)
}

fn write_wide(edit cell: [u8], number: Int) {
  hint.no_inline()

  cell.fill(' ')
  var rest = number
  for at in reverse 0..cell.size {
    cell[at] = '0' + u8(rest % 10)
    rest /= 10
    if rest == 0 { return }
  }
}
