// Finds the cells in ordinary lines of CSV, 64 bytes at a time, without copying them.
//
// Lines are ordinary if they're valid, each is one whole row, they all end alike, and no cell has a
// quote or a CR in its text. Any others are left to the CSV library, which also words what's wrong
// with them.
import hint
import masks
import ./digits { group_size }
import ./source { Lines, block_size }

pub type Cells {
  pub readonly row_count: Size,
  column_count: Size,
  ending_size: Int where 1 <= it <= 2,  // Lines end in LF, or in CR LF.
  starts: List<u32>,  // Where each cell starts, row by row, and then where the lines end.
}

// Returns none unless the lines are ordinary.
pub simd fn Cells.find(lines: Lines, column_count: Size) -> Cells? {
  text = lines.bytes[..]
  if lines.end + block_size > u32.max_value() or not lines.text().ends_with("\n") { return none }

  var starts = List.filled((lines.end - lines.start) / 8 + 2 * block_size, u32(0))
  starts[0] = u32(lines.start)
  var count: Size = 1, line_count = 0, cr_count = 0, misplaced: u64 = 0

  // These carry the state of one block's last byte into the next block.
  var was_quoted: u64 = 0, last_separator: u64 = 1, last_closing: u64 = 0, last_cr: u64 = 0
  for at in lines.start..lines.end by block_size {
    block = text[at..at + block_size]
    var quotes = masks.bitmask_x64(k => block[k] == '"')
    var commas = masks.bitmask_x64(k => block[k] == ',')
    var breaks = masks.bitmask_x64(k => block[k] == '\n')
    var crs = masks.bitmask_x64(k => block[k] == '\r')
    if lines.end - at < block_size {
      hint.cold_path()
      wanted = (u64(1) << (lines.end - at)) - 1
      (quotes, commas, breaks, crs) =
        (quotes & wanted, commas & wanted, breaks & wanted, crs & wanted)
    }

    // An opening quote counts as quoted, and a closing one doesn't.
    quoted = running_parity(quotes) ^ was_quoted
    var separators = (commas & ~quoted) | breaks
    closing = quotes & ~quoted
    misplaced |= quoted & (breaks | (quotes & ~((separators <<% 1) | last_separator)))
    misplaced |= ((closing <<% 1) | last_closing) & ~(separators | crs)
    if crs | last_cr != 0 {
      misplaced |= ((crs <<% 1) | last_cr) & ~breaks
      (cr_count, last_cr) = (cr_count + crs.count_ones(), crs >> 63)
    }

    (was_quoted, last_separator, last_closing) =
      (0 -% (quoted >> 63), separators >> 63, closing >> 63)
    line_count += breaks.count_ones()

    if count + block_size > starts.size {
      hint.cold_path()
      starts.grow_to(2 * starts.size, 0)
    }

    // Taking eight at a time, whether or not there are that many, saves a branch that's hard to
    // guess.
    var next = count
    count += separators.count_ones()
    loop {
      edit group = starts[next..next + 8]
      for k in 0..8 {
        group[k] = u32.wrap(at + 1 + separators.trailing_zeros())
        separators = masks.clear_first_set_bit(separators)
      }

      if separators == 0 { break }
      next += 8
    }
  }

  // If every row ends at a line break, and those are all the breaks, no row has too few cells.
  if misplaced != 0
      or (cr_count != 0 and cr_count != line_count)
      or count - 1 != line_count * column_count {
    return none
  }

  for row in 1..=line_count {
    if text[starts[row * column_count] - 1] != '\n' { return none }
  }

  Cells {
    row_count: line_count,
    column_count,
    ending_size: if cr_count == 0 { 1 } else { 2 },
    starts,
  }
}

// Sets each bit that has an odd number of set bits at or below it.
inline fn running_parity(bits: u64) -> u64 {
  var parity = bits
  for step in 0..6 { parity ^= parity <<% (1 << step) }
  parity
}

// Returns where the cell starts and ends in the lines' `bytes`, with any quotes.
inline fn Cells.outer_span(self, row: Int, column: Size) -> (Int, Int) {
  bounds = @starts[row * @column_count + column..][..2]
  (bounds[0], Int(bounds[1]) - if column == @column_count - 1 { @ending_size } else { 1 })
}

// Returns where the cell's text starts and ends in `text`, which is the lines' `bytes`.
pub inline fn Cells.span(self, text: [u8], row: Int, column: Size) -> (Int, Int) {
  (start, end) = @outer_span(row, column)
  quote_size = Int(text[start] == '"')
  (start + quote_size, end - quote_size)
}

// Returns the number in each row's cell, or -1 where it doesn't hold one.
pub simd fn Cells.numbers(self, text: [u8], column: Size) -> List<Int> {
  var numbers = List.filled(@row_count.round_up(group_size), 0)
  var words = [u64(0); group_size], sizes = [u64(0); group_size]
  for first in 0..@row_count by group_size {
    for k in 0..min(group_size, @row_count - first) {
      (start, end) = @outer_span(first + k, column)
      (words[k], sizes[k]) = (text.load_le64(start), u64.wrap(end - start))
    }

    edit group = numbers[first..first + group_size]
    var lowest = 0
    for k in 0..group_size {
      group[k] = short_number(words[k], sizes[k])
      lowest = min(lowest, group[k])
    }

    if lowest >= 0 { continue }
    for k in 0..min(group_size, @row_count - first) {
      (start, end) = @span(text, first + k, column)
      group[k] = text[start..end].trim().to_int() else -1
    }
  }

  numbers.truncate(@row_count)
  numbers
}

// Returns the number in a cell that starts with `word`, or -1 unless it's just a few digits.
inline fn short_number(word: u64, size: u64) -> Int {
  is_quoted = word & 0xff == '"'
  (text, count) = if is_quoted { (word >> 8, size -% 2) } else { (word, size) }
  values = digits.values(text, count)
  if (count -% 1 < 8) & (digits.non_digits(values) == 0) { digits.combine(values) } else { -1 }
}
