// Finds the cells in ordinary lines of CSV, 64 bytes at a time, without copying them.
//
// Lines are ordinary if they're valid, each is one whole row, they all end alike, and no cell has a
// quote or a CR in its text. Any others are left to the CSV library, which also words what's wrong
// with them.
import masks
import ./digits { group_size }
import ./source { Lines, block_size }

// This many blocks are checked at once, in vectors.
const run_size = 32

pub type Cells {
  pub readonly row_count: Size,
  column_count: Size,
  ending_size: Int where 1 <= it <= 2,  // Lines end in LF, or in CR LF.
  starts: List<u32>,  // Where each cell starts, row by row, and then where the lines end.
}

// Where each kind of byte is in a run of blocks, with a bit for each byte. Item 0 of each is for
// the block before the run.
type Marks {
  quotes: [u64; run_size + 1] = [0; run_size + 1],
  commas: [u64; run_size + 1] = [0; run_size + 1],
  breaks: [u64; run_size + 1] = [0; run_size + 1],
  crs: [u64; run_size + 1] = [0; run_size + 1],
  ends_quoted: [u64; run_size + 1] = [0; run_size + 1],  // All ones if the block ends in quotes.
}

// Each of these isn't 0 once its kind of byte has been seen.
type Oddities { misplaced: u64 = 0, crs: u64 = 0, unpaired_endings: u64 = 0 }

// Returns none unless the lines are ordinary.
pub simd fn Cells.find(lines: Lines, column_count: Size) -> Cells? {
  text = lines.bytes[..]
  if lines.end + block_size > u32.max_value() or not lines.text().ends_with("\n") { return none }

  var starts = List.filled((lines.end - lines.start) / 8 + 2 * run_size * block_size, u32(0))
  starts[0] = u32(lines.start)
  var marks = Marks {}, oddities = Oddities {}, separators = [u64(0); run_size]
  var count: Size = 1, line_count = 0

  // The lines start as if after a line break.
  marks.breaks[run_size] = 1 << 63
  for at in lines.start..lines.end by run_size * block_size {
    line_count += marks.advance(text[at..], lines.end - at)
    marks.separate(edit separators, edit oddities)
    if oddities.misplaced != 0 { return none }
    if count + (run_size + 1) * block_size > starts.size { starts.grow_to(2 * starts.size, 0) }
    count += list_starts(separators, u32(at), edit starts[count..])
  }

  if oddities.crs != 0 and oddities.unpaired_endings != 0 { return none }

  // If every row ends at a line break, and those are all the breaks, no row has too few cells.
  if count - 1 != line_count * column_count { return none }
  for cell in column_count..count by column_count {
    if text[Int(starts[cell]) - 1] != '\n' { return none }
  }

  Cells {
    row_count: line_count,
    column_count,
    ending_size: if oddities.crs == 0 { 1 } else { 2 },
    starts,
  }
}

// Marks the next run, of which only the first `size` bytes count. Returns how many lines end in it.
inline fn Marks.advance(edit self, text: [u8], size: Int) -> Int {
  (@quotes[0], @commas[0], @breaks[0]) = (@quotes[run_size], @commas[run_size], @breaks[run_size])
  (@crs[0], @ends_quoted[0]) = (@crs[run_size], @ends_quoted[run_size])

  var line_count = 0, ends_quoted = @ends_quoted[0]
  for number in 0..run_size {
    var at = number * block_size, wanted = u64.max_value()
    if size - at < block_size {
      (at, wanted) = if size > at { (at, (u64(1) << (size - at)) - 1) } else { (0, 0) }
    }

    block = text[at..at + block_size]
    quotes = masks.bitmask_x64(k => block[k] == '"') & wanted
    breaks = masks.bitmask_x64(k => block[k] == '\n') & wanted
    @commas[number + 1] = masks.bitmask_x64(k => block[k] == ',') & wanted
    @crs[number + 1] = masks.bitmask_x64(k => block[k] == '\r') & wanted
    ends_quoted ^= 0 -% u64(quotes.count_ones() & 1)
    (@quotes[number + 1], @breaks[number + 1], @ends_quoted[number + 1]) =
      (quotes, breaks, ends_quoted)
    line_count += breaks.count_ones()
  }

  line_count
}

// Finds the commas and line breaks that end cells, and checks the quotes and CRs around them.
inline fn Marks.separate(self, edit separators: [u64; run_size], edit oddities: Oddities) {
  for before in 0..run_size {
    (quotes, breaks, crs) = (@quotes[before + 1], @breaks[before + 1], @crs[before + 1])

    // An opening quote counts as quoted, and a closing one doesn't.
    quoted = running_parity(quotes) ^ @ends_quoted[before]
    separators[before] = (@commas[before + 1] & ~quoted) | breaks

    cell_starts = following(separators[before], @commas[before] | @breaks[before])
    after_closing = following(quotes & ~quoted, @quotes[before] & ~@ends_quoted[before])
    oddities.misplaced |= (quoted & (breaks | (quotes & ~cell_starts)))
      | (after_closing & ~(separators[before] | crs))
    oddities.crs |= crs
    oddities.unpaired_endings |= following(crs, @crs[before]) ^ breaks
  }
}

// Marks each byte that follows a marked one, in this block or at the end of the one before.
inline fn following(bits: u64, bits_before: u64) -> u64 { (bits <<% 1) | (bits_before >> 63) }

// Lists the position after each separator in the run that starts at `at`, and returns how many.
inline fn list_starts(separators: [u64; run_size], at: u32, edit starts: [u32]) -> Size {
  var count: Size = 0, after_first = at +% 1
  for bits in separators {
    // Taking eight at a time, whether or not there are that many, saves a branch that's hard to
    // guess.
    var next = count, rest = bits
    count += bits.count_ones()
    loop {
      edit group = starts[next..next + 8]
      for k in 0..8 {
        group[k] = after_first +% u32(rest.trailing_zeros())
        rest = masks.clear_first_set_bit(rest)
      }

      if rest == 0 { break }
      next += 8
    }

    after_first +%= block_size
  }

  count
}

// Sets each bit that has an odd number of set bits at or below it.
inline fn running_parity(bits: u64) -> u64 {
  var parity = bits
  for step in 0..6 { parity ^= parity <<% (1 << step) }
  parity
}

// Returns where the cell starts and ends in the lines' `bytes`, with any quotes.
inline fn Cells.outer_span(self, row: Int, column: Size) -> (Int, Int) {
  bounds = @starts[row * @column_count + column..][..2]
  (bounds[0], Int(bounds[1]) - if column == @column_count - 1 { @ending_size } else { 1 })
}

// Returns where the cell's text starts and ends in `text`, which is the lines' `bytes`.
pub inline fn Cells.span(self, text: [u8], row: Int, column: Size) -> (Int, Int) {
  (start, end) = @outer_span(row, column)
  quote_size = Int(text[start] == '"')
  (start + quote_size, end - quote_size)
}

// Returns the number in each row's cell, or -1 where it doesn't hold one.
pub simd fn Cells.numbers(self, text: [u8], column: Size) -> List<Int> {
  var numbers = List.filled(@row_count.round_up(group_size), 0)
  var words = [u64(0); group_size], sizes = [u64(0); group_size]
  for first in 0..@row_count by group_size {
    for k in 0..min(group_size, @row_count - first) {
      (start, end) = @outer_span(first + k, column)
      (words[k], sizes[k]) = (text.load_le64(start), u64.wrap(end - start))
    }

    edit group = numbers[first..first + group_size]
    var lowest = 0
    for k in 0..group_size {
      group[k] = short_number(words[k], sizes[k])
      lowest = min(lowest, group[k])
    }

    if lowest >= 0 { continue }
    for k in 0..min(group_size, @row_count - first) {
      (start, end) = @span(text, first + k, column)
      group[k] = text[start..end].trim().to_int() else -1
    }
  }

  numbers.truncate(@row_count)
  numbers
}

// Returns the number in a cell that starts with `word`, or -1 unless it's just a few digits.
inline fn short_number(word: u64, size: u64) -> Int {
  is_quoted = word & 0xff == '"'
  (text, count) = if is_quoted { (word >> 8, size -% 2) } else { (word, size) }
  values = digits.values(text, count)
  if (count -% 1 < 8) & (digits.non_digits(values) == 0) { digits.combine(values) } else { -1 }
}
