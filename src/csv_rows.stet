// Reads any CSV a row at a time, with the CSV library. It passes over blank lines and spaces around
// quotes, and gives each mistake its line. cells.stet is the quick way for ordinary lines.
import csv
import ./problems { Invalid }
import ./source

pub type CsvRows {
  text: Str,
  reader: csv.Reader,
  good_lines: Int,           // How many lines come before any that isn't UTF-8.
  cell_count: Size? = none,  // How many cells a row should have, once that's known.
}

// Passes `read` the text's rows. A line that isn't UTF-8 is the mistake, unless `read` finds an
// earlier one.
pub fn CsvRows.read<T: Owned>(text: [u8], read: fn(edit CsvRows) -> T fails Invalid) -> T {
  strict = without_spaces_around_quotes(text.utf8_lossy())
  var rows = CsvRows.of(strict)
  bad_at = text.find_invalid_utf8() else return read(edit rows)

  good_lines = source.count_lines(text[..bad_at])
  rows.good_lines = good_lines
  _ = read(edit rows) catch mistake {
    if mistake.line <= good_lines { fail mistake }
  }

  fail Invalid { line: good_lines + 1, problem: :not_utf8 }
}

// The text mustn't have spaces around its quotes.
pub fn CsvRows.of(text: Str) -> CsvRows {
  CsvRows { text, reader: csv.reader(text, ','), good_lines: Int.max_value() }
}

pub fn without_spaces_around_quotes(take text: Text) -> Text {
  // Looking first is much quicker than the repair, which few files need.
  if not [" \"", "\" ", "\t\"", "\"\t"].any(pair => text.contains(pair)) { return text }
  csv.repair(text, ',', csv.Leniency { trim_around_quotes: true })
}

// From now on a row with more than twice this many cells is a mistake, so that a long line of
// commas can't fill the memory. The caller has to count the cells of a shorter row, since it may be
// parts of two rows that stray quotes have joined.
pub fn CsvRows.limit_cells(edit self, cell_count: Size) {
  @cell_count = cell_count
  @reader.max_cells = 2 * cell_count
}

// Moves on to the next row that's more than one blank cell, or returns false if there's none.
pub inline fn CsvRows.next(edit self) -> Bool {
  {
    while @reader.next() {
      if @reader.row.size > 1 or not @reader.row[0].trim().is_empty() {
        return @reader.line <= @good_lines
      }
    }
  } catch e {
    if @has_too_many_cells() {
      fail Invalid { line: @line(), problem: :not_csv(:wrong_cell_count) }
    }

    fail Invalid { line: e.line, problem: :not_csv(e.kind) }
  }

  false
}

// Where the current row starts.
pub fn CsvRows.line(self) -> Int { @reader.line }

pub fn CsvRows.cells(self) -> [Text] { @reader.row }

// Whether the row that couldn't be read already had too many cells, which is then its first
// mistake. The library doesn't say how far it got, so this tries that row with no room to spare.
fn CsvRows.has_too_many_cells(self) -> Bool {
  cell_count = @cell_count else return false
  start = source.line_start(@text, @line())

  // Taking the line break before the row too keeps U+FEFF from passing for a byte order mark.
  var reader = csv.reader(@text[max(start - 1, 0)..], ',')
  reader.max_cells = cell_count
  _ = reader.next() catch e { return e.kind is :too_many_cells }
  false
}
