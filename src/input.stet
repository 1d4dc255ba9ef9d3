// What the two CSV files share.
import csv
import ./problems { Invalid, Problem }
import ./source

// A file up to the end of its header, and the positions of the two columns that are wanted.
pub data Header {
  text: List<u8>,
  line: Int,  // Where the headings start.
  line_count: Int,
  headings: List<Text>,
  first: Size,
  second: Size,
  week_column: Size,  // This is one of those two.
}

// Returns a whole file's header, and the rows after it.
pub fn split_header(
  text: [u8],
  first_name: Str,
  second_name: Str,
  visit: fn(Header) fails Invalid,
) -> (Header, [u8]) {
  header_size = source.first_row_end(text) else text.size
  (Header.parse(text[..header_size], first_name, second_name, visit), text[header_size..])
}

// `visit` looks for any other columns. A mistake that it finds is reported before a later line of
// the header that isn't UTF-8.
pub fn Header.parse(
  text: [u8],
  first_name: Str,
  second_name: Str,
  visit: fn(Header) fails Invalid,
) -> Header {
  read_csv(text, (edit reader, _) => {
    headings = if next_row(edit reader) { trimmed(reader.row) } else { [] }

    header = Header {
      text,
      line: reader.line,
      line_count: source.count_lines(text),
      first: column(headings, first_name, reader.line),
      second: column(headings, second_name, reader.line),
      week_column: column(headings, "week", reader.line),
      headings,
    }

    visit(header)
    header
  })
}

pub fn trimmed(cells: [Text]) -> List<Text> { cells.map(cell => Text(cell.trim())) }

// Passes `visit` each row's line number, its trimmed cells in the two named columns, and all its
// cells as they are, up to the first mistake. The lines are numbered as if `rows` came straight
// after the header.
pub fn Header.each_row(self, rows: [u8], visit: fn(Int, Str, Str, [Text]) fails Problem) {
  read_csv(concat([@text, rows]), (edit reader, good_lines) => {
    reader.max_cells = @headings.size
    start = copy reader
    _ = next_row(edit reader)  // This is the header.
    {
      while next_row(edit reader) and reader.line <= good_lines {
        cells = reader.row[..]
        if cells.size != @headings.size { fail not_csv(reader.line, :wrong_cell_count) }
        if @is_joined(cells) { fail Invalid { line: reader.line, problem: :joined_rows } }
        visit(reader.line, cells[@first].trim(), cells[@second].trim(), cells) catch problem {
          fail Invalid { line: reader.line, problem }
        }
      }
    } catch Invalid { line, problem: :not_csv(:wrong_cell_count) } {
      fail @uneven_row(start, line)
    }
  })
}

// Returns the mistake in a row with too few cells or too many, as stray quotes in different columns
// leave it. A reader gives up on a row that's too long, so this reads from the start with more
// room.
fn Header.uneven_row(self, take reader: csv.Reader, line: Int) -> Invalid {
  reader.max_cells = 2 * @headings.size  // A joined row has parts of just two rows as its cells.
  while next_row(edit reader) catch _ { false } {
    if reader.line < line { continue }
    if @is_joined(reader.row) { return Invalid { line, problem: :joined_rows } }
    break
  }

  not_csv(line, :wrong_cell_count)
}

// Whether the row would be several whole rows, each with a week, if the outer quotes of one of its
// cells were plain text.
inline fn Header.is_joined(self, cells: [Text]) -> Bool {
  // Two rows need this many more separators than the row has, and the cell must hold them all. That
  // spares most cells the search for a line break.
  least_size = 2 * @headings.size - cells.size
  for at, cell in cells {
    if cell.size < least_size { continue }
    (_, some(last_line)) = cell.cut_last('\n') else continue

    // The quotes can't be under `week`, since a number has none.
    if @is_whole_row([], last_line, cells[at + 1..])
        and @is_whole_row(cells[..at], cell.cut('\n').0, [])
        and @week_column != at
        and @week_column != last_line.count(",")
        and @has_whole_rows_inside(cell) {
      return true
    }
  }

  false
}

// Whether a line with no quoted commas, between these cells, makes a whole row with a week.
fn Header.is_whole_row(self, before: [Text], line: Str, after: [Text]) -> Bool {
  after_start = @headings.size - after.size
  week: Str = if @week_column < before.size {
    before[@week_column]
  } else if @week_column >= after_start {
    after[@week_column - after_start]
  } else {
    line.split(',').get(@week_column - before.size) else return false
  }

  is_week(week) and before.size + line.count(",") + 1 == after_start
}

// Whether the cell is valid CSV once its outer quotes are plain text, and each of its lines but the
// first and the last is then blank, or a whole row with a week.
fn Header.has_whole_rows_inside(self, cell: Str) -> Bool {
  text = without_spaces_around_quotes("'{cell.replace("\"", "\"\"")}'")
  last_line = text.count("\n") + 1
  var reader = csv.reader(text, ',')
  reader.max_cells = @headings.size
  while next_row(edit reader) catch _ { return false } {
    if reader.line == 1 or reader.line == last_line { continue }
    if reader.row.size != @headings.size or not is_week(reader.row[@week_column]) { return false }
  }

  true
}

fn is_week(cell: Str) -> Bool { cell.trim().to_int() is some(number) and number >= 1 }

// Passes `read` a reader, and the number of lines before any that isn't UTF-8. Such a line is the
// mistake, unless `read` finds an earlier one.
fn read_csv<T: Owned>(text: [u8], read: fn(edit csv.Reader, Int) -> T fails Invalid) -> T {
  strict = without_spaces_around_quotes(text.utf8_lossy())
  var reader = csv.reader(strict, ',')
  bad_at = text.find_invalid_utf8() else return read(edit reader, Int.max_value())

  good_lines = source.count_lines(text[..bad_at])
  _ = read(edit reader, good_lines) catch mistake {
    if mistake.line <= good_lines { fail mistake }
  }

  fail Invalid { line: good_lines + 1, problem: :not_utf8 }
}

fn without_spaces_around_quotes(take text: Text) -> Text {
  // Looking first is much quicker than the repair, which few files need.
  if not [" \"", "\" ", "\t\"", "\"\t"].any(pair => text.contains(pair)) { return text }
  csv.repair(text, ',', csv.Leniency { trim_around_quotes: true })
}

// Moves on to the next row that's more than one blank cell, or returns false if there's none.
fn next_row(edit reader: csv.Reader) -> Bool {
  {
    while reader.next() {
      if reader.row.size > 1 or not reader.row[0].trim().is_empty() { return true }
    }
  } catch e {
    if e.kind is :too_many_cells { fail not_csv(reader.line, :wrong_cell_count) }
    fail not_csv(e.line, e.kind)
  }

  false
}

fn not_csv(line: Int, kind: csv.ErrorKind) -> Invalid { Invalid { line, problem: :not_csv(kind) } }

fn column(headings: [Text], name: Str, line: Int) -> Size {
  find_column(headings, name, line) else fail Invalid { line, problem: :missing_column(name) }
}

// Finds a column by its name in any case, and fails if there are two.
pub fn find_column(headings: [Text], name: Str, line: Int) -> Size? {
  names = headings.map(heading => heading.lower_ascii())
  if names.count(heading => heading == name) > 1 { fail not_csv(line, :duplicate_column) }
  names.find_where(heading => heading == name)
}
