// What the two CSV files share.
import csv
import ./csv_rows { CsvRows }
import ./problems { Invalid, Problem }
import ./source
import ./stray_quotes { RowShape }

// A file up to the end of its header, and the positions of the two columns that are wanted.
pub data Header {
  text: List<u8>,
  line: Int,  // Where the headings start.
  line_count: Int,
  headings: List<Text>,
  first: Size,
  second: Size,
  week_column: Size,  // This is one of those two.
}

// Returns a whole file's header, and the rows after it.
pub fn split_header(
  text: [u8],
  first_name: Str,
  second_name: Str,
  visit: fn(Header) fails Invalid,
) -> (Header, [u8]) {
  header_size = source.first_row_end(text) else text.size
  (Header.parse(text[..header_size], first_name, second_name, visit), text[header_size..])
}

// `visit` looks for any other columns. A mistake that it finds is reported before a later line of
// the header that isn't UTF-8.
pub fn Header.parse(
  text: [u8],
  first_name: Str,
  second_name: Str,
  visit: fn(Header) fails Invalid,
) -> Header {
  CsvRows.read(text, (edit rows) => {
    headings = if rows.next() { trimmed(rows.cells()) } else { [] }

    header = Header {
      text,
      line: rows.line(),
      line_count: source.count_lines(text),
      first: column(headings, first_name, rows.line()),
      second: column(headings, second_name, rows.line()),
      week_column: column(headings, "week", rows.line()),
      headings,
    }

    visit(header)
    header
  })
}

pub fn trimmed(cells: [Text]) -> List<Text> { cells.map(cell => Text(cell.trim())) }

// Passes `visit` each row's line number, its trimmed cells in the two named columns, and all its
// cells as they are, up to the first mistake. The lines are numbered as if `body` came straight
// after the header.
pub fn Header.each_row(self, body: [u8], visit: fn(Int, Str, Str, [Text]) fails Problem) {
  shape = RowShape { cell_count: @headings.size, week_column: @week_column }
  CsvRows.read(concat([@text, body]), (edit rows) => {
    rows.limit_cells(shape.cell_count)
    _ = rows.next()  // This is the header.
    while rows.next() {
      (line, cells) = (rows.line(), rows.cells())
      if shape.is_joined(cells) { fail Invalid { line, problem: :joined_rows } }
      if cells.size != shape.cell_count { fail not_csv(line, :wrong_cell_count) }
      visit(line, cells[@first].trim(), cells[@second].trim(), cells) catch problem {
        fail Invalid { line, problem }
      }
    }
  })
}

fn not_csv(line: Int, kind: csv.ErrorKind) -> Invalid { Invalid { line, problem: :not_csv(kind) } }

fn column(headings: [Text], name: Str, line: Int) -> Size {
  find_column(headings, name, line) else fail Invalid { line, problem: :missing_column(name) }
}

// Finds a column by its name in any case, and fails if there are two.
pub fn find_column(headings: [Text], name: Str, line: Int) -> Size? {
  names = headings.map(heading => heading.lower_ascii())
  if names.count(heading => heading == name) > 1 { fail not_csv(line, :duplicate_column) }
  names.find_where(heading => heading == name)
}
