// A file's header and the loop over its rows, which the readers of all the files share. Each reader
// finds its own columns.
import ./csv_rows { CsvRows }
import ./problems { Invalid, Problem }
import ./source
import ./stray_quotes { RowShape }

// A file up to the end of its header.
pub data Header {
  text: List<u8>,
  line: Int,  // Where the headings start.
  line_count: Int,
  headings: List<Text>,
}

// Cuts a whole file into its header and the rows after it.
pub fn split_header(text: [u8]) -> ([u8], [u8]) {
  header_size = source.first_row_end(text) else text.size
  (text[..header_size], text[header_size..])
}

// Returns the header, and what `find_columns` makes of it. That's called here so that a mistake in
// the columns is reported before a later line of the header that isn't UTF-8.
pub fn Header.parse<Columns: Owned>(
  text: [u8],
  find_columns: fn(Header) -> Columns fails Invalid,
) -> (Header, Columns) {
  CsvRows.read(text, (edit rows) => {
    headings = if rows.next() { trimmed(rows.cells()) } else { [] }
    header = Header { text, line: rows.line(), line_count: source.count_lines(text), headings }
    columns = find_columns(header)
    (header, columns)
  })
}

// Finds a column by its name in any case, and fails if there are two.
pub fn Header.optional_column(self, name: Str) -> Size? {
  names = @headings.map(heading => heading.lower_ascii())
  if names.count(heading => heading == name) > 1 { fail @mistake(:not_csv(:duplicate_column)) }
  names.find_where(heading => heading == name)
}

pub fn Header.column(self, name: Str) -> Size {
  @optional_column(name) else fail @mistake(:missing_column(name))
}

pub fn Header.mistake(self, take problem: Problem) -> Invalid { Invalid { line: @line, problem } }

// Passes `visit` each row's line number and its untrimmed cells, up to the first mistake. The lines
// are numbered as if `body` came straight after the header.
pub fn Header.each_row(self, body: [u8], week_column: Size, visit: fn(Int, [Text]) fails Problem) {
  shape = RowShape { cell_count: @headings.size, week_column }
  CsvRows.read(concat([@text, body]), (edit rows) => {
    rows.limit_cells(shape.cell_count)
    _ = rows.next()  // This is the header.
    while rows.next() {
      (line, cells) = (rows.line(), rows.cells())
      if shape.is_joined(cells) { fail Invalid { line, problem: :joined_rows } }
      if cells.size != shape.cell_count {
        fail Invalid { line, problem: :not_csv(:wrong_cell_count) }
      }

      visit(line, cells) catch problem { fail Invalid { line, problem } }
    }
  })
}

pub fn trimmed(cells: [Text]) -> List<Text> { cells.map(cell => Text(cell.trim())) }
