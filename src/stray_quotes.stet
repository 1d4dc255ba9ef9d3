// The rule on stray quotes. Two of them, such as ditto marks, make one valid cell of all that's
// between them, which would hide jurors or weeks.
import ./calendar { parse_week }
import ./csv_rows { CsvRows, without_spaces_around_quotes }

// What a whole row of a file looks like.
pub data RowShape { cell_count: Size, week_column: Size }

// Whether the row would be several whole rows, each with a week, if the outer quotes of one of its
// cells were plain text. It has too few cells or too many if the quotes are in different columns.
pub inline fn RowShape.is_joined(self, cells: [Text]) -> Bool {
  // Two rows need this many more separators than the row has, and the cell must hold them all. That
  // spares most cells the search for a line break.
  least_size = 2 * @cell_count - cells.size
  for at, cell in cells {
    if cell.size < least_size { continue }
    (_, some(last_line)) = cell.cut_last('\n') else continue

    // The quotes can't be under `week`, since a number has none.
    if @is_whole_row([], last_line, cells[at + 1..])
        and @is_whole_row(cells[..at], cell.cut('\n').0, [])
        and @week_column != at
        and @week_column != last_line.count(",")
        and @has_whole_rows_inside(cell) {
      return true
    }
  }

  false
}

// Whether a line with no quoted commas, between these cells, makes a whole row with a week.
fn RowShape.is_whole_row(self, before: [Text], line: Str, after: [Text]) -> Bool {
  after_start = @cell_count - after.size
  week: Str = if @week_column < before.size {
    before[@week_column]
  } else if @week_column >= after_start {
    after[@week_column - after_start]
  } else {
    line.split(',').get(@week_column - before.size) else return false
  }

  is_week(week) and before.size + line.count(",") + 1 == after_start
}

// Whether the cell is valid CSV once its outer quotes are plain text, and each of its lines but the
// first and the last is then blank, or a whole row with a week.
fn RowShape.has_whole_rows_inside(self, cell: Str) -> Bool {
  // This is the cell as it was typed, but with apostrophes for its outer quotes. CSV allows no
  // quote in plain text, and with nothing there, a `""` beside one would pass for an empty cell.
  typed = without_spaces_around_quotes("'{cell.replace("\"", "\"\"")}'")
  last_line = typed.count("\n") + 1
  var rows = CsvRows.of(typed)
  rows.limit_cells(@cell_count)
  while rows.next() catch _ { return false } {
    if rows.line() == 1 or rows.line() == last_line { continue }
    cells = rows.cells()
    if cells.size != @cell_count or not is_week(cells[@week_column]) { return false }
  }

  true
}

fn is_week(cell: Str) -> Bool { parse_week(cell.trim()) is not none }
