// Prints a running list with each juror's week, either as CSV or as a report.
import io
import ./bookings
import ./calendar { Seats, Week, weeks_after }
import ./output
import ./packed { Packed }
import ./report
import ./roster { Roster }
import ./running_list { RunningList }
import ./schedule { Schedule }

const quoted_bytes = ascii_set(",\"\r\n")

type Outcome = kept | moved | dropped | new | unplaced

// A booking that doesn't stand is never given back, so the same week means that it was kept.
fn outcome(booked: Week?, placed: Week?) -> Outcome {
  match (booked, placed) {
    (some(told), some(week)) => if week == told { :kept } else { :moved }
    (some(_), none) => :dropped
    (none, some(_)) => :new
    (none, none) => :unplaced
  }
}

pub fn print(take list: RunningList, placements: [Week?]) {
  claim if succeeds {
    any fill_in(filled, weeks) returned (headings, rows) {
      identical(filled, list)
        and weeks == placements
        and io.printed() == csv_text(headings, rows).bytes
    }
  }

  (headings, rows) = fill_in(list, placements)
  output.write(csv_text(headings, rows))
}

pub fn print_report(take list: RunningList, capacities: [Seats], updated: Schedule) {
  proved require bookings.is_within_limits(capacities, list.entries(), updated)
  require list.batch.asked.size == list.rows.size

  claim before report.print(printed, _) {
    printed.capacities == capacities
      and identical(printed.batches, [list.batch])
      and printed.placements() == updated.placements
  }

  waits = List.filled_by(
    list.rows.size,
    row => calendar.wait_for(capacities.size, list.batch.asked.at(row), updated.placements[row]),
  )
  prove weeks_after(capacities.size, list.batch.asked.numbers, waits) == updated.placements
  var roster = Roster.new(capacities)
  roster.add(take list.batch, Packed.of(waits))
  report.print(
    roster,
    List.filled_by(capacities.size, week => capacities[week] - updated.spare[week]),
  )
}

// Returns the headings and the rows, with a `given` and an `outcome` in each.
fn fill_in(take list: RunningList, placements: [Week?]) -> (List<Text>, List<List<Text>>) {
  require placements.size == list.rows.size

  spec given_at = (old list).given_column else (old list).headings.size
  spec outcome_at =
    (old list).outcome_column else ((old list).headings.size + Int((old list).given_column is none))

  claim list.headings.is_prefix_of(result.0) and result.1.size == list.rows.size
  claim every row, cells in result.1 {
    cells.size == result.0.size
      and cells[given_at] == given_cell(placements[row])
      and cells[outcome_at] == outcome(list.booked[row], placements[row]).name
      and every column, cell in list.rows[row] {
        column == given_at or column == outcome_at or cells[column] == cell
      }
  }

  // Only a list that has `given` can be one that `update` printed. Any other's cells are the
  // court's.
  claim if list.given_column is none {
    every row, cells in result.1 {
      every column, cell in list.rows[row] { cells[column] == cell }
    }
  }

  var headings = take list.headings, rows = take list.rows
  given_column = list.given_column else add_column(edit headings, "given")
  outcome_column = list.outcome_column else add_column(edit headings, "outcome")
  for row, edit cells in rows {
    cells.grow_to(headings.size, "")
    cells[given_column] = given_cell(placements[row])
    cells[outcome_column] = outcome(list.booked[row], placements[row]).name
  }

  (headings, rows)
}

fn given_cell(placed: Week?) -> Text {
  if placed is some(week) { "{week + 1}" } else { "" }
}

fn add_column(edit headings: List<Text>, name: Str) -> Size {
  headings.push(name)
  headings.size - 1
}

// The CSV library's writer won't do, since it quotes every cell that starts with U+FEFF.
fn csv_text(headings: [Text], rows: [List<Text>]) -> Text {
  claim result.bytes == csv_line(headings, true) + rows.flat_map(cells => csv_line(cells, false))

  var text = ""
  add_row(edit text, headings)
  for cells in rows { add_row(edit text, cells) }

  text
}

spec fn csv_line(cells: [Text], is_first: Bool) -> [u8] { csv_cells(cells, is_first) + "\n" }

spec fn csv_cells(cells: [Text], is_first: Bool) -> [u8] {
  last = cells.last() else return []
  if cells.size == 1 { return csv_cell(last, is_first) }
  csv_cells(cells[..cells.size - 1], is_first) + "," + csv_cell(last, false)
}

spec fn csv_cell(cell: Str, is_first: Bool) -> [u8] {
  if (any byte in cell.bytes { byte is ',' | '"' | '\r' | '\n' })
      or (is_first and cell.starts_with("\u{feff}")) {
    "\"" + cell.replace("\"", "\"\"").bytes + "\""
  } else {
    cell.bytes
  }
}

fn add_row(edit text: Text, cells: [Text]) {
  claim text.bytes == (old text).bytes + csv_line(cells, (old text).is_empty())

  for column, cell in cells {
    if column > 0 { text.push(',') }

    // At the very start, a bare U+FEFF would be a byte order mark, and be dropped by the next run.
    if cell.find_in(quoted_bytes) is not none
        or (text.is_empty() and cell.starts_with("\u{feff}")) {
      text.add("\"{cell.replace("\"", "\"\"")}\"")
    } else {
      text.add(cell)
    }
  }

  text.push('\n')
}
