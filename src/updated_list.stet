// Prints a running list with each juror's week, either as CSV or as a report.
import ./calendar { Seats, Week }
import ./packed { Packed }
import ./report
import ./roster { Roster }
import ./running_list { RunningList }
import ./schedule { Schedule }

const quoted_bytes = ascii_set(",\"\r\n")

type Outcome = kept | moved | dropped | new | unplaced

// A booking that doesn't stand is never given back, so the same week means that it was kept.
fn outcome(booked: Week?, placed: Week?) -> Outcome {
  match (booked, placed) {
    (some(told), some(week)) => if week == told { :kept } else { :moved }
    (some(_), none) => :dropped
    (none, some(_)) => :new
    (none, none) => :unplaced
  }
}

pub fn print(take list: RunningList, placements: [Week?]) {
  (headings, rows) = fill_in(list, placements)
  report.write(csv_text(headings, rows))
}

pub fn print_report(take list: RunningList, capacities: [Seats], updated: Schedule) {
  waits = List.filled_by(
    list.entries.size,
    row => max((updated.placements[row] else capacities.size) - list.entries[row].asked, 0),
  )
  var roster = Roster.new(capacities)
  roster.add(take list.batch, Packed.of(waits))
  report.print(
    roster,
    List.filled_by(capacities.size, week => capacities[week] - updated.spare[week]),
  )
}

// Returns the headings and the rows, with a `given` and an `outcome` in each.
fn fill_in(take list: RunningList, placements: [Week?]) -> (List<Text>, List<List<Text>>) {
  var headings = take list.headings, rows = take list.rows
  given_column = list.given_column else add_column(edit headings, "given")
  outcome_column = list.outcome_column else add_column(edit headings, "outcome")
  for row, edit cells in rows {
    cells.grow_to(headings.size, "")
    cells[given_column] = if placements[row] is some(week) { "{week + 1}" } else { "" }
    cells[outcome_column] = outcome(list.entries[row].booked, placements[row]).name
  }

  (headings, rows)
}

fn add_column(edit headings: List<Text>, name: Str) -> Size {
  headings.push(name)
  headings.size - 1
}

// The CSV library's writer won't do, since it quotes every cell that starts with U+FEFF.
fn csv_text(headings: [Text], rows: [List<Text>]) -> Text {
  var text = ""
  add_row(edit text, headings)
  for cells in rows { add_row(edit text, cells) }
  text
}

fn add_row(edit text: Text, cells: [Text]) {
  for column, cell in cells {
    if column > 0 { text.push(',') }

    // At the very start, a bare U+FEFF would be a byte order mark, and be dropped by the next run.
    if cell.find_in(quoted_bytes) is not none
        or (text.is_empty() and cell.starts_with("\u{feff}")) {
      text.add("\"{cell.replace("\"", "\"\"")}\"")
    } else {
      text.add(cell)
    }
  }

  text.push('\n')
}
