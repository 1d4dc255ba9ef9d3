// Reads a running list, which is a file of requests that may also have each juror's booking, and
// brings it up to date.
import ./batch { Batch }
import ./bookings { Entry }
import ./calendar { Seats, Week, parse_week }
import ./input { Header }
import ./problems { Invalid, Problem }
import ./repeats
import ./requests { RequestColumns }
import ./schedule { Method, Schedule }

pub data RunningList {
  headings: List<Text>,
  given_column: Size?,
  outcome_column: Size?,
  rows: List<List<Text>>,  // The cells, less the spaces around them.
  batch: Batch,            // Each row's juror, line and week, as `place` would read them.
  booked: List<Week?>,     // Each row's booking.
}
  where booked.size == rows.size
    and rows.size <= batch.asked.size
    and (given_column else -1) < headings.size
    and (outcome_column else -1) < headings.size
    and (outcome_column is none or (given_column is not none and given_column != outcome_column))
    and every cells in rows { cells.size == headings.size }

data ListColumns { request: RequestColumns, given: Size?, outcome: Size? }

// Returns what placing needs to know about each row.
pub fn RunningList.entries(self) -> List<Entry> {
  claim result.size == @rows.size
  claim every row, entry in result {
    entry.asked == @batch.asked.numbers[row] and entry.booked == @booked[row]
  }

  claim never panics
  claim terminates

  List.filled_by(@rows.size, row => Entry { asked: @batch.asked.at(row), booked: @booked[row] })
}

// Returns the list as it was read, and its jurors' weeks now. Fails with its first mistake.
pub fn update(
  text: [u8],
  method: Method,
  capacities: [Seats],
  from: Week,
  hold: Seats,
) -> (RunningList, Schedule) {
  claim if succeeds { repeats.are_distinct(result.0.batch.listing()) }
  claim if succeeds {
    bookings.is_within_limits(capacities, result.0.entries(), result.1)
  }

  // Whether a booking stands depends only on the rows above it, so those that were read will do.
  (list, unreadable) = read(text)
  repeated = repeats.find_first([list.batch]).map(repeat => repeat.mistake())
  updated = bookings.update(method, capacities, list.entries(), from, hold) catch served {
    line = list.batch.line(served.row)
    if repeated is some(mistake) and mistake.line <= line { fail mistake }
    fail Invalid { line, problem: :already_served }
  }

  if (repeated else unreadable) is some(mistake) { fail mistake }
  (list, updated)
}

// Returns the rows before any mistake. The batch may have the mistake's row too, since a repeated
// juror there is reported first.
fn read(text: [u8]) -> (RunningList, Invalid?) {
  (head, body) = input.split_header(text)
  (header, columns) = Header.parse(head, find_columns)
  var rows = List<List<Text>>(), booked = List<Week?>()
  (batch, mistake) = requests.parse_any_rows(header, columns.request, body, cells => {
    row = input.trimmed(cells)
    booked.push(if columns.given is some(column) { parse_booking(row[column]) } else { none })
    rows.push(row)
  })

  list = RunningList {
    headings: header.headings,
    given_column: columns.given,
    outcome_column: columns.outcome,
    rows,
    batch,
    booked,
  }

  (list, mistake)
}

// Fails if going on without `given` could lose bookings, or overwrite the court's own cells.
fn find_columns(header: Header) -> ListColumns {
  request = requests.find_columns(header)
  (given, outcome) = (header.optional_column("given"), header.optional_column("outcome"))
  if given is none {
    if header.headings.find_where(spells_given) is some(column) {
      fail header.mistake(:misspelled_given(column + 1))
    }

    if outcome is not none { fail header.mistake(:outcome_without_given) }
  }

  ListColumns { request, given, outcome }
}

fn spells_given(heading: Text) -> Bool {
  heading.bytes.filter(byte => byte.is_letter()).equals_no_case_ascii("given")
}

fn parse_booking(cell: Str) -> Week? {
  if cell.is_empty() { return none }
  week = parse_week(cell) else fail Problem.bad_booking
  week
}
