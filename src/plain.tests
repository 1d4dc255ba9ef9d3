// The plain versions of `place` and `update`, which the tests compare the real ones with. Each
// reads a file whole with the CSV library, finds repeats with a Map, places with the scan and lays
// out whole tables.
import csv
import io
import unicode
import ./calendar { Seats, Week }
import ./problems { Invalid, Problem }
import ./schedule { Schedule }

pub data Requests { jurors: List<Text> = [], weeks: List<Week> = [] }

pub fn read_capacities(text: Str) -> List<Seats> {
  var capacities = List<Seats>()
  each_row(
    text,
    "week",
    "capacity",
    _ => {},
    (_, week, capacity, _) => {
      expected = capacities.size + 1
      if week.to_int() != expected { fail Problem.unexpected_week(expected) }
      number = capacity.to_int() else fail Problem.bad_capacity
      capacities.push(Seats.of(number) else fail Problem.bad_capacity)
    },
  )

  capacities
}

pub fn read_requests(text: Str) -> Requests {
  read_rows(text, _ => {}, (_, _) => {})
}

// Passes `visit` each valid request's week and cells.
fn read_rows(
  text: Str,
  visit_header: fn([Text]) fails Problem,
  visit: fn(Week, [Text]) fails Problem,
) -> Requests {
  var requests = Requests {}, first_lines = Map<Text, Int>()
  each_row(text, "juror", "week", visit_header, (line, juror, week, cells) => {
    unmarked = juror.replace("\u{200e}", "").replace("\u{200f}", "").replace("\u{61c}", "")
    if unmarked.is_blank() { fail Problem.blank_juror }
    first_line = first_lines.get_or_insert(juror, line)
    if first_line != line { fail Problem.repeated_juror(first_line) }

    number = week.to_int() else fail Problem.bad_week
    if number < 1 { fail Problem.bad_week }
    requests.jurors.push(juror)
    requests.weeks.push(number - 1)
    visit(number - 1, cells)
  })

  requests
}

// Passes `visit` each row's line number, and its trimmed cells: those in the two named columns, and
// then all of them.
fn each_row(
  text: Str,
  first_name: Str,
  second_name: Str,
  visit_header: fn([Text]) fails Problem,
  visit: fn(Int, Str, Str, [Text]) fails Problem,
) {
  strict = csv.repair(text, ',', csv.Leniency { trim_around_quotes: true })
  var reader = csv.reader(strict, ','), columns: (Size, Size)? = none, headings = List<Text>()
  {
    loop {
      if columns is not none { refuse_joined_row(reader, headings) }
      if not reader.next() { break }
      cells = reader.row.map(cell => Text(cell.trim()))
      if cells == [""] { continue }
      (first, second) = columns else {
        columns = (column(cells, first_name), column(cells, second_name))
        (reader.max_cells, headings) = (cells.size, cells)
        visit_header(cells)
        continue
      }

      if cells.size != reader.max_cells { fail Problem.not_csv(:wrong_cell_count) }
      visit(reader.line, cells[first], cells[second], cells)
    }

    if columns is none { fail Problem.missing_column(first_name) }
  } catch failure {
    fail match failure {
      Invalid(invalid) => invalid
      Problem(problem) => Invalid { line: reader.line, problem }
      csv.ParseError(e) => if e.kind is :too_many_cells {
        Invalid { line: reader.line, problem: :not_csv(:wrong_cell_count) }
      } else {
        Invalid { line: e.line, problem: :not_csv(e.kind) }
      }
    }
  }
}

// Looks ahead at the next row, however many cells it has. For each cell with a line break, the row
// is written out with apostrophes for that cell's outer quotes, and read again.
fn refuse_joined_row(take reader: csv.Reader, headings: [Text]) {
  reader.max_cells = Int.max_value()
  if not (reader.next() catch _ { false }) { return }
  week = column(headings, "week")
  for at, cell in reader.row {
    if not cell.has('\n') { continue }
    var written = reader.row.map(other => csv_cell(other))
    written[at] = "'{cell.replace("\"", "\"\"")}'"
    strict = csv.repair(written.join(","), ',', csv.Leniency { trim_around_quotes: true })
    all_rows = csv.rows(strict, ',') catch _ { continue }
    rows = all_rows.filter(row => row.size > 1 or row[0].trim() != "")
    if rows.size >= 2
        and rows.all(row => row.size == headings.size and (row[week].trim().to_int() else 0) >= 1) {
      fail Invalid { line: reader.line, problem: :joined_rows }
    }
  }
}

fn column(headings: [Text], name: Str) -> Size {
  names = headings.map(heading => heading.lower_ascii())
  if names.count(other => other == name) > 1 { fail Problem.not_csv(:duplicate_column) }
  names.find_where(other => other == name) else fail Problem.missing_column(name)
}

// What `update` prints, without and with --report.
pub data Updated { list: Text, report: Text }

// `from` counts from 1, as --from does.
pub fn update(capacities: [Seats], text: Str, from: Int, hold: Seats = 0) -> Updated {
  var headings = first_row(text)
  for name in ["given", "outcome"] {
    if not headings.any(heading => heading.lower_ascii() == name) { headings.push(name) }
  }

  given_at =
    headings.find_where(heading => heading.lower_ascii() == "given") else panic("it was added")
  outcome_at =
    headings.find_where(heading => heading.lower_ascii() == "outcome") else panic("it was added")
  var table: List<List<Text>> = [headings], spare = copy capacities, weeks = List<Week?>()
  requests = read_rows(
    text,
    own_headings => {
      _ = (column(headings, "given"), column(headings, "outcome"))
      check_for_lost_bookings(own_headings)
    },
    (asked, cells) => {
      row = List.filled_by(headings.size, at => Text(cells.get(at) else ""))
      weeks.push(take_booked_seat(edit spare, row[given_at], asked, from))
      table.push(row)
    },
  )

  for turn, asked in requests.weeks {
    is_kept = weeks[turn] is not none
    for week in max(asked, from - 1)..spare.size {
      taken = capacities[week] - spare[week]
      if weeks[turn] is none and taken < capacities[week] - hold {
        spare[week] -= 1
        weeks[turn] = week
      }
    }

    edit row = table[turn + 1]
    row[outcome_at] = outcome_name(is_kept, row[given_at] != "", weeks[turn] is not none)
    row[given_at] = weeks[turn].map(week => week_number(week)) else ""
  }

  Updated {
    list: table.map(row => row.map(cell => csv_cell(cell)).join(",") + "\n").join(""),
    report: report_of(capacities, requests, Schedule { placements: weeks, spare }),
  }
}

fn check_for_lost_bookings(headings: [Text]) {
  names = headings.map(heading => heading.lower_ascii())
  if names.has("given") { return }
  for at, name in names {
    if name.char_list().filter(char => char is 'a'..='z') == "given".char_list() {
      fail Problem.misspelled_given(at + 1)
    }
  }

  if names.has("outcome") { fail Problem.outcome_without_given }
}

// Ignores any mistake, which reading the rows will find again in its turn.
fn first_row(text: Str) -> List<Text> {
  var headings = List<Text>()
  each_row(text, "juror", "week", cells => { headings = cells }, (_, _, _, _) => {}) catch _ {}
  headings
}

fn take_booked_seat(edit spare: [Seats], given: Str, asked: Week, from: Int) -> Week? {
  if given == "" { return none }
  number = given.to_int() else fail Problem.bad_booking
  if number < 1 { fail Problem.bad_booking }
  if number <= asked { return none }
  if number > spare.size or spare[number - 1] == 0 {
    if number < from { fail Problem.already_served }
    return none
  }

  spare[number - 1] -= 1
  number - 1
}

table outcome_name(is_kept: Bool, had_booking: Bool, has_week: Bool) -> Str {
  true  | _     | _     => "kept"
  false | true  | true  => "moved"
  false | true  | false => "dropped"
  false | false | true  => "new"
  false | false | false => "unplaced"
}

fn csv_cell(cell: Str) -> Text {
  if not cell.chars.any(char => char is ',' | '"' | '\r' | '\n') { return cell }
  "\"" + cell.split('"').list().join("\"\"") + "\""
}

pub fn report(capacities: [Seats], requests: Requests) -> Text {
  report_of(capacities, requests, schedule.make(:scan, capacities, requests.weeks))
}

fn report_of(capacities: [Seats], requests: Requests, outcome: Schedule) -> Text {
  // The juror comes last in each row, so that one long name doesn't widen all the others.
  var placed = List<List<Text>>(), unplaced = List<List<Text>>()
  for turn, juror in requests.jurors {
    asked = week_number(requests.weeks[turn])
    if outcome.placements[turn] is some(week) {
      placed.push([asked, week_number(week), juror])
    } else {
      unplaced.push([asked, juror])
    }
  }

  var weeks = List<List<Text>>()
  for week, capacity in capacities {
    spare = outcome.spare[week]
    weeks.push([week_number(week), "{capacity}", "{capacity - spare}", "{spare}"])
  }

  [
    section("Placed jurors", ["Asked", "Given", "Juror"], [:right, :right], placed),
    section("Unplaced jurors", ["Asked", "Juror"], [:right], unplaced),
    section(
      "Weeks",
      ["Week", "Capacity", "Filled", "Spare"],
      [:right, :right, :right, :right],
      weeks,
    ),
  ].join("\n")
}

fn week_number(week: Week) -> Text { "{week + 1}" }

fn section(
  title: Str,
  take headings: List<Text>,
  alignments: [unicode.Align],
  take rows: List<List<Text>>,
) -> Text {
  title_line = "{title}: {rows.size}\n"
  if rows.is_empty() { return title_line }
  rows.insert(0, headings)
  title_line + unicode.format_table(rows, alignments)
}

// Expects the real reader to give the plain one's answer, or to fail with the same mistake.
pub fn expect_same_reading<T: Owned + Equal>(
  read_plainly: fn() -> T fails Invalid,
  read: fn() -> T fails io.Error | Invalid,
) {
  expected = read_plainly() catch plain_mistake {
    _ = read() catch Invalid(mistake) {
      expect mistake == plain_mistake
      return
    }

    panic("a mistake was missed: {plain_mistake}")
  }

  expect read() == expected
}
