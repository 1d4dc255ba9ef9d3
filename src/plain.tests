// The plain version of `place`, which the tests compare the real one with. It reads each file whole
// with the CSV library, finds repeats with a Map, places with the scan and lays out whole tables.
import csv
import unicode
import ./calendar { Seats, Week }
import ./input { Invalid, Problem }
import ./schedule

pub data Requests { jurors: List<Text> = [], weeks: List<Week> = [] }

pub fn read_capacities(text: Str) -> List<Seats> {
  var capacities = List<Seats>()
  each_row(text, "week", "capacity", (_, week, capacity) => {
    expected = capacities.size + 1
    if week.to_int() != expected { fail Problem.unexpected_week(expected) }
    number = capacity.to_int() else fail Problem.bad_capacity
    capacities.push(Seats.of(number) else fail Problem.bad_capacity)
  })

  capacities
}

pub fn read_requests(text: Str) -> Requests {
  var requests = Requests {}, first_lines = Map<Text, Int>()
  each_row(text, "juror", "week", (line, juror, week) => {
    unmarked = juror.replace("\u{200e}", "").replace("\u{200f}", "").replace("\u{61c}", "")
    if unmarked.is_blank() { fail Problem.blank_juror }
    first_line = first_lines.get_or_insert(juror, line)
    if first_line != line { fail Problem.repeated_juror(first_line) }

    number = week.to_int() else fail Problem.bad_week
    if number < 1 { fail Problem.bad_week }
    requests.jurors.push(juror)
    requests.weeks.push(number - 1)
  })

  requests
}

// Passes `visit` each row's line number, and its trimmed cells in the two named columns.
fn each_row(text: Str, first_name: Str, second_name: Str, visit: fn(Int, Str, Str) fails Problem) {
  strict = csv.repair(text, ',', csv.Leniency { trim_around_quotes: true })
  var reader = csv.reader(strict, ','), columns: (Size, Size)? = none
  {
    while reader.next() {
      cells = reader.row.map(cell => Text(cell.trim()))
      if cells == [""] { continue }
      (first, second) = columns else {
        columns = (column(cells, first_name), column(cells, second_name))
        reader.max_cells = cells.size
        continue
      }

      if cells.size != reader.max_cells { fail Problem.not_csv(:wrong_cell_count) }
      visit(reader.line, cells[first], cells[second])
    }

    if columns is none { fail Problem.missing_column(first_name) }
  } catch failure {
    fail match failure {
      Problem(problem) => Invalid { line: reader.line, problem }
      csv.ParseError(e) => if e.kind is :too_many_cells {
        Invalid { line: reader.line, problem: :not_csv(:wrong_cell_count) }
      } else {
        Invalid { line: e.line, problem: :not_csv(e.kind) }
      }
    }
  }
}

fn column(headings: [Text], name: Str) -> Size {
  names = headings.map(heading => heading.lower_ascii())
  if names.count(other => other == name) > 1 { fail Problem.not_csv(:duplicate_column) }
  names.find_where(other => other == name) else fail Problem.missing_column(name)
}

pub fn report(capacities: [Seats], requests: Requests) -> Text {
  outcome = schedule.make(:scan, capacities, requests.weeks)

  // The juror comes last in each row, so that one long name doesn't widen all the others.
  var placed = List<List<Text>>(), unplaced = List<List<Text>>()
  for turn, juror in requests.jurors {
    asked = week_number(requests.weeks[turn])
    if outcome.placements[turn] is some(week) {
      placed.push([asked, week_number(week), juror])
    } else {
      unplaced.push([asked, juror])
    }
  }

  var weeks = List<List<Text>>()
  for week, capacity in capacities {
    spare = outcome.spare[week]
    weeks.push([week_number(week), "{capacity}", "{capacity - spare}", "{spare}"])
  }

  [
    section("Placed jurors", ["Asked", "Given", "Juror"], [:right, :right], placed),
    section("Unplaced jurors", ["Asked", "Juror"], [:right], unplaced),
    section(
      "Weeks",
      ["Week", "Capacity", "Filled", "Spare"],
      [:right, :right, :right, :right],
      weeks,
    ),
  ].join("\n")
}

fn week_number(week: Week) -> Text { "{week + 1}" }

fn section(
  title: Str,
  take headings: List<Text>,
  alignments: [unicode.Align],
  take rows: List<List<Text>>,
) -> Text {
  title_line = "{title}: {rows.size}\n"
  if rows.is_empty() { return title_line }
  rows.insert(0, headings)
  title_line + unicode.format_table(rows, alignments)
}
