// Reads the two CSV files. They number the weeks from 1, and the rest of the program from 0.
import csv
import ./batch { Batch }
import ./calendar { Seats, Week }
import ./repeats

const rows_per_batch = 20_000

pub data Invalid { line: Int, problem: Problem }

pub type Problem =
  | not_csv(csv.ErrorKind)
  | missing_column(Text)
  | unexpected_week(expected: Int)
  | bad_capacity
  | bad_week
  | blank_juror
  | repeated_juror(first_line: Int)

Invalid is Shown {
  fn text(self) -> Text {
    most = Int.max_value()
    reason = match @problem {
      :not_csv(kind) => "{kind.message()}"
      :missing_column(name) => "the header needs a column named {name}"
      :unexpected_week(expected) => "expected week {expected}, since the weeks go 1, 2, 3 and so on"
      :bad_capacity => "the capacity must be a whole number from 0 to {most}"
      :bad_week => "the week must be a whole number from 1 to {most}"
      :blank_juror => "the juror is blank"
      :repeated_juror(first_line) => "this juror already has a request, on line {first_line}"
    }

    "line {@line}: {reason}"
  }
}

pub fn read_capacities(text: Str) -> List<Seats> {
  var capacities = List<Seats>()
  each_row(text, "week", "capacity", (_, week, capacity) => {
    expected = capacities.size + 1
    if week.to_int() != expected { fail Problem.unexpected_week(expected) }
    number = capacity.to_int() else fail Problem.bad_capacity
    capacities.push(Seats.of(number) else fail Problem.bad_capacity)
  })

  capacities
}

pub fn read_requests(text: Str) -> List<Batch> {
  var batches = List<Batch>(), names = List<Text>(), weeks = List<Week>(), lines = List<Int>()
  var mistake: Invalid? = none
  each_row(text, "juror", "week", (line, juror, week) => {
    if juror.is_empty() { fail Problem.blank_juror }
    if names.size == rows_per_batch {
      batches.push(Batch.of(names.take(), weeks.take(), lines.take()))
    }

    // A row with a bad week is kept, since a repeated juror is the mistake to report first.
    number = week.to_int() else 0
    names.push(juror)
    weeks.push(max(number, 1) - 1)
    lines.push(line)
    if number < 1 { fail Problem.bad_week }
  }) catch invalid {
    mistake = invalid
  }

  batches.push(Batch.of(names, weeks, lines))
  if repeats.find_first(batches) is some(repeat) {
    fail Invalid { line: repeat.line, problem: :repeated_juror(repeat.first_line) }
  }

  if mistake is some(invalid) { fail invalid }
  batches
}

// Passes `visit` each row's line number, and its trimmed cells in the two named columns.
fn each_row(text: Str, first_name: Str, second_name: Str, visit: fn(Int, Str, Str) fails Problem) {
  {
    var reader = csv.named_reader(text, ',')
    reader.rename_columns(name => name.trim().lower_ascii())
    (first, second) = (column(reader, first_name), column(reader, second_name))
    while reader.next() {
      visit(reader.line, reader.row[first].trim(), reader.row[second].trim()) catch problem {
        fail Invalid { line: reader.line, problem }
      }
    }
  } catch csv.ParseError(e) {
    fail Invalid { line: e.line, problem: :not_csv(e.kind) }
  }
}

fn column(reader: csv.Reader, name: Str) -> Size {
  reader.names.find_where(heading => heading == name)
    else fail Invalid { line: reader.line, problem: :missing_column(name) }
}
