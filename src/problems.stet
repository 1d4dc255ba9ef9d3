// The mistakes that a file can have, and the message for each.
import csv

pub data Invalid { line: Int, problem: Problem }

pub type Problem =
  // In any file.
  | not_utf8
  | not_csv(csv.ErrorKind)
  | joined_rows
  | missing_column(Text)
  // In the weeks.
  | unexpected_week(expected: Int)
  | bad_capacity
  // In the requests, or a running list.
  | blank_juror
  | repeated_juror(first_line: Int)
  | bad_week
  // Only in a running list.
  | misspelled_given(column_number: Int)
  | outcome_without_given
  | bad_booking
  | already_served

Invalid is Shown {
  fn text(self) -> Text { "line {@line}: {@problem.message()}" }
}

fn Problem.message(self) -> Text {
  most = Int.max_value()
  match self {
    :not_utf8 => "the text isn't UTF-8"
    :not_csv(kind) => "{kind.message()}"
    :joined_rows => "a stray quote may have joined rows, starting with this one"
    :missing_column(name) => "the header needs a column named {name}"
    :unexpected_week(expected) => "expected week {expected}, since the weeks go 1, 2, 3 and so on"
    :bad_capacity => "the capacity must be a whole number from 0 to {most}"
    :blank_juror => "the juror is blank"
    :repeated_juror(first_line) => "this juror already has a request, on line {first_line}"
    :bad_week => "the week must be a whole number from 1 to {most}"
    :misspelled_given(number) =>
      "the heading of column {number} looks like given but isn't, so retype it if the column has "
        + "the bookings, or else rename it"
    :outcome_without_given =>
      "the header has outcome but not given, so restore the given column, or else rename the "
        + "outcome column"
    :bad_booking => "the given week must be empty or a whole number from 1 to {most}"
    :already_served =>
      "this juror's given week is over, but the calendar has no seat for them in it"
  }
}
