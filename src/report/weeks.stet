// Prints the table of each week's fill.
part of report

const weeks_per_piece = 4096
const week_headings: List<Text> = ["Week", "Capacity", "Filled", "Spare"]

type WeekWidths = [Width; 4]

// A week's number, its capacity, its fill and its spare seats.
spec fn week_numbers(capacities: [Seats], filled: [Int], week: Int) -> [Int] {
  (capacity, count) = (capacities.get(week) else 0, filled.get(week) else 0)
  [week + 1, capacity, count, capacity - count]
}

spec fn week_line(widths: WeekWidths, numbers: [Int]) -> [u8] {
  require numbers.size == 4

  cell(numbers[0], widths[0])
    + cell(numbers[1], widths[1])
    + cell(numbers[2], widths[2])
    + aligned(numbers[3], widths[3])
    + "\n"
}

spec fn week_lines(
  capacities: [Seats],
  filled: [Int],
  widths: WeekWidths,
  from: Int,
  until: Int,
) -> [u8] {
  range_list(from, until)
    .flat_map(week => week_line(widths, week_numbers(capacities, filled, week)))
}

fn print_weeks(capacities: [Seats], filled: [Int]) {
  proved require are_fills(capacities, filled)

  claim if succeeds {
    any week_widths(_, _) returned widths {
      io.printed()
        == weeks_title(capacities.size, widths)
          + week_lines(capacities, filled, widths, 0, capacities.size)
    }
  }

  widths = week_widths(capacities, filled)
  output.write(weeks_title(capacities.size, widths))
  pieces = parallel.filled_by(capacities.size.ceil_div(weeks_per_piece), piece => {
    first = piece * weeks_per_piece
    lay_out_weeks(capacities, filled, widths, first, min(first + weeks_per_piece, capacities.size))
  })

  for number, piece in pieces {
    invariant io.printed()
      == weeks_title(capacities.size, widths)
        + week_lines(capacities, filled, widths, 0, min(number * weeks_per_piece, capacities.size))

    proof week_lines_join(
      capacities,
      filled,
      widths,
      number * weeks_per_piece,
      min((number + 1) * weeks_per_piece, capacities.size),
    )
    output.write(piece)
  }
}

fn week_widths(capacities: [Seats], filled: [Int]) -> WeekWidths {
  proved require are_fills(capacities, filled)

  claim every week in 0..capacities.size { all_fit(week_numbers(capacities, filled, week), result) }

  spare = List.filled_by(capacities.size, week => capacities[week] - filled[week])
  [
    columns.width_of(week_headings[0], capacities.size),
    columns.width_of(week_headings[1], capacities.max() else 0),
    columns.width_of(week_headings[2], filled.max() else 0),
    columns.width_of(week_headings[3], spare.max() else 0),
  ]
}

fn weeks_title(week_count: Size, widths: WeekWidths) -> Text {
  headings = List.filled_by(4, column => week_headings[column].pad_start(widths[column]))
  "\n" + title("Weeks", week_count, headings.join("  "))
}

fn lay_out_weeks(
  capacities: [Seats],
  filled: [Int],
  widths: WeekWidths,
  from: Size,
  until: Size,
) -> List<u8> {
  proved require from <= until <= capacities.size
  proved require every week in 0..capacities.size {
    all_fit(week_numbers(capacities, filled, week), widths)
  }

  claim result == week_lines(capacities, filled, widths, from, until)

  row_size = widths[0] + widths[1] + widths[2] + widths[3] + 3 * gap + 1
  var out = List.filled((until - from) * row_size + row_room, u8(0)), size: Size = 0
  for week in from..until {
    invariant size <= out.size and out[..size] == week_lines(capacities, filled, widths, from, week)

    numbers = [week + 1, capacities[week], filled[week], capacities[week] - filled[week]]
    size += write_week(edit out[size..], widths, numbers)
  }

  out.truncate(size)
  out
}

// Writes a week's row, and returns its size.
inline fn write_week(edit out: [u8], widths: WeekWidths, numbers: [Int; 4]) -> Size {
  proved require all_fit(numbers, widths)

  claim result <= out.size and out[..result] == week_line(widths, numbers)

  var at: Size = 0
  for column, number in numbers {
    invariant at <= out.size
      and out[..at] == range_list(0, column)
        .flat_map(done => cell(numbers.get(done) else 0, widths.get(done) else 0))

    columns.write(edit out, at, widths[column], number)
    at += widths[column] + gap
  }

  prove out[..at]
    == cell(numbers[0], widths[0])
      + cell(numbers[1], widths[1])
      + cell(numbers[2], widths[2])
      + cell(numbers[3], widths[3])
  out[at - gap] = '\n'
  at - gap + 1
}
