// Lays out the report for people to read, a batch at a time on all cores, and prints it.
import cores
import hint
import io
import parallel
import ./batch { Batch }
import ./calendar { Seats }
import ./columns { Width, gap }
import ./jurors { Juror, Jurors }
import ./packed { Packed }
import ./printable
import ./roll { Roll }

const weeks_per_piece = 4096

// This covers the longest row, apart from its juror's tail, and what's overwritten after it.
const row_room = 128

// The juror comes last in each row, so that one long name doesn't widen all the others.
data Layout { week_count: Size, asked: Width, given: Width, unplaced_asked: Width }

data Rows { placed: List<u8>, unplaced: List<u8> }

pub fn print(roll: Roll) {
  spare = roll.spare()
  filled = List.filled_by(spare.size, week => roll.capacities[week] - spare[week])
  placed_count = filled.sum()
  unplaced_count = roll.batches.sum(batch => batch.asked.size) - placed_count
  layout = Layout.of(roll, filled, unplaced_count > 0)

  write(
    title(
      "Placed jurors",
      placed_count,
      "{"Asked".pad_start(layout.asked)}  {"Given".pad_start(layout.given)}  Juror",
    )
  )
  unplaced_rows = cores.fold(
    List.filled_by(roll.batches.size, number => number),
    :in_order,
    List<List<u8>>(),
    number => lay_out_jurors(roll.batches[number], roll.waits[number], layout),
    (edit unplaced_rows, take rows) => {
      write(rows.placed)
      unplaced_rows.push(take rows.unplaced)
    },
  )

  write(
    "\n" + title(
      "Unplaced jurors",
      unplaced_count,
      "{"Asked".pad_start(layout.unplaced_asked)}  Juror",
    )
  )
  for rows in unplaced_rows { write(rows) }
  print_weeks(roll.capacities, filled, spare)
}

pub fn write(bytes: [u8]) { io.with_stdout(add => add(bytes)) }

fn title(name: Str, row_count: Int, headings: Str) -> Text {
  if row_count == 0 { "{name}: 0\n" } else { "{name}: {row_count}\n{headings}\n" }
}

fn Layout.of(roll: Roll, filled: [Int], has_unplaced: Bool) -> Layout {
  last_given = (filled.find_last_where(count => count > 0) else -1) + 1
  Layout {
    week_count: roll.capacities.size,
    asked: asked_width(roll, last_given, true),
    given: columns.width_of("Given", last_given),
    unplaced_asked: if has_unplaced { asked_width(roll, Int.max_value(), false) } else { 1 },
  }
}

// Returns the width of the Asked column in one of the two tables, whose numbers are at most
// `bound`.
fn asked_width(roll: Roll, bound: Int, is_for_placed: Bool) -> Width {
  var width = columns.width_of("Asked", 0), widest = 99_999

  // A batch is left as soon as it can't widen the column. Late ones have the most unplaced jurors.
  for number, batch in reverse roll.batches {
    for row in 0..batch.asked.size {
      if min(batch.asked.largest + 1, bound) <= widest { break }
      asked = batch.asked.at(row)
      if asked >= widest
          and (asked + roll.waits[number].at(row) < roll.capacities.size) == is_for_placed {
        width = columns.width_of("Asked", asked + 1)
        widest = 10.checked_pow(width).map(power => power - 1) else Int.max_value()
      }
    }
  }

  width
}

fn lay_out_jurors(batch: Batch, waits: Packed, layout: Layout) -> Rows {
  may_need_cleaning = printable.may_need_cleaning(batch.jurors.all_tails())

  // Cleaning can turn a byte into three.
  text_size = batch.jurors.most_bytes() * if may_need_cleaning { 3 } else { 1 }
  row_size = max(layout.asked + gap + layout.given, layout.unplaced_asked) + gap + 1
  var placed = List.filled(batch.asked.size * row_size + text_size + row_room, u8(0))
  var unplaced = List<u8>(), size: Size = 0
  batch.jurors.each((row, juror) => {
    asked = batch.asked.at(row)
    given = asked + waits.at(row)
    if given < layout.week_count {
      columns.write(edit placed, size, layout.asked, asked + 1)
      columns.write(edit placed, size + layout.asked + gap, layout.given, given + 1)
      size = end_row(
        edit placed,
        size + layout.asked + layout.given + 2 * gap,
        batch.jurors,
        juror,
        may_need_cleaning,
      )
    } else {
      // The row is laid out in the room for the next placed one, and copied from there.
      columns.write(edit placed, size, layout.unplaced_asked, asked + 1)
      end = end_row(
        edit placed,
        size + layout.unplaced_asked + gap,
        batch.jurors,
        juror,
        may_need_cleaning,
      )
      unplaced.extend(placed[size..end])
    }
  })

  placed.truncate(size)
  Rows { placed, unplaced }
}

// Writes the juror and the line's end, and returns where the next row starts.
inline fn end_row(
  edit out: [u8],
  at: Size,
  jurors: Jurors,
  juror: Juror,
  may_need_cleaning: Bool,
) -> Size {
  var end = jurors.write(juror, edit out, at)
  if may_need_cleaning { end = clean_in_place(edit out, at, end) }
  out[end] = '\n'
  end + 1
}

// Returns where the name now ends. If nothing is left of it, the gap before it goes too.
fn clean_in_place(edit out: [u8], start: Size, end: Size) -> Size {
  hint.no_inline()

  if not printable.may_need_cleaning(out[start..end + 2]) { return end }
  name = printable.clean(out[start..end].utf8() else panic("a juror is UTF-8"))
  out[start..start + name.size].copy_from(name)
  if name.is_empty() { start - gap } else { start + name.size }
}

fn print_weeks(capacities: [Seats], filled: [Int], spare: [Seats]) {
  headings = ["Week", "Capacity", "Filled", "Spare"]
  largest = [capacities.size, capacities.max() else 0, filled.max() else 0, spare.max() else 0]
  widths = List.filled_by(4, column => columns.width_of(headings[column], largest[column]))
  heading_row = List.filled_by(4, column => headings[column].pad_start(widths[column])).join("  ")
  write("\n" + title("Weeks", capacities.size, heading_row))

  row_size = heading_row.size + 1
  pieces = parallel.filled_by(capacities.size.ceil_div(weeks_per_piece), piece => {
    first = piece * weeks_per_piece
    count = min(weeks_per_piece, capacities.size - first)
    var out = List.filled(count * row_size + row_room, u8(0))
    for week in first..first + count {
      var at = (week - first) * row_size
      for column, number in [week + 1, capacities[week], filled[week], spare[week]] {
        columns.write(edit out, at, widths[column], number)
        at += widths[column] + gap
      }

      out[at - gap] = '\n'
    }

    out.truncate(count * row_size)
    out
  })

  for piece in pieces { write(piece) }
}
