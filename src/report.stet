// Lays out the report for people to read, a batch at a time on all cores, and prints it.
import cores
import io
import masks
import parallel
import ./batch { Batch }
import ./calendar { Seats }
import ./columns { Width, gap }
import ./digits { group_size }
import ./jurors { padding }
import ./packed { Packed }
import ./printable
import ./roll { Roll }

const weeks_per_piece = 4096

// This covers the longest row, apart from its juror's tail, and what's overwritten after it.
const row_room = 128

// The juror comes last in each row, so that one long name doesn't widen all the others.
data Layout { week_count: Size, asked: Width, given: Width, unplaced_asked: Width }

data Rows { placed: List<u8>, unplaced: List<u8> }

pub fn print(take roll: Roll) {
  (capacities, filled) = (copy roll.capacities, roll.filled())
  placed_count = filled.sum()
  unplaced_count = roll.batches.sum(batch => batch.asked.size) - placed_count
  layout = Layout.of(roll, filled, unplaced_count > 0)

  placed_headings = "{"Asked".pad_start(layout.asked)}  {"Given".pad_start(layout.given)}  Juror"
  write(title("Placed jurors", placed_count, placed_headings))
  unplaced_rows = print_placed(roll.into_batches(), layout)

  unplaced_headings = "{"Asked".pad_start(layout.unplaced_asked)}  Juror"
  write("\n" + title("Unplaced jurors", unplaced_count, unplaced_headings))
  for rows in unplaced_rows { write(rows) }

  print_weeks(capacities, filled)
}

// Returns the unplaced jurors' rows, which come later. Each batch is freed once it's laid out,
// which makes room for them.
fn print_placed(take batches: Deque<(Batch, Packed)>, layout: Layout) -> List<List<u8>> {
  // For a single batch, starting the other cores would take longer than the work.
  if batches.size == 1 {
    rows = lay_out_jurors(batches[0].0, batches[0].1, layout)
    write(rows.placed)
    return [rows.unplaced]
  }

  (all_unplaced, _) = cores.fold_stream(
    batches,
    (edit left) => left.pop_front(),
    :in_order,
    List<List<u8>>(),
    (take next) => lay_out_jurors(next.0, next.1, layout),
    (edit unplaced, take rows) => {
      write(rows.placed)
      unplaced.push(take rows.unplaced)
    },
  )

  all_unplaced
}

pub fn write(bytes: [u8]) { io.with_stdout(add => add(bytes)) }

fn title(name: Str, row_count: Int, headings: Str) -> Text {
  if row_count == 0 { "{name}: 0\n" } else { "{name}: {row_count}\n{headings}\n" }
}

fn Layout.of(roll: Roll, filled: [Int], has_unplaced: Bool) -> Layout {
  last_given = (filled.find_last_where(count => count > 0) else -1) + 1
  Layout {
    week_count: roll.capacities.size,
    asked: find_asked_width(roll, last_given, true),
    given: columns.width_of("Given", last_given),
    unplaced_asked: if has_unplaced { find_asked_width(roll, Int.max_value(), false) } else { 1 },
  }
}

// Returns the width of the Asked column in one of the two tables, whose numbers are at most
// `bound`.
fn find_asked_width(roll: Roll, bound: Int, is_for_placed: Bool) -> Width {
  var width = columns.width_of("Asked", 0), widest = 99_999

  // A batch is left as soon as it can't widen the column. Late ones have the most unplaced jurors.
  for number, batch in reverse roll.batches {
    for row in 0..batch.asked.size {
      if min(batch.asked.largest + 1, bound) <= widest { break }
      asked = batch.asked.at(row)
      if asked >= widest
          and (asked + roll.waits[number].at(row) < roll.capacities.size) == is_for_placed {
        width = columns.width_of("Asked", asked + 1)
        widest = 10.checked_pow(width).map(power => power - 1) else Int.max_value()
      }
    }
  }

  width
}

simd fn lay_out_jurors(batch: Batch, waits: Packed, layout: Layout) -> Rows {
  may_need_cleaning = printable.may_need_cleaning(batch.jurors.all_tails())

  // Cleaning can turn a byte into three.
  text_size = batch.jurors.most_bytes() * if may_need_cleaning { 3 } else { 1 }
  row_size = max(layout.asked + gap + layout.given, layout.unplaced_asked) + gap + 1
  var placed = List.filled(batch.asked.size * row_size + text_size + row_room, u8(0))
  var unplaced = List<u8>(), size: Size = 0

  // A row takes the short way if it's given a week below `quick_limit`, and its tail is short.
  // Asked is never wider than Given.
  (asked_width, given_width) = (min(layout.asked, 8), min(layout.given, 8))
  quick_limit = if layout.given <= 8 and not may_need_cleaning { layout.week_count } else { 0 }
  var asked = [0; group_size], given = [0; group_size]
  var asked_words = [u64(0); group_size], given_words = [u64(0); group_size]
  edit out = placed[..]
  var group = batch.jurors.before_first_group()
  while batch.jurors.next_group(edit group) {
    invariant batch.jurors.has_group(group)

    // The whole group's weeks are spelled at once. A row that goes the long way doesn't use these.
    batch.asked.unpack(group.first, edit asked)
    waits.unpack(group.first, edit given)
    for k in 0..group_size {
      given[k] += asked[k]
      asked_words[k] = columns.word(asked[k] + 1, asked_width)
      given_words[k] = columns.word(given[k] + 1, given_width)
    }

    var long_way =
      masks.bitmask_x64(k => (given[k] >= quick_limit) | (group.tail_sizes[k] > padding))
    var next: Size = 0
    loop {
      stop = min(masks.first_set_bit(long_way), group.size)
      for k in next..stop {
        edit row = out[size..size + row_room]
        columns.write_word(edit row, 0, asked_width, asked_words[k])
        columns.write_word(edit row, asked_width + gap, given_width, given_words[k])
        start = asked_width + given_width + 2 * gap
        end = start + batch.jurors.write_short(group, k, edit row[start..])
        row[end] = '\n'
        size += end + 1
      }

      if stop == group.size { break }
      is_placed = given[stop] < layout.week_count
      start =
        write_weeks(edit out, size, layout, asked[stop], if is_placed { given[stop] } else { none })
      var end = start + batch.jurors.write(group, stop, edit out[start..])
      if may_need_cleaning { end = clean_in_place(edit out, start, end) }
      out[end] = '\n'

      // An unplaced juror's row is copied away, and the next row takes its room.
      if is_placed { size = end + 1 } else { unplaced.extend(out[size..=end]) }
      (next, long_way) = (stop + 1, masks.clear_first_set_bit(long_way))
    }
  }

  placed.truncate(size)
  Rows { placed, unplaced }
}

// Writes the columns of a placed or an unplaced juror's row, and returns where the name goes.
fn write_weeks(edit out: [u8], at: Size, layout: Layout, asked: Int, given: Int?) -> Size {
  width = if given is none { layout.unplaced_asked } else { layout.asked }
  columns.write(edit out, at, width, asked + 1)
  week = given else return at + width + gap
  columns.write(edit out, at + width + gap, layout.given, week + 1)
  at + width + layout.given + 2 * gap
}

// Returns where the name now ends. If nothing is left of it, the gap before it goes too.
fn clean_in_place(edit out: [u8], start: Size, end: Size) -> Size {
  if not printable.may_need_cleaning(out[start..end + 2]) { return end }
  name = printable.clean(out[start..end].utf8() else panic("a juror is UTF-8"))
  out[start..start + name.size].copy_from(name)
  if name.is_empty() { start - gap } else { start + name.size }
}

fn print_weeks(capacities: [Seats], filled: [Int]) {
  spare = List.filled_by(capacities.size, week => capacities[week] - filled[week])
  headings = ["Week", "Capacity", "Filled", "Spare"]
  largest = [capacities.size, capacities.max() else 0, filled.max() else 0, spare.max() else 0]
  widths = List.filled_by(4, column => columns.width_of(headings[column], largest[column]))
  heading_row = List.filled_by(4, column => headings[column].pad_start(widths[column])).join("  ")
  write("\n" + title("Weeks", capacities.size, heading_row))

  row_size = heading_row.size + 1
  pieces = parallel.filled_by(capacities.size.ceil_div(weeks_per_piece), piece => {
    first = piece * weeks_per_piece
    count = min(weeks_per_piece, capacities.size - first)
    var out = List.filled(count * row_size + row_room, u8(0))
    for week in first..first + count {
      var at = (week - first) * row_size
      for column, number in [week + 1, capacities[week], filled[week], spare[week]] {
        columns.write(edit out, at, widths[column], number)
        at += widths[column] + gap
      }

      out[at - gap] = '\n'
    }

    out.truncate(count * row_size)
    out
  })

  for piece in pieces { write(piece) }
}
