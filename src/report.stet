// Lays out the report for people to read, a batch at a time on all cores, and prints it.
part proofs/report

import cores
import io
import masks
import parallel
import ./batch { Batch }
import ./calendar { Seats, Week, fill, weeks_after }
import ./columns { NarrowWidth, Width, cell, fits, gap }
import ./digits { aligned, group_size, word_starts_with }
import ./jurors { Group, Jurors, padding }
import ./packed { Packed }
import ./printable
import ./roll { Roll }

const weeks_per_piece = 4096
const week_headings: List<Text> = ["Week", "Capacity", "Filled", "Spare"]

// This covers the longest row, apart from its juror's tail, and what's overwritten after it.
const row_room = 128

// The juror comes last in each row, so that one long name doesn't widen all the others.
data Layout { week_count: Size, asked: Width, given: Width, unplaced_asked: Width }

data Rows {
  placed: List<u8>,
  unplaced: List<u8>,
  lines: ProofOnly<List<List<u8>>>,  // Each juror's row, whichever table it's in.
}

// Whether there's a line for each juror so far, and each is in just the table that it belongs in.
spec fn Layout.shows(
  self,
  batch: Batch,
  waits: Packed,
  lines: [List<u8>],
  placed: [u8],
  unplaced: [u8],
) -> Bool {
  opaque

  placements = weeks_after(@week_count, batch.asked.numbers, waits.numbers)
  lines.size <= min(placements.size, batch.jurors.names.size)
    and (every row, line in lines {
      is_line(line, @weeks_text(batch.asked.numbers[row], placements[row]), batch.jurors.names[row])
    })
    and placed == table_of(lines, placements, true)
    and unplaced == table_of(lines, placements, false)
}

// The report numbers the weeks from 1.
spec fn Layout.weeks_text(self, asked: Int, given: Week?) -> [u8] {
  week = given else return aligned(asked + 1, @unplaced_asked)
  aligned(asked + 1, @asked) + "  " + aligned(week + 1, @given)
}

// A name is shown as it is, or cleaned.
spec fn is_line(line: [u8], weeks: [u8], name: [u8]) -> Bool {
  opaque

  line == weeks + "  " + name + "\n"
    or (name.size <= Size.max_items()
      and printable.clean(name) is some(cleaned)
      and line == weeks + (if cleaned.is_empty() { "" } else { "  " + cleaned }) + "\n")
}

spec fn table_of(lines: [List<u8>], placements: [Week?], is_for_placed: Bool) -> [u8] {
  last = lines.last() else return []
  is_placed = placements.get(lines.size - 1) is some(some(_))
  table_of(lines[..lines.size - 1], placements, is_for_placed)
    + if is_placed == is_for_placed { last } else { [] }
}

// Whether the columns are wide enough for every juror's weeks.
spec fn Layout.has_room_for(self, batch: Batch, waits: Packed) -> Bool {
  waits.size == batch.asked.size and every row, asked in batch.asked.numbers {
    @has_room_for_weeks(asked, asked + waits.numbers[row])
  }
}

spec fn Layout.has_room_for_weeks(self, asked: Int, given: Int) -> Bool {
  if given < @week_count {
    fits(asked + 1, @asked) and fits(given + 1, @given)
  } else {
    fits(asked + 1, @unplaced_asked)
  }
}

// A batch that's waiting for a core to lay it out.
type Job { batch: Batch, waits: Packed, layout: Layout }
  claim @layout.has_room_for(@batch, @waits)

pub fn print(take roll: Roll) {
  claim before print_placed(jobs) {
    jobs.size == roll.batches.size and every number, job in jobs {
      identical(job.batch, roll.batches[number])
        and weeks_after(job.layout.week_count, job.batch.asked.numbers, job.waits.numbers)
          == roll.placements_in(number)
    }
  }

  claim before print_weeks(its_capacities, its_filled) {
    its_capacities == roll.capacities
      and every week, count in its_filled { count == fill(roll.placements(), week) }
  }

  claim if succeeds { print_placed.calls.size == 1 and print_weeks.calls.size == 1 }

  (capacities, filled) = (copy roll.capacities, roll.filled())
  placed_count = filled.sum()
  unplaced_count = roll.size() - placed_count
  layout = Layout.of(roll, filled)

  placed_headings = "{"Asked".pad_start(layout.asked)}  {"Given".pad_start(layout.given)}  Juror"
  write(title("Placed jurors", placed_count, placed_headings))
  unplaced_rows = print_placed(make_jobs(roll, layout))

  unplaced_headings = "{"Asked".pad_start(layout.unplaced_asked)}  Juror"
  write("\n" + title("Unplaced jurors", unplaced_count, unplaced_headings))
  for rows in unplaced_rows { write(rows) }

  print_weeks(capacities, filled)
}

fn make_jobs(take roll: Roll, layout: Layout) -> Deque<Job> {
  proved require layout.is_for(roll)

  claim result.size == roll.batches.size
  claim every number, job in result {
    identical(job.batch, roll.batches[number])
      and identical(job.waits, roll.waits[number])
      and job.layout == layout
  }

  spec (all_batches, all_waits) = (roll.batches, roll.waits)
  var jobs = Deque<Job>()
  for number, (batch, waits) in take roll.into_batches() {
    invariant jobs.size == number
    invariant every done, job in jobs {
      identical(job.batch, all_batches[done])
        and identical(job.waits, all_waits[done])
        and job.layout == layout
    }

    jobs.push_back(Job { batch, waits, layout })
  }

  jobs
}

// Returns the unplaced jurors' rows, which come later. Each batch is freed once it's laid out,
// which makes room for them.
fn print_placed(take jobs: Deque<Job>) -> List<List<u8>> {
  // For a single batch, starting the other cores would take longer than the work.
  if jobs.size == 1 {
    rows = lay_out_jurors(jobs[0].batch, jobs[0].waits, jobs[0].layout)
    write(rows.placed)
    return [rows.unplaced]
  }

  (all_unplaced, _) = cores.fold_stream(
    jobs,
    (edit left) => left.pop_front(),
    :in_order,
    List<List<u8>>(),
    (take job) => lay_out_jurors(job.batch, job.waits, job.layout),
    (edit unplaced, take rows) => {
      write(rows.placed)
      unplaced.push(take rows.unplaced)
    },
  )

  all_unplaced
}

pub fn write(bytes: [u8]) {
  claim if succeeds { io.printed() == bytes }

  io.with_stdout(add => add(bytes))
}

fn title(name: Str, row_count: Int, headings: Str) -> Text {
  if row_count == 0 { "{name}: 0\n" } else { "{name}: {row_count}\n{headings}\n" }
}

spec fn Layout.is_for(self, roll: Roll) -> Bool {
  @week_count == roll.capacities.size
    and every number, batch in roll.batches { @has_room_for(batch, roll.waits[number]) }
}

fn Layout.of(roll: Roll, filled: [Int]) -> Layout {
  proved require filled.size == roll.capacities.size
  proved require every week, count in filled { count == fill(roll.placements(), week) }

  claim result.is_for(roll)

  has_unplaced = filled.sum() < roll.size()
  last_given = filled.find_last_where(count => count > 0) else -1
  proof fills_add_up(roll.placements(), filled)
  prove every number, batch in roll.batches {
    every row, asked in batch.asked.numbers {
      asked + roll.waits[number].numbers[row] <= last_given
        or (has_unplaced and asked + roll.waits[number].numbers[row] >= filled.size)
    }
  } by {
    row_is_placement(roll, number, row)
  }

  Layout {
    week_count: roll.capacities.size,
    asked: find_asked_width(roll, last_given, true),
    given: columns.width_of("Given", last_given + 1),
    unplaced_asked: if has_unplaced { find_asked_width(roll, Int.max_value(), false) } else { 1 },
  }
}

// Returns the width of the Asked column in one of the two tables, where nobody asked for a week
// after `bound`.
fn find_asked_width(roll: Roll, bound: Int, is_for_placed: Bool) -> Width {
  claim every number, batch in roll.batches {
    every row in 0..batch.asked.size {
      fits(shown_asked(roll, number, row, bound, is_for_placed), result)
    }
  }

  var width = columns.width_of("Asked", 0), widest = 99_999
  proof columns.powers_grow(5, width)

  // A batch is left as soon as it can't widen the column. Late ones have the most unplaced jurors.
  for number, batch in reverse roll.batches {
    invariant fits(widest, width)
    invariant every done in number..roll.batches.size {
      every row in 0..roll.batches[done].asked.size {
        shown_asked(roll, done, row, bound, is_for_placed) <= widest
      }
    }

    spec widest_before = widest
    for row in 0..batch.asked.size {
      invariant fits(widest, width) and widest >= widest_before
      invariant every done in 0..row {
        shown_asked(roll, number, done, bound, is_for_placed) <= widest
      }

      if min(batch.asked.largest, bound) < widest { break }
      asked = batch.asked.at(row)
      if asked >= widest
          and (asked + roll.waits[number].at(row) < roll.capacities.size) == is_for_placed {
        width = columns.width_of("Asked", asked + 1)
        widest = 10.checked_pow(width).map(power => power - 1) else Int.max_value()
      }
    }
  }

  width
}

simd fn lay_out_jurors(batch: Batch, waits: Packed, layout: Layout) -> Rows {
  proved require layout.has_room_for(batch, waits)

  claim result.lines.size == batch.asked.size
  claim layout.shows(batch, waits, result.lines, result.placed, result.unplaced)

  may_need_cleaning = printable.may_need_cleaning(batch.jurors.all_tails())

  // Cleaning can turn a byte into three.
  text_size = batch.jurors.most_bytes() * if may_need_cleaning { 3 } else { 1 }
  row_size = max(layout.asked + gap + layout.given, layout.unplaced_asked) + gap + 1
  var placed = List.filled(batch.asked.size * row_size + text_size + row_room, u8(0))
  var unplaced = List<u8>(), size: Size = 0

  // A row takes the short way if it's given a week below `quick_limit`, and its tail is short.
  (asked_width, given_width) = (min(layout.asked, 8), min(layout.given, 8))
  quick_limit = if max(layout.asked, layout.given) <= 8 and not may_need_cleaning {
    layout.week_count
  } else {
    0
  }

  var asked = [0; group_size], given = [0; group_size]
  var asked_words = [u64(0); group_size], given_words = [u64(0); group_size]
  edit out = placed[..]
  var group = batch.jurors.before_first_group()
  spec var lines: List<List<u8>> = []
  proof unfold layout.shows(batch, waits, [], [], [])
  while batch.jurors.next_group(edit group) {
    invariant batch.jurors.has_group(group) and lines.size == group.first + group.size
    invariant size <= out.size and layout.shows(batch, waits, lines, out[..size], unplaced)

    // The whole group's weeks are spelled at once. A row that goes the long way doesn't use these.
    batch.asked.unpack(group.first, edit asked)
    waits.unpack(group.first, edit given)
    spec its_waits = given
    for k in 0..group_size {
      invariant every later in k..group_size { given[later] == its_waits[later] }
      invariant every done in 0..k {
        given[done] == its_waits[done] + asked[done]
          and is_spelled(asked_words[done], asked[done] + 1, asked_width)
          and is_spelled(given_words[done], given[done] + 1, given_width)
      }

      given[k] += asked[k]
      asked_words[k] = columns.word(asked[k] + 1, asked_width)
      given_words[k] = columns.word(given[k] + 1, given_width)
    }

    prove every k in 0..group.size {
      asked[k] == batch.asked.numbers[group.first + k]
        and given[k] == asked[k] + waits.numbers[group.first + k]
        and 0 <= asked[k] <= given[k]
        and layout.has_room_for_weeks(asked[k], given[k])
    }

    var long_way =
      masks.bitmask_x64(k => (given[k] >= quick_limit) | (group.tail_sizes[k] > padding))
    var next: Size = 0
    loop {
      invariant next <= group.size and lines.size == group.first + next
      invariant size <= out.size and layout.shows(batch, waits, lines, out[..size], unplaced)
      invariant every k in 0..group_size {
        has_bit(long_way, k)
          == (k >= next and (given[k] >= quick_limit or group.tail_sizes[k] > padding))
      }

      stop = min(masks.first_set_bit(long_way), group.size)
      prove next <= stop
        and every k in next..stop { given[k] < quick_limit and group.tail_sizes[k] <= padding }
      for k in next..stop {
        invariant lines.size == group.first + k
        invariant size <= out.size and layout.shows(batch, waits, lines, out[..size], unplaced)

        spec (before, start) = (out[..size], size)
        size += write_short_row(
          edit out[size..size + row_room],
          asked_width,
          asked_words[k],
          given_width,
          given_words[k],
          batch.jurors,
          group,
          k,
        )
        spec line = out[start..size]
        proof short_row_is_line(
          layout,
          asked[k],
          given[k],
          asked_words[k],
          given_words[k],
          batch.jurors.names[group.first + k],
          line,
        )
        prove out[..size] == before + line
        proof one_more_line(layout, batch, waits, lines, before, unplaced, line)
        spec lines = lines + [line]
      }

      if stop == group.size { break }
      is_placed = given[stop] < layout.week_count
      spec before = out[..size]
      end = size + write_row(
        edit out[size..],
        layout,
        asked[stop],
        if is_placed { given[stop] } else { none },
        batch.jurors,
        group,
        stop,
        may_need_cleaning,
      )
      spec line = out[size..end]
      prove out[..size] == before and out[..end] == before + line
      proof one_more_line(layout, batch, waits, lines, before, unplaced, line)
      spec lines = lines + [line]

      // An unplaced juror's row is copied away, and the next row takes its room.
      if is_placed { size = end } else { unplaced.extend(out[size..end]) }
      (next, long_way) = (stop + 1, masks.clear_first_set_bit(long_way))
    }
  }

  placed.truncate(size)
  Rows { placed, unplaced, lines: proof_only(lines) }
}

// Writes a placed juror's row from the words for their weeks, and returns its size.
inline fn write_short_row(
  edit out: [u8],
  asked_width: NarrowWidth,
  asked_word: u64,
  given_width: NarrowWidth,
  given_word: u64,
  jurors: Jurors,
  group: Group,
  k: Int,
) -> Int {
  proved require jurors.has_group(group) and 0 <= k < group.size and group.tail_sizes[k] <= padding

  claim 0 <= result <= out.size
  claim out[..result]
    == first_bytes(asked_word, asked_width)
      + "  "
      + first_bytes(given_word, given_width)
      + "  "
      + jurors.names[group.first + k]
      + "\n"

  columns.write_word(edit out, 0, asked_width, asked_word)
  prove out[..asked_width + gap] == first_bytes(asked_word, asked_width) + "  "
  columns.write_word(edit out, asked_width + gap, given_width, given_word)
  start = asked_width + given_width + 2 * gap
  prove out[asked_width + gap..start] == first_bytes(given_word, given_width) + "  "
  spec weeks = out[..start]
  prove weeks
    == first_bytes(asked_word, asked_width) + "  " + first_bytes(given_word, given_width) + "  "
  end = start + jurors.write_short(group, k, edit out[start..])
  out[end] = '\n'
  prove out[..end + 1] == weeks + jurors.names[group.first + k] + "\n"
  end + 1
}

// Writes any juror's row, and returns its size.
inline fn write_row(
  edit out: [u8],
  layout: Layout,
  asked: Week,
  given: Week?,
  jurors: Jurors,
  group: Group,
  k: Int,
  may_need_cleaning: Bool,
) -> Int {
  proved require jurors.has_group(group) and 0 <= k < group.size
  proved require if given is some(week) {
    fits(asked + 1, layout.asked) and fits(week + 1, layout.given)
  } else {
    fits(asked + 1, layout.unplaced_asked)
  }

  claim 0 <= result <= out.size
  claim is_line(out[..result], layout.weeks_text(asked, given), jurors.names[group.first + k])

  spec (weeks, name) = (layout.weeks_text(asked, given), jurors.names[group.first + k])
  start = write_weeks(edit out, layout, asked, given)
  var end = start + jurors.write(group, k, edit out[start..])
  prove out[start..end] == name and out[..start] == weeks + "  "
  prove out[..end] == weeks + "  " + name
  if may_need_cleaning { end = clean_in_place(edit out, start, end) }
  out[end] = '\n'
  proof unfold is_line(out[..end + 1], weeks, name)
  end + 1
}

// Writes the columns of a placed or an unplaced juror's row, and returns where the name goes.
fn write_weeks(edit out: [u8], layout: Layout, asked: Week, given: Week?) -> Size {
  proved require if given is some(week) {
    fits(asked + 1, layout.asked) and fits(week + 1, layout.given)
  } else {
    fits(asked + 1, layout.unplaced_asked)
  }

  claim result <= out.size and out[..result] == layout.weeks_text(asked, given) + "  "

  width = if given is none { layout.unplaced_asked } else { layout.asked }
  columns.write(edit out, 0, width, asked + 1)
  week = given else return width + gap
  columns.write(edit out, width + gap, layout.given, week + 1)
  width + layout.given + 2 * gap
}

// Returns where the name now ends. If nothing is left of it, the gap before it goes too.
fn clean_in_place(edit out: [u8], start: Size, end: Size) -> Size {
  require gap <= start <= end <= out.size

  claim result <= out.size
  claim out[..result] == (old out)[..end]
    or (printable.clean((old out)[start..end]) is some(cleaned)
      and out[..result]
        == if cleaned.is_empty() { (old out)[..start - gap] } else { (old out)[..start] + cleaned })

  if not printable.may_need_cleaning(out[start..end + 2]) { return end }
  name = printable.clean(out[start..end]) else panic("a juror is UTF-8")
  out[start..start + name.size].copy_from(name)
  if name.is_empty() { start - gap } else { start + name.size }
}

type WeekWidths = [Width; 4]

// A week's number, its capacity, its fill and its spare seats.
spec fn week_numbers(capacities: [Seats], filled: [Int], week: Int) -> [Int] {
  (capacity, count) = (capacities.get(week) else 0, filled.get(week) else 0)
  [week + 1, capacity, count, capacity - count]
}

spec fn week_line(widths: WeekWidths, numbers: [Int]) -> [u8] {
  require numbers.size == 4

  cell(numbers[0], widths[0])
    + cell(numbers[1], widths[1])
    + cell(numbers[2], widths[2])
    + aligned(numbers[3], widths[3])
    + "\n"
}

spec fn week_lines(
  capacities: [Seats],
  filled: [Int],
  widths: WeekWidths,
  from: Int,
  until: Int,
) -> [u8] {
  range_list(from, until)
    .flat_map(week => week_line(widths, week_numbers(capacities, filled, week)))
}

fn print_weeks(capacities: [Seats], filled: [Int]) {
  proved require are_fills(capacities, filled)

  claim if succeeds {
    any week_widths(_, _) returned widths {
      io.printed()
        == weeks_title(capacities.size, widths)
          + week_lines(capacities, filled, widths, 0, capacities.size)
    }
  }

  widths = week_widths(capacities, filled)
  write(weeks_title(capacities.size, widths))
  pieces = parallel.filled_by(capacities.size.ceil_div(weeks_per_piece), piece => {
    first = piece * weeks_per_piece
    lay_out_weeks(capacities, filled, widths, first, min(first + weeks_per_piece, capacities.size))
  })

  for number, piece in pieces {
    invariant io.printed()
      == weeks_title(capacities.size, widths)
        + week_lines(capacities, filled, widths, 0, min(number * weeks_per_piece, capacities.size))

    proof week_lines_join(
      capacities,
      filled,
      widths,
      number * weeks_per_piece,
      min((number + 1) * weeks_per_piece, capacities.size),
    )
    write(piece)
  }
}

fn week_widths(capacities: [Seats], filled: [Int]) -> WeekWidths {
  proved require are_fills(capacities, filled)

  claim every week in 0..capacities.size { all_fit(week_numbers(capacities, filled, week), result) }

  spare = List.filled_by(capacities.size, week => capacities[week] - filled[week])
  [
    columns.width_of(week_headings[0], capacities.size),
    columns.width_of(week_headings[1], capacities.max() else 0),
    columns.width_of(week_headings[2], filled.max() else 0),
    columns.width_of(week_headings[3], spare.max() else 0),
  ]
}

fn weeks_title(week_count: Size, widths: WeekWidths) -> Text {
  headings = List.filled_by(4, column => week_headings[column].pad_start(widths[column]))
  "\n" + title("Weeks", week_count, headings.join("  "))
}

fn lay_out_weeks(
  capacities: [Seats],
  filled: [Int],
  widths: WeekWidths,
  from: Size,
  until: Size,
) -> List<u8> {
  proved require from <= until <= capacities.size
  proved require every week in 0..capacities.size {
    all_fit(week_numbers(capacities, filled, week), widths)
  }

  claim result == week_lines(capacities, filled, widths, from, until)

  row_size = widths[0] + widths[1] + widths[2] + widths[3] + 3 * gap + 1
  var out = List.filled((until - from) * row_size + row_room, u8(0)), size: Size = 0
  for week in from..until {
    invariant size <= out.size and out[..size] == week_lines(capacities, filled, widths, from, week)

    numbers = [week + 1, capacities[week], filled[week], capacities[week] - filled[week]]
    prove numbers == week_numbers(capacities, filled, week)
    spec (before, start) = (out[..size], size)
    size += write_week(edit out[size..], widths, numbers)
    prove out[..size] == before + out[start..size]
  }

  out.truncate(size)
  out
}

// Writes a week's row, and returns its size.
inline fn write_week(edit out: [u8], widths: WeekWidths, numbers: [Int; 4]) -> Size {
  proved require all_fit(numbers, widths)

  claim result <= out.size and out[..result] == week_line(widths, numbers)

  var at: Size = 0
  for column, number in numbers {
    invariant at <= out.size
      and out[..at] == range_list(0, column)
        .flat_map(done => cell(numbers.get(done) else 0, widths.get(done) else 0))

    columns.write(edit out, at, widths[column], number)
    at += widths[column] + gap
  }

  prove out[..at]
    == cell(numbers[0], widths[0])
      + cell(numbers[1], widths[1])
      + cell(numbers[2], widths[2])
      + cell(numbers[3], widths[3])
  out[at - gap] = '\n'
  at - gap + 1
}
