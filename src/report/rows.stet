// Lays out a batch's rows of the two tables of jurors.
part of report

data Rows {
  placed: List<u8>,
  unplaced: List<u8>,
  lines: ProofOnly<List<List<u8>>>,  // Each juror's row, whichever table it's in.
}

// Whether there's a line for each juror so far, and each is in just the table that it belongs in.
spec fn Layout.shows(
  self,
  batch: Batch,
  waits: Packed,
  lines: [List<u8>],
  placed: [u8],
  unplaced: [u8],
) -> Bool {
  opaque

  placements = weeks_after(@week_count, batch.asked.numbers, waits.numbers)
  lines.size <= min(placements.size, batch.jurors.names.size)
    and (every row, line in lines {
      is_line(line, @weeks_text(batch.asked.numbers[row], placements[row]), batch.jurors.names[row])
    })
    and placed == table_of(lines, placements, true)
    and unplaced == table_of(lines, placements, false)
}

// The report numbers the weeks from 1.
spec fn Layout.weeks_text(self, asked: Int, given: Week?) -> [u8] {
  week = given else return aligned(asked + 1, @unplaced_asked)
  aligned(asked + 1, @asked) + "  " + aligned(week + 1, @given)
}

// A name is shown as it is, or cleaned.
spec fn is_line(line: [u8], weeks: [u8], name: [u8]) -> Bool {
  opaque

  line == weeks + "  " + name + "\n"
    or (name.size <= Size.max_items()
      and printable.clean(name) is some(cleaned)
      and line == weeks + "  " + cleaned + "\n")
}

spec fn table_of(lines: [List<u8>], placements: [Week?], is_for_placed: Bool) -> [u8] {
  last = lines.last() else return []
  is_placed = placements.get(lines.size - 1) is some(some(_))
  table_of(lines[..lines.size - 1], placements, is_for_placed)
    + if is_placed == is_for_placed { last } else { [] }
}

simd fn lay_out_jurors(batch: Batch, waits: Packed, layout: Layout) -> Rows {
  proved require layout.has_room_for(batch, waits)

  claim result.lines.size == batch.asked.size
  claim layout.shows(batch, waits, result.lines, result.placed, result.unplaced)

  may_need_cleaning = printable.may_need_cleaning(batch.jurors.all_tails())

  // Cleaning can turn a byte into three.
  text_size = batch.jurors.most_bytes() * if may_need_cleaning { 3 } else { 1 }
  row_size = max(layout.asked + gap + layout.given, layout.unplaced_asked) + gap + 1
  var placed = List.filled(batch.asked.size * row_size + text_size + row_room, u8(0))
  var unplaced = List<u8>(), size: Size = 0

  // A row takes the short way if it's given a week below `quick_limit`, and its tail is short.
  (asked_width, given_width) = (min(layout.asked, 8), min(layout.given, 8))
  quick_limit = if max(layout.asked, layout.given) <= 8 and not may_need_cleaning {
    layout.week_count
  } else {
    0
  }

  var asked = [0; group_size], given = [0; group_size]
  var asked_words = [u64(0); group_size], given_words = [u64(0); group_size]
  edit out = placed[..]
  var group = batch.jurors.before_first_group()
  spec var lines: List<List<u8>> = []
  while batch.jurors.next_group(edit group) {
    invariant size <= out.size and layout.shows(batch, waits, lines, out[..size], unplaced)

    // The whole group's weeks are spelled at once. A row that goes the long way doesn't use these.
    batch.asked.unpack(group.first, edit asked)
    waits.unpack(group.first, edit given)
    spec its_waits = given
    for k in 0..group_size {
      invariant every done in 0..k {
        given[done] == its_waits[done] + asked[done]
          and is_spelled(asked_words[done], asked[done] + 1, asked_width)
          and is_spelled(given_words[done], given[done] + 1, given_width)
      }

      given[k] += asked[k]
      asked_words[k] = columns.word(asked[k] + 1, asked_width)
      given_words[k] = columns.word(given[k] + 1, given_width)
    }

    prove every k in 0..group.size {
      asked[k] == batch.asked.numbers[group.first + k]
        and given[k] == asked[k] + waits.numbers[group.first + k]
        and 0 <= asked[k] <= given[k]
        and layout.has_room_for_weeks(asked[k], given[k])
    }

    var long_way =
      masks.bitmask_x64(k => (given[k] >= quick_limit) | (group.tail_sizes[k] > padding))
    var next: Size = 0
    loop {
      invariant size <= out.size and layout.shows(batch, waits, lines, out[..size], unplaced)
      invariant every k in 0..group_size {
        has_bit(long_way, k)
          == (k >= next and (given[k] >= quick_limit or group.tail_sizes[k] > padding))
      }

      stop = min(masks.first_set_bit(long_way), group.size)
      prove next <= stop
        and every k in next..stop { given[k] < quick_limit and group.tail_sizes[k] <= padding }
      for k in next..stop {
        invariant lines.size == group.first + k
        invariant size <= out.size and layout.shows(batch, waits, lines, out[..size], unplaced)

        spec (before, start) = (out[..size], size)
        size += write_short_row(
          edit out[size..size + row_room],
          asked_width,
          asked_words[k],
          given_width,
          given_words[k],
          batch.jurors,
          group,
          k,
        )
        spec line = out[start..size]
        proof short_row_is_line(
          layout,
          asked[k],
          given[k],
          asked_words[k],
          given_words[k],
          batch.jurors.names[group.first + k],
          line,
        )
        proof one_more_line(layout, batch, waits, lines, before, unplaced, line)
        spec lines = lines + [line]
      }

      if stop == group.size { break }
      is_placed = given[stop] < layout.week_count
      spec before = out[..size]
      end = size + write_row(
        edit out[size..],
        layout,
        asked[stop],
        if is_placed { given[stop] } else { none },
        batch.jurors,
        group,
        stop,
        may_need_cleaning,
      )
      spec line = out[size..end]
      proof one_more_line(layout, batch, waits, lines, before, unplaced, line)
      spec lines = lines + [line]

      // An unplaced juror's row is copied away, and the next row takes its room.
      if is_placed { size = end } else { unplaced.extend(out[size..end]) }
      (next, long_way) = (stop + 1, masks.clear_first_set_bit(long_way))
    }
  }

  placed.truncate(size)
  Rows { placed, unplaced, lines: proof_only(lines) }
}

// Writes a placed juror's row from the words for their weeks, and returns its size.
inline fn write_short_row(
  edit out: [u8],
  asked_width: NarrowWidth,
  asked_word: u64,
  given_width: NarrowWidth,
  given_word: u64,
  jurors: Jurors,
  group: Group,
  k: Int,
) -> Int {
  proved require jurors.has_group(group) and 0 <= k < group.size and group.tail_sizes[k] <= padding

  claim 0 <= result <= out.size
  claim out[..result]
    == first_bytes(asked_word, asked_width)
      + "  "
      + first_bytes(given_word, given_width)
      + "  "
      + jurors.names[group.first + k]
      + "\n"

  columns.write_word(edit out, 0, asked_width, asked_word)
  columns.write_word(edit out, asked_width + gap, given_width, given_word)
  start = asked_width + given_width + 2 * gap
  end = start + jurors.write_short(group, k, edit out[start..])
  out[end] = '\n'
  end + 1
}

// Writes any juror's row, and returns its size.
inline fn write_row(
  edit out: [u8],
  layout: Layout,
  asked: Week,
  given: Week?,
  jurors: Jurors,
  group: Group,
  k: Int,
  may_need_cleaning: Bool,
) -> Int {
  proved require jurors.has_group(group) and 0 <= k < group.size
  proved require if given is some(week) {
    fits(asked + 1, layout.asked) and fits(week + 1, layout.given)
  } else {
    fits(asked + 1, layout.unplaced_asked)
  }

  claim 0 <= result <= out.size
  claim is_line(out[..result], layout.weeks_text(asked, given), jurors.names[group.first + k])

  spec (weeks, name) = (layout.weeks_text(asked, given), jurors.names[group.first + k])
  start = write_weeks(edit out, layout, asked, given)
  var end = start + jurors.write(group, k, edit out[start..])
  prove out[start..end] == name and out[..start] == weeks + "  "
  prove out[..end] == weeks + "  " + name
  if may_need_cleaning { end = clean_in_place(edit out, start, end) }
  out[end] = '\n'
  proof unfold is_line(out[..end + 1], weeks, name)
  end + 1
}

// Writes the columns of a placed or an unplaced juror's row, and returns where the name goes.
fn write_weeks(edit out: [u8], layout: Layout, asked: Week, given: Week?) -> Size {
  proved require if given is some(week) {
    fits(asked + 1, layout.asked) and fits(week + 1, layout.given)
  } else {
    fits(asked + 1, layout.unplaced_asked)
  }

  claim result <= out.size and out[..result] == layout.weeks_text(asked, given) + "  "

  width = if given is none { layout.unplaced_asked } else { layout.asked }
  columns.write(edit out, 0, width, asked + 1)
  week = given else return width + gap
  columns.write(edit out, width + gap, layout.given, week + 1)
  width + layout.given + 2 * gap
}

// Returns where the name now ends.
fn clean_in_place(edit out: [u8], start: Size, end: Size) -> Size {
  require start <= end <= out.size

  claim result <= out.size
  claim out[..result] == (old out)[..end]
    or (printable.clean((old out)[start..end]) is some(cleaned)
      and out[..result] == (old out)[..start] + cleaned)

  if not printable.may_need_cleaning(out[start..end + 2]) { return end }
  name = printable.clean(out[start..end]) else panic("a juror is UTF-8")
  out[start..start + name.size].copy_from(name)
  start + name.size
}
