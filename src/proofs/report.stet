// The terms and lemmas that the report's proofs use.
part of report

spec fn is_spelled(word: u64, number: Int, width: Int) -> Bool {
  not fits(number, width) or word_starts_with(word, aligned(number, width))
}

spec fn first_bytes(word: u64, count: NarrowWidth) -> [u8] {
  claim result.size == count and word_starts_with(word, result)

  range_list(0, count).map(at => byte_of(word, at.clamp(0, 7)))
}

proof fn short_row_is_line(
  layout: Layout,
  asked: Int,
  given: Week,
  asked_word: u64,
  given_word: u64,
  name: [u8],
  line: [u8],
) {
  require layout.asked <= 8,
    layout.given <= 8,
    fits(asked + 1, layout.asked),
    fits(given + 1, layout.given)
  require is_spelled(asked_word, asked + 1, layout.asked),
    is_spelled(given_word, given + 1, layout.given)
  require line
    == first_bytes(asked_word, layout.asked)
      + "  "
      + first_bytes(given_word, layout.given)
      + "  "
      + name
      + "\n"

  claim is_line(line, layout.weeks_text(asked, given), name)

  columns.fits_by_size(asked + 1, layout.asked)
}

proof fn one_more_line(
  layout: Layout,
  batch: Batch,
  waits: Packed,
  lines: [List<u8>],
  placed: [u8],
  unplaced: [u8],
  line: [u8],
) {
  require layout.shows(batch, waits, lines, placed, unplaced),
    lines.size < batch.asked.size,
    waits.size == batch.asked.size

  spec asked = batch.asked.numbers[lines.size]
  spec given = calendar.week_after(layout.week_count, asked, waits.numbers[lines.size])

  require is_line(line, layout.weeks_text(asked, given), batch.jurors.names[lines.size])

  claim if given is none {
    layout.shows(batch, waits, lines + [line], placed, unplaced + line)
  } else {
    layout.shows(batch, waits, lines + [line], placed + line, unplaced)
  }
}

// The number that this row has in one table's Asked column, or 0 if it has none within the bound.
spec fn shown_asked(roster: Roster, number: Int, row: Int, bound: Int, is_for_placed: Bool) -> Int {
  require 0 <= number < roster.batches.size, 0 <= row < roster.batches[number].asked.size

  asked = roster.batches[number].asked.numbers[row]
  is_placed = asked + roster.waits[number].numbers[row] < roster.capacities.size
  if is_placed == is_for_placed and asked <= bound { asked + 1 } else { 0 }
}

proof fn row_is_placement(whole: Roster, number: Int, row: Int) {
  require 0 <= number < whole.batches.size, 0 <= row < whole.batches[number].asked.size

  spec placed = calendar.week_after(
    whole.capacities.size,
    whole.batches[number].asked.numbers[row],
    whole.waits[number].numbers[row],
  )
  claim whole.placements().has(placed)
  claim if placed is some(week) { fill(whole.placements(), week) > 0 }

  roster.batches_have_the_placements(whole)
  prove whole.placements_in(number)[row] == placed
  prove range_list(0, whole.batches.size)[number] == number
}

proof fn fills_add_up(placements: [Week?], filled: [Int]) {
  require every week, count in filled { count == fill(placements, week) }

  claim filled.sum() == placements.count(placed => placed is some(week) and week < filled.size)

  if filled.size > 0 { fills_add_up(placements, filled[..filled.size - 1]) }
}

spec fn are_fills(capacities: [Seats], filled: [Int]) -> Bool {
  filled.size == capacities.size and every week, count in filled { 0 <= count <= capacities[week] }
}

spec fn all_fit(numbers: [Int], widths: WeekWidths) -> Bool {
  numbers.size == 4 and every column, number in numbers { fits(number, widths[column]) }
}

proof fn week_lines_join(
  capacities: [Seats],
  filled: [Int],
  widths: WeekWidths,
  from: Int,
  until: Int,
) {
  require 0 <= from <= until

  claim week_lines(capacities, filled, widths, 0, until)
    == week_lines(capacities, filled, widths, 0, from)
      + week_lines(capacities, filled, widths, from, until)
}
