// The terms and lemmas that the report's proofs use.
part of report

spec fn is_spelled(word: u64, number: Int, width: Int) -> Bool {
  not fits(number, width) or word_starts_with(word, aligned(number, width))
}

spec fn first_bytes(word: u64, count: NarrowWidth) -> [u8] {
  claim result.size == count and word_starts_with(word, result)

  range_list(0, count).map(at => byte_of(word, at.clamp(0, 7)))
}

proof fn short_row_is_line(
  layout: Layout,
  asked: Int,
  given: Week,
  asked_word: u64,
  given_word: u64,
  name: [u8],
  line: [u8],
) {
  require layout.asked <= 8,
    layout.given <= 8,
    fits(asked + 1, layout.asked),
    fits(given + 1, layout.given)
  require is_spelled(asked_word, asked + 1, layout.asked),
    is_spelled(given_word, given + 1, layout.given)
  require line
    == first_bytes(asked_word, layout.asked)
      + "  "
      + first_bytes(given_word, layout.given)
      + "  "
      + name
      + "\n"

  claim is_line(line, layout.weeks_text(asked, given), name)

  columns.fits_by_size(asked + 1, layout.asked)
  columns.fits_by_size(given + 1, layout.given)
  prove first_bytes(asked_word, layout.asked) == aligned(asked + 1, layout.asked)
  prove first_bytes(given_word, layout.given) == aligned(given + 1, layout.given)
  unfold is_line(line, layout.weeks_text(asked, given), name)
}

proof fn one_more_line(
  layout: Layout,
  batch: Batch,
  waits: Packed,
  lines: [List<u8>],
  placed: [u8],
  unplaced: [u8],
  line: [u8],
) {
  require layout.shows(batch, waits, lines, placed, unplaced),
    lines.size < batch.asked.size,
    waits.size == batch.asked.size

  spec asked = batch.asked.numbers[lines.size]
  spec given = calendar.week_after(layout.week_count, asked, waits.numbers[lines.size])

  require is_line(line, layout.weeks_text(asked, given), batch.jurors.names[lines.size])

  claim if given is none {
    layout.shows(batch, waits, lines + [line], placed, unplaced + line)
  } else {
    layout.shows(batch, waits, lines + [line], placed + line, unplaced)
  }

  prove (lines + [line])[..lines.size] == lines
  unfold layout.shows(batch, waits, lines, placed, unplaced)
  unfold layout.shows(batch, waits, lines + [line], placed, unplaced + line)
  unfold layout.shows(batch, waits, lines + [line], placed + line, unplaced)
}
