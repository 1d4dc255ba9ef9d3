// Finds how wide the columns of the jurors' two tables have to be.
part of report

// The juror comes last in each row, so that one long name doesn't widen all the others.
data Layout { week_count: Size, asked: Width, given: Width, unplaced_asked: Width }

// Whether the columns are wide enough for every juror's weeks.
spec fn Layout.has_room_for(self, batch: Batch, waits: Packed) -> Bool {
  waits.size == batch.asked.size and every row, asked in batch.asked.numbers {
    @has_room_for_weeks(asked, asked + waits.numbers[row])
  }
}

spec fn Layout.has_room_for_weeks(self, asked: Int, given: Int) -> Bool {
  if given < @week_count {
    fits(asked + 1, @asked) and fits(given + 1, @given)
  } else {
    fits(asked + 1, @unplaced_asked)
  }
}

spec fn Layout.is_for(self, roster: Roster) -> Bool {
  @week_count == roster.capacities.size
    and every number, batch in roster.batches { @has_room_for(batch, roster.waits[number]) }
}

fn Layout.of(roster: Roster, filled: [Int]) -> Layout {
  proved require filled.size == roster.capacities.size
  proved require every week, count in filled { count == fill(roster.placements(), week) }

  claim result.is_for(roster)

  has_unplaced = filled.sum() < roster.size()
  last_given = filled.find_last_where(count => count > 0) else -1
  proof fills_add_up(roster.placements(), filled)
  prove every number, batch in roster.batches {
    every row, asked in batch.asked.numbers {
      asked + roster.waits[number].numbers[row] <= last_given
        or (has_unplaced and asked + roster.waits[number].numbers[row] >= filled.size)
    }
  } by {
    row_is_placement(roster, number, row)
  }

  Layout {
    week_count: roster.capacities.size,
    asked: find_asked_width(roster, last_given, true),
    given: columns.width_of("Given", last_given + 1),
    unplaced_asked: if has_unplaced { find_asked_width(roster, Int.max_value(), false) } else { 1 },
  }
}

// Returns the width of the Asked column in one of the two tables, where nobody asked for a week
// after `bound`.
fn find_asked_width(roster: Roster, bound: Int, is_for_placed: Bool) -> Width {
  claim every number, batch in roster.batches {
    every row in 0..batch.asked.size {
      fits(shown_asked(roster, number, row, bound, is_for_placed), result)
    }
  }

  var width = columns.width_of("Asked", 0), widest = 99_999

  // A batch is left as soon as it can't widen the column. Late ones have the most unplaced jurors.
  for number, batch in reverse roster.batches {
    invariant every done in number..roster.batches.size {
      every row in 0..roster.batches[done].asked.size {
        shown_asked(roster, done, row, bound, is_for_placed) <= widest
      }
    }

    spec widest_before = widest
    for row in 0..batch.asked.size {
      invariant fits(widest, width) and widest >= widest_before
      invariant every done in 0..row {
        shown_asked(roster, number, done, bound, is_for_placed) <= widest
      }

      if min(batch.asked.largest, bound) < widest { break }
      asked = batch.asked.at(row)
      if asked >= widest
          and (asked + roster.waits[number].at(row) < roster.capacities.size) == is_for_placed {
        width = columns.width_of("Asked", asked + 1)
        widest = 10.checked_pow(width).map(power => power - 1) else Int.max_value()
      }
    }
  }

  width
}
