import ./roster_builder { RosterBuilder }
import ./schedule

// Places each list of weeks as a batch, in a calendar that has one seat in each of the `open`
// weeks.
fn layout_for(week_count: Size, open: [Int], batches: [List<Int>]) -> Layout {
  var capacities = List.filled(week_count, Seats(0))
  for week in open { capacities[week - 1] = 1 }
  var builder = RosterBuilder.new(schedule.Method.tree, capacities)
  for weeks in batches {
    builder.add(
      Batch.of(weeks.map(_ => "J"), weeks.map(week => week - 1), List.filled_by(weeks.size, n => n))
    )
  }

  Layout.of(builder.roster, builder.filled())
}

test "each column is as wide as the widest number that's in its own table" {
  expect layout_for(100_000, [100_000], [[99_999], [100_000]])
    == Layout { week_count: 100_000, asked: 5, given: 6, unplaced_asked: 6 }
  expect layout_for(100_000, [100_000], [[100_000], [99_999]])
    == Layout { week_count: 100_000, asked: 6, given: 6, unplaced_asked: 5 }
  expect layout_for(100_000, [99_999, 100_000], [[1, 9_999_999, 10_000_000], [1_000_000]])
    == Layout { week_count: 100_000, asked: 5, given: 5, unplaced_asked: 8 }
}

test "weeks of eight digits or more are laid out" {
  width = each(8, 9)
  last = 10.pow(width) - 1
  batch = Batch.of(["7 Ana", "Bo"], [4, last], [2, 3])
  layout = Layout { week_count: last, asked: 5, given: width, unplaced_asked: width + 1 }
  rows = lay_out_jurors(batch, Packed.of([last - 5, 0]), layout)
  expect rows.placed.utf8() == "    5  {last}  7 Ana\n"
  expect rows.unplaced.utf8() == "{last + 1}  Bo\n"
}
