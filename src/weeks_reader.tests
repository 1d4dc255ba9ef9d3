import ./made_up
import ./plain
import ./problems { Invalid }

test "capacities are read in the order of the weeks" {
  expect read_capacities("week,capacity\n1,40\n2,0\n3,9223372036854775807\n")
    == [40, 0, Int.max_value()]
  expect read_capacities("week,capacity\n") == []
}

test "the calendar can't skip or repeat a week" {
  week = each("1", "3", "0", "two", "")
  expect read_capacities("week,capacity\n1,5\n{week},5\n") fails Invalid {
    line: 3,
    problem: :unexpected_week(2),
  }
}

test "a capacity is a whole number that isn't negative" {
  capacity = each("-1", "1.5", "", "many", "9223372036854775808")
  expect read_capacities("week,capacity\n1,{capacity}\n") fails Invalid {
    line: 2,
    problem: :bad_capacity,
  }
}

test "made-up calendars are read as the plain version reads them" (seed: u32) {
  for number in 0..10 {
    text = made_up.weeks_file(10 * Int(seed) + number)
    plain.expect_same_reading(() => plain.read_capacities(text), () => read_capacities(text))
  }
}

test "however a calendar is written, the same capacities are read" (
  seed: u32,
  capacities: List<Seats>,
) {
  rows = List.filled_by(capacities.size, week => ("{week + 1}", "{capacities[week]}"))
  expect read_capacities(made_up.valid_file(seed, [("week", "Capacity")] + rows)) == capacities
}
