import random
import ./made_up { FewSeats, NearWeek }

test "a full week sends jurors on to the next one with room" {
  expect make(each(Method.all), [1, 0, 2, 1], [0, 0, 1, 0])
    == Schedule { placements: [0, 2, 2, 3], spare: [0, 0, 0, 0] }
}

test "an earlier request keeps its seat, even from a juror who asked for just that week" {
  expect make(each(Method.all), [0, 1, 1], [0, 1]).placements == [1, 2]
}

test "a juror is unplaced rather than moved to an earlier week" {
  expect make(each(Method.all), [5, 1], [1, 1, 0])
    == Schedule { placements: [1, none, 0], spare: [4, 0] }
}

test "empty lists, and the largest numbers" {
  most = Int.max_value()
  expect make(each(Method.all), [], [0]) == Schedule { placements: [none], spare: [] }
  expect make(each(Method.all), [3], []) == Schedule { placements: [], spare: [3] }
  expect make(each(Method.all), [most], [most, 1, 0])
    == Schedule { placements: [none, none, 0], spare: [most - 1] }
}

// The model lays out every seat in the order of the weeks, and hands them out one at a time.
test "matches a model that hands out seats" (capacities: List<FewSeats>, requests: List<NearWeek>) {
  var seats = List<Week>(), expected = List<Week?>()
  for week, capacity in capacities { seats.grow_by(capacity, week) }
  for asked in requests {
    position = seats.find_where(week => week >= asked)
    expected.push(position.map(at => seats.remove(at)))
  }

  schedule = make(each(Method.all), capacities.map(n => Seats(n)), requests.map(n => Week(n)))
  expect schedule.placements == expected
  for week in 0..capacities.size {
    expect schedule.spare[week] == seats.count(left => left == week)
  }
}

// Generated lists are too short to give the tree a second level, and these reach its third.
type WeekCount = Int where 1 <= it <= 5000

test "the tree agrees with the scan on long calendars" (week_count: WeekCount, seed: u32) {
  var rng = random.new(seed)
  gap = 1 + rng.below(week_count)
  capacities = List.filled_by(week_count, _ => Seats(if rng.below(gap) == 0 { 2 } else { 0 }))
  requests = List.filled_by(100, _ => Week(rng.below(week_count + 1)))
  expect make(:tree, capacities, requests) == make(:scan, capacities, requests)
}

// The tree counts seats, and unplaced jurors, 255 at a time.
test "a large week fills exactly, and so does the one after it" {
  capacity = each(254, 255, 256, 510, 511)
  requests = List.filled(1400, Week(0))
  expect make(:tree, [capacity, 0, 256], requests) == make(:scan, [capacity, 0, 256], requests)
}
