test "a full week sends jurors on to the next one with room" {
  expect make([1, 0, 2, 1], [0, 0, 1, 0])
    == Schedule { placements: [0, 2, 2, 3], spare: [0, 0, 0, 0] }
}

test "an earlier request keeps its seat, even from a juror who asked for just that week" {
  expect make([0, 1, 1], [0, 1]).placements == [1, 2]
}

test "a juror is unplaced rather than moved to an earlier week" {
  expect make([5, 1], [1, 1, 0]) == Schedule { placements: [1, none, 0], spare: [4, 0] }
}

test "empty lists, and the largest numbers" {
  most = Int.max_value()
  expect make([], [0]) == Schedule { placements: [none], spare: [] }
  expect make([3], []) == Schedule { placements: [], spare: [3] }
  expect make([most], [most, 1, 0]) == Schedule { placements: [none, none, 0], spare: [most - 1] }
}

// Small numbers make jurors compete for the same weeks.
type FewSeats = Int where 0 <= it <= 3
type NearWeek = Int where 0 <= it <= 8

// The model lays out every seat in the order of the weeks, and hands them out one at a time.
test "matches a model that hands out seats" (capacities: List<FewSeats>, requests: List<NearWeek>) {
  var seats = List<Week>(), expected = List<Week?>()
  for week, capacity in capacities { seats.grow_by(capacity, week) }
  for asked in requests {
    position = seats.find_where(week => week >= asked)
    expected.push(position.map(at => seats.remove(at)))
  }

  schedule = make(capacities.map(n => Seats(n)), requests.map(n => Week(n)))
  expect schedule.placements == expected
  for week in 0..capacities.size {
    expect schedule.spare[week] == seats.count(left => left == week)
  }
}
