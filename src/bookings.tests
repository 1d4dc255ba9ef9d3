import ./made_up { FewSeats, NearWeek }

fn booked(asked: Week, week: Week) -> Entry { Entry { asked, booked: week } }

fn waiting(asked: Week) -> Entry { Entry { asked, booked: none } }

test "a booking stands though an earlier week has room, and before any turn above it" {
  expect update(each(Method.all), [1, 1, 1], [waiting(1), booked(0, 1)], 0)
    == Schedule { placements: [2, 1], spare: [1, 0, 0] }
}

test "a booking before the juror's week lapses, and leaves its seat to one below it" {
  expect update(each(Method.all), [1, 1], [booked(1, 0), booked(0, 0)], each(0, 1)).placements
    == [1, 0]
}

test "a booking is lost if its week is full or past the horizon" {
  entries = [booked(0, 1), booked(0, 1), booked(0, 2)]
  expect update(each(Method.all), [1, 1], entries, 0).placements == [1, 0, none]
}

test "nobody is sent to a week that's over, but a booking there stands" {
  entries = [waiting(0), booked(0, 0)]
  expect update(each(Method.all), [2, 1], entries, 1).placements == [1, 0]
  expect update(each(Method.all), [2, 1], entries, each(2, Int.max_value())).placements == [none, 0]
}

test "a booking that's over has to fit" {
  expect update(:tree, [1, 5], [booked(0, 0), booked(0, 0), booked(0, 0)], 1) fails AlreadyServed {
    row: 1,
  }

  expect update(:tree, [1], [booked(0, 3)], 4) fails AlreadyServed { row: 0 }
  expect update(:tree, [1], [booked(0, 3)], 3).placements == [none]
}

test "a turn passes over the held seats, which stay spare" {
  entries = [waiting(0), waiting(0), waiting(0), waiting(0)]
  expect update(each(Method.all), [3, 1, 0, 2], entries, 0, hold: 1)
    == Schedule { placements: [0, 0, 3, none], spare: [1, 1, 0, 1] }
}

test "a booking stands in a held seat, even in a week that's over" {
  entries = [waiting(0), booked(0, 0), booked(0, 0), booked(0, 1)]
  expect update(each(Method.all), [2, 2], entries, each(0, 1, 2), hold: each(1, 2, Int.max_value()))
    == Schedule { placements: [none, 0, 0, 1], spare: [0, 1] }
}

test "a juror whose booking lapses or is lost isn't handed a held seat" {
  entries = [booked(0, 0), booked(0, 0), booked(1, 0)]
  expect update(each(Method.all), [1, 2], entries, 0, hold: 1).placements == [0, 1, none]
}

test "the largest week offers what the largest holds leave" {
  most = Int.max_value()
  expect update(each(Method.all), [most], [waiting(0), waiting(0)], 0, hold: most - 1)
    == Schedule { placements: [0, none], spare: [most - 1] }
}

type Seat { week: Week, is_held: Bool }

// The model lays out every seat in the order of the weeks, and hands them out one at a time. It
// numbers each week's seats from 1, and those with the highest numbers are the held ones.
test "matches a model that hands out seats, and a second update moves nobody" (
  few_seats: List<FewSeats>,
  rows: List<(NearWeek, NearWeek?)>,
  from: NearWeek,
) {
  (method, hold, capacities) = (each(Method.all), each(0, 1, 2), few_seats.map(n => Seats(n)))
  entries = rows.map(((asked, told)) => Entry { asked, booked: told.map(week => Week(week)) })
  var seats = List<Seat>(), expected = List<Week?>.filled(entries.size, none)
  for week, capacity in capacities {
    for number in 1..=capacity { seats.push(Seat { week, is_held: number > capacity - hold }) }
  }

  for row, entry in entries {
    if entry.booked is some(week) and week >= entry.asked {
      expected[row] = seats.find_where(seat => seat.week == week).map(at => seats.remove(at).week)
      if expected[row] is none and week < from {
        expect update(method, capacities, entries, from, hold) fails AlreadyServed { row: _ }
        return
      }
    }
  }

  for row, entry in entries {
    if expected[row] is not none { continue }
    position = seats.find_where(seat => seat.week >= max(entry.asked, from) and not seat.is_held)
    expected[row] = position.map(at => seats.remove(at).week)
  }

  updated = update(method, capacities, entries, from, hold)
  expect updated.placements == expected
  for week, spare in updated.spare { expect spare == seats.count(left => left.week == week) }

  told = List.filled_by(entries.size, row => Entry { ..entries[row], booked: expected[row] })
  for again in hold..=3 {
    expect update(method, capacities, told, from, again) == updated
  }
}
