import random

// This is more than made_up.FewSeats, so that seats are still left after a batch of 64.
type SomeSeats = Int where 0 <= it <= 9

// The model lays out every seat in the order of the weeks, and hands them out one at a time.
test "batches of any size match a model that hands out seats" (
  capacities: List<SomeSeats>,
  seed: u32,
) {
  var seats = List<Week>(), rng = random.new(seed)
  for week, capacity in capacities { seats.grow_by(capacity, week) }

  var builder = RosterBuilder.new(each(Method.all), capacities.map(n => Seats(n)))
  for number in 0..6 {
    weeks =
      List.filled_by([0, 1, 3, 8, 64, 65][rng.below(6)], _ => Week(rng.below(capacities.size + 2)))
    builder.add(Batch.of(weeks.map(_ => "J"), weeks, List.filled_by(weeks.size, row => row)))
    for row, asked in weeks {
      given = asked + builder.roster.waits[number].at(row)
      expected = seats.find_where(week => week >= asked).map(at => seats.remove(at))
      expect if given < capacities.size { expected == given } else { expected is none }
    }
  }

  expect builder.filled()
    == List.filled_by(capacities.size, week => capacities[week] - seats.count(left => left == week))
}
