// Lemmas about the court's rules.
part of calendar

// Placing more jurors in the seats that are left is the same as placing them all in one list.
pub proof fn schedules_join(
  capacities: [Seats],
  requests: [Week],
  placements: [Week?],
  left: [Seats],
  more_requests: [Week],
  more_placements: [Week?],
  spare: [Seats],
) {
  require is_schedule(capacities, requests, placements, left)
  require is_schedule(left, more_requests, more_placements, spare)

  claim is_schedule(capacities, requests + more_requests, placements + more_placements, spare)
}

// The rules leave no choice.
pub proof fn one_schedule(
  capacities: [Seats],
  requests: [Week],
  placements: [Week?],
  spare: [Seats],
  other_placements: [Week?],
  other_spare: [Seats],
) {
  require is_schedule(capacities, requests, placements, spare)
  require is_schedule(capacities, requests, other_placements, other_spare)

  claim placements == other_placements and spare == other_spare

  prove every turn in 0..=requests.size { placements[..turn] == other_placements[..turn] }
}

pub proof fn waits_join(
  week_count: Size,
  requests: [Int],
  waits: [Int],
  more_requests: [Int],
  more_waits: [Int],
) {
  require waits.size == requests.size

  claim weeks_after(week_count, requests + more_requests, waits + more_waits)
    == weeks_after(week_count, requests, waits) + weeks_after(week_count, more_requests, more_waits)
}
