// Lemmas about the court's rules.
part of calendar

// Placing more jurors in the seats that are left is the same as placing them all in one list.
pub proof fn schedules_join(
  capacities: [Seats],
  requests: [Week],
  placements: [Week?],
  left: [Seats],
  more_requests: [Week],
  more_placements: [Week?],
  spare: [Seats],
) {
  require is_schedule(capacities, requests, placements, left)
  require is_schedule(left, more_requests, more_placements, spare)

  claim is_schedule(capacities, requests + more_requests, placements + more_placements, spare)

  all = placements + more_placements
  prove every turn in 0..requests.size { all[..turn] == placements[..turn] }
  prove every turn, asked in more_requests {
    is_earliest(capacities, all[..placements.size + turn], asked, more_placements[turn])
  } by {
    prove all[..placements.size + turn] == placements + more_placements[..turn]
    prove every week in 0..capacities.size {
      has_room(capacities, placements + more_placements[..turn], week)
        == has_room(left, more_placements[..turn], week)
    }
  }

  prove every turn, asked in requests + more_requests {
    is_earliest(capacities, all[..turn], asked, all[turn])
  } by {
    if turn >= requests.size {
      later = turn - requests.size
      prove is_earliest(
        capacities,
        all[..placements.size + later],
        more_requests[later],
        more_placements[later],
      )
    }
  }
}

// The rules leave no choice.
pub proof fn one_schedule(
  capacities: [Seats],
  requests: [Week],
  placements: [Week?],
  spare: [Seats],
  other_placements: [Week?],
  other_spare: [Seats],
) {
  require is_schedule(capacities, requests, placements, spare)
  require is_schedule(capacities, requests, other_placements, other_spare)

  claim placements == other_placements and spare == other_spare

  prove every turn in 0..=requests.size { placements[..turn] == other_placements[..turn] } by {
    if turn > 0 {
      one_earliest(
        capacities,
        placements[..turn - 1],
        requests[turn - 1],
        placements[turn - 1],
        other_placements[turn - 1],
      )
    }
  }

  prove placements[..requests.size] == other_placements[..requests.size]
}

proof fn one_earliest(capacities: [Seats], earlier: [Week?], asked: Week, a: Week?, b: Week?) {
  require is_earliest(capacities, earlier, asked, a), is_earliest(capacities, earlier, asked, b)

  claim a == b
}

pub proof fn waits_join(
  week_count: Size,
  requests: [Int],
  waits: [Int],
  more_requests: [Int],
  more_waits: [Int],
) {
  require waits.size == requests.size

  claim weeks_after(week_count, requests + more_requests, waits + more_waits)
    == weeks_after(week_count, requests, waits) + weeks_after(week_count, more_requests, more_waits)
}
