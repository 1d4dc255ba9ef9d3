// Lemmas that put what `Seating.place_group` claims in the terms of the court's rules.
part of skip

proof fn group_is_schedule(
  before: Seating,
  requests: [Week],
  asked: [Int],
  given: [Int],
  waits: [Int],
  after: Seating,
) {
  require after.week_count == before.week_count
  require asked.size == requests.size, given.size == requests.size, waits.size == requests.size
  require every turn, from in asked {
    from == min(requests[turn], before.week_count)
      and waits[turn] == given[turn] - from
      and before.is_earliest(given[..turn], from, given[turn])
  }

  require every week in 0..before.week_count {
    after.seats_left(week) == before.seats_left(week) - count_given(given, week)
  }

  claim is_schedule(
    before.all_spare(),
    requests,
    weeks_after(before.week_count, requests, waits),
    after.all_spare(),
  )

  placements = weeks_after(before.week_count, requests, waits)
  prove every turn, from in requests {
    is_earliest(before.all_spare(), placements[..turn], from, placements[turn])
  } by {
    counts_are_fills(placements[..turn], given[..turn], before.week_count)
  }

  counts_are_fills(placements, given, before.week_count)
}

spec fn are_given(placements: [Week?], given: [Int], week_count: Int) -> Bool {
  placements.size == given.size and every turn, placed in placements {
    if placed is some(week) { given[turn] == week } else { given[turn] == week_count }
  }
}

proof fn counts_are_fills(placements: [Week?], given: [Int], week_count: Int) {
  require are_given(placements, given, week_count)

  claim every week in 0..week_count { fill(placements, week) == count_given(given, week) }

  if given.size > 0 {
    counts_are_fills(placements[..given.size - 1], given[..given.size - 1], week_count)
  }
}
