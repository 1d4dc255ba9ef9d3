// How `update` places jurors. The bookings that stand keep their seats, and then the other jurors
// take turns, through schedule.stet, at the seats that are left, less any that are held back.
part proofs/bookings

import ./calendar { Seats, Week, fill, has_room, is_earliest }
import ./schedule { Method, Schedule }

// A row of the list: the week that the juror asked for, and any week that they've been told.
pub data Entry { asked: Week, booked: Week? }

// This row's booking doesn't fit, and it can't be moved, since its week is over.
pub data AlreadyServed { row: Size }

// The entry's booking if it stands, given those that stand above it.
spec fn standing_after(capacities: [Seats], above: [Week?], entry: Entry) -> Week? {
  week = try entry.booked
  if entry.asked <= week and has_room(capacities, above, week) { week } else { none }
}

// For each row, its booking if that stands.
pub spec fn standing(capacities: [Seats], entries: [Entry]) -> [Week?] {
  claim result.size == entries.size
  claim every row, entry in entries {
    result[row] == standing_after(capacities, result[..row], entry)
  }

  last = entries.last() else return []
  above = standing(capacities, entries[..entries.size - 1])
  above + [standing_after(capacities, above, last)]
}

// Whether the row has a booking before `from` that neither lapses nor stands.
pub spec fn loses_past_week(capacities: [Seats], entries: [Entry], from: Week, row: Int) -> Bool {
  0 <= row < entries.size
    and entries[row].booked is some(week)
    and entries[row].asked <= week < from
    and standing(capacities, entries)[row] is none
}

// For each week, how many jurors it may have before it offers no more seats.
pub spec fn on_offer(capacities: [Seats], hold: Seats) -> [Seats] {
  claim if hold == 0 { result == capacities }

  capacities.map(capacity => if capacity > hold { Seats(capacity - hold) } else { 0 })
}

// Whether nobody is before the week they asked for or outside the calendar, no week is overfilled,
// and the seats that are said to be left are.
pub spec fn is_within_limits(capacities: [Seats], entries: [Entry], updated: Schedule) -> Bool {
  updated.placements.size == entries.size
    and updated.spare.size == capacities.size
    and (every row, placed in updated.placements {
      if placed is some(week) { entries[row].asked <= week < capacities.size } else { true }
    })
    and every week, capacity in capacities {
      fill(updated.placements, week) <= capacity
        and updated.spare[week] == capacity - fill(updated.placements, week)
    }
}

// `from` is the first week that isn't over. Each week's last `hold` seats are held back from the
// turns, but a booking may stand in one.
pub fn update(
  method: Method,
  capacities: [Seats],
  entries: [Entry],
  from: Week,
  hold: Seats = 0,
) -> Schedule {
  spec stood = standing(capacities, entries)
  spec limits = on_offer(capacities, hold)

  claim fails == any row in 0..entries.size { loses_past_week(capacities, entries, from, row) }
  claim if succeeds { is_within_limits(capacities, entries, result) }

  // A juror keeps the week that they've been told just if their booking stands.
  claim if succeeds {
    every row, entry in entries {
      if entry.booked is not none {
        (result.placements[row] == entry.booked) == (stood[row] is not none)
      }
    }
  }

  // Each of the others gets the earliest week that's open to them, after the jurors above them and
  // the bookings that stand below them.
  claim if succeeds {
    every row, entry in entries {
      if stood[row] is none {
        is_earliest(
          limits,
          result.placements[..row] + stood[row..],
          max(entry.asked, from),
          result.placements[row],
        )
      }
    }
  }

  // Nobody is handed a held seat: a week that gains a juror still has them all empty at the end.
  claim if succeeds {
    every row, placed in result.placements {
      if placed is some(week) and placed != entries[row].booked {
        capacities[week] - fill(result.placements, week) >= hold
      }
    }
  }

  // Nobody is sent to a week that's over.
  claim if succeeds {
    every row, placed in result.placements {
      if placed is some(week) and week < from { placed == entries[row].booked }
    }
  }

  // Nobody is turned away while a seat that they could have had stays on offer.
  claim if succeeds {
    every row, placed in result.placements {
      if placed is none {
        every week in max(entries[row].asked, from)..capacities.size {
          not has_room(limits, result.placements, week)
        }
      }
    }
  }

  claim never panics
  claim terminates

  claim before schedule.make(its_method, _, _) { its_method == method }

  (kept, spare) = keep(capacities, entries, from)

  // A juror who keeps their booking asks for the week past the end, and so takes no second seat.
  requests: List<Week> = List.filled_by(entries.size, row => if kept[row] is none {
    max(entries[row].asked, from)
  } else {
    capacities.size
  })

  offered: List<Seats> = spare.map(seats => max(seats - hold, 0))
  turns = schedule.make(method, offered, requests)
  placements = List.filled_by(entries.size, row => kept[row] else turns.placements[row])
  proof fills_add(placements, kept, turns.placements)
  prove every row in 0..entries.size {
    is_earliest(limits, placements[..row] + kept[row..], requests[row], turns.placements[row])
  } by {
    turn_is_earliest(limits, offered, placements, kept, turns.placements, row, requests[row])
  }

  // The held seats are still spare.
  Schedule {
    placements,
    spare: List.filled_by(spare.size, week => turns.spare[week] + min(spare[week], hold)),
  }
}

// Updating the list again, with each juror's week as their booking, never moves or drops a juror
// who has a week. Unless the hold is smaller, it gives nobody else a week either.
pub fn second_update_moves_nobody(
  method: Method,
  again: Method,
  capacities: [Seats],
  entries: [Entry],
  from: Week,
  hold: Seats,
  next_hold: Seats,
) -> Bool {
  claim succeeds and result

  first = update(method, capacities, entries, from, hold) catch _ { return true }
  told =
    List.filled_by(entries.size, row => Entry { ..entries[row], booked: first.placements[row] })
  proof all_stand(capacities, told, first.placements)
  second = update(again, capacities, told, from, next_hold)
  if next_hold >= hold { return second.placements == first.placements }
  every row, placed in first.placements { placed is none or second.placements[row] == placed }
}

// Whether a list is refused doesn't depend on the method either, as `update` claims.
pub proof fn methods_agree(capacities: [Seats], entries: [Entry], from: Week, hold: Seats) {
  require every row in 0..entries.size { not loses_past_week(capacities, entries, from, row) }

  claim update(:tree, capacities, entries, from, hold)
    == update(:scan, capacities, entries, from, hold)
}

// Returns each row's booking if it stands, and the seats that those leave.
fn keep(capacities: [Seats], entries: [Entry], from: Week) -> (List<Week?>, List<Seats>) {
  spec stood = standing(capacities, entries)

  claim fails == any row in 0..entries.size { loses_past_week(capacities, entries, from, row) }
  claim if succeeds { result.0 == stood and result.1.size == capacities.size }
  claim if succeeds {
    every week, seats in result.1 { seats == capacities[week] - fill(stood, week) }
  }

  claim never panics
  claim terminates

  var kept = List<Week?>.filled(entries.size, none), spare = copy capacities
  for row, entry in entries {
    invariant every week, seats in spare { seats == capacities[week] - fill(stood[..row], week) }

    week = entry.booked else continue
    if week < entry.asked { continue }  // It lapses.

    if week < spare.size and spare[week] > 0 {
      spare[week] -= 1
      kept[row] = week
    } else if week < from {
      fail AlreadyServed { row }
    }
  }

  (kept, spare)
}
