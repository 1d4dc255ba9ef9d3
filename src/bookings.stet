// Brings a running list's weeks up to date. The bookings that stand keep their seats, and then the
// other jurors take turns at the seats that are left. The claims on `update` are the court's rules.
import ./calendar { Seats, Week, fill, has_room, is_earliest }
import ./schedule { Method, Schedule }

// A row of the list: the week that the juror asked for, and any week that they've been told.
pub data Entry { asked: Week, booked: Week? }

// This row's booking doesn't fit, and it can't be moved, since its week is over.
pub data AlreadyServed { row: Size }

// The entry's booking if it stands, given those that stand above it.
spec fn standing_after(capacities: [Seats], above: [Week?], entry: Entry) -> Week? {
  week = try entry.booked
  if entry.asked <= week and has_room(capacities, above, week) { week } else { none }
}

// For each row, its booking if that stands.
pub spec fn standing(capacities: [Seats], entries: [Entry]) -> [Week?] {
  claim result.size == entries.size
  claim every row, entry in entries {
    result[row] == standing_after(capacities, result[..row], entry)
  }

  last = entries.last() else return []
  above = standing(capacities, entries[..entries.size - 1])
  above + [standing_after(capacities, above, last)]
}

// Whether the row has a booking before `from` that neither lapses nor stands.
pub spec fn loses_past_week(capacities: [Seats], entries: [Entry], from: Week, row: Int) -> Bool {
  0 <= row < entries.size
    and entries[row].booked is some(week)
    and entries[row].asked <= week < from
    and standing(capacities, entries)[row] is none
}

// `from` is the first week that isn't over.
pub fn update(method: Method, capacities: [Seats], entries: [Entry], from: Week) -> Schedule {
  spec stood = standing(capacities, entries)

  claim fails == any row in 0..entries.size { loses_past_week(capacities, entries, from, row) }
  claim if succeeds {
    result.placements.size == entries.size and result.spare.size == capacities.size
  }

  // A juror keeps the week that they've been told just if their booking stands.
  claim if succeeds {
    every row, entry in entries {
      if entry.booked is not none {
        (result.placements[row] == entry.booked) == (stood[row] is not none)
      }
    }
  }

  // Each of the others gets the earliest week that's open to them, after the jurors above them and
  // the bookings that stand below them.
  claim if succeeds {
    every row, entry in entries {
      if stood[row] is none {
        is_earliest(
          capacities,
          result.placements[..row] + stood[row..],
          max(entry.asked, from),
          result.placements[row],
        )
      }
    }
  }

  // No week is overfilled, and the seats that are said to be left are.
  claim if succeeds {
    every week, capacity in capacities {
      fill(result.placements, week) <= capacity
        and result.spare[week] == capacity - fill(result.placements, week)
    }
  }

  // Nobody serves before the week they asked for or outside the calendar, and nobody is sent to a
  // week that's over.
  claim if succeeds {
    every row, placed in result.placements {
      if placed is some(week) {
        entries[row].asked <= week < capacities.size
          and (week >= from or placed == entries[row].booked)
      }
    }
  }

  // Nobody is turned away while a seat that they could have had stays empty.
  claim if succeeds {
    every row, placed in result.placements {
      if placed is none {
        every week in max(entries[row].asked, from)..capacities.size {
          not has_room(capacities, result.placements, week)
        }
      }
    }
  }

  claim never panics
  claim terminates

  (kept, spare) = keep(capacities, entries, from)

  // A juror who keeps their booking asks for the week past the end, and so takes no second seat.
  requests: List<Week> = List.filled_by(entries.size, row => if kept[row] is none {
    max(entries[row].asked, from)
  } else {
    capacities.size
  })

  turns = schedule.make(method, spare, requests)
  Schedule {
    placements: List.filled_by(entries.size, row => kept[row] else turns.placements[row]),
    spare: turns.spare,
  }
}

// Returns each row's booking if it stands, and the seats that those leave.
fn keep(capacities: [Seats], entries: [Entry], from: Week) -> (List<Week?>, List<Seats>) {
  var kept = List<Week?>.filled(entries.size, none), spare = copy capacities
  for row, entry in entries {
    week = entry.booked else continue
    if week < entry.asked { continue }  // It lapses.

    if week < spare.size and spare[week] > 0 {
      spare[week] -= 1
      kept[row] = week
    } else if week < from {
      fail AlreadyServed { row }
    }
  }

  (kept, spare)
}
