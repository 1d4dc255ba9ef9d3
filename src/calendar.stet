// Weeks, seats and waits, and the court's rules, for claims to use.
//
// A juror's turn is their position in the list of requests. `placements` has the week that each
// turn was given, or none if that juror is unplaced.
part proofs/calendar

// A position in the calendar, counted from 0. A request may be for one that's past the end.
pub type Week = Int where it >= 0

pub type Seats = Int where it >= 0

// Reads a week from a trimmed cell. The files number the weeks from 1.
pub inline fn parse_week(cell: Str) -> Week? {
  number = try cell.to_int()
  if number >= 1 { number - 1 } else { none }
}

pub spec fn fill(placements: [Week?], week: Int) -> Int {
  placements.count(placed => placed is some(given) and given == week)
}

// Whether the week is in the calendar, and these placements leave a seat in it.
pub spec fn has_room(capacities: [Seats], placements: [Week?], week: Int) -> Bool {
  0 <= week < capacities.size and fill(placements, week) < capacities[week]
}

// Whether a juror who comes after the `earlier` placements got the first week with room, from the
// one they asked for. If they got none, no such week may have room.
pub spec fn is_earliest(capacities: [Seats], earlier: [Week?], asked: Week, placed: Week?) -> Bool {
  (if placed is some(week) { asked <= week and has_room(capacities, earlier, week) } else { true })
    and every week in asked..(placed else capacities.size) {
      not has_room(capacities, earlier, week)
    }
}

// The court's rules, for jurors who take turns at these seats.
pub spec fn keeps_the_rules(capacities: [Seats], requests: [Week], placements: [Week?]) -> Bool {
  placements.size == requests.size
    // No week is overfilled.
    and (every week, capacity in capacities { fill(placements, week) <= capacity })
    // Nobody serves before the week they asked for, or outside the calendar.
    and (every turn, placed in placements {
      if placed is some(week) { requests[turn] <= week < capacities.size } else { true }
    })
    // Each juror gets the earliest week that had room at their turn, if there was one.
    and (every turn, placed in placements {
      is_earliest(capacities, placements[..turn], requests[turn], placed)
    })
    // Nobody waits, or is turned away, while a seat that they could have had stays empty.
    and every turn, placed in placements {
      every week in requests[turn]..(placed else capacities.size) {
        not has_room(capacities, placements, week)
      }
    }
}

// Whether each juror in turn got their earliest week, and `spare` has the seats that they left.
// This is what the placing loops keep true, and the rules above follow from it.
pub spec fn is_schedule(
  capacities: [Seats],
  requests: [Week],
  placements: [Week?],
  spare: [Seats],
) -> Bool {
  placements.size == requests.size
    and spare.size == capacities.size
    and (every turn, asked in requests {
      is_earliest(capacities, placements[..turn], asked, placements[turn])
    })
    and every week, seats in spare { seats == capacities[week] - fill(placements, week) }
}

// The week that a juror gets by waiting this long, or none if that's past the end.
pub spec fn week_after(week_count: Int, asked: Int, wait: Int) -> Week? {
  if 0 <= asked + wait < week_count { Week(asked + wait) } else { none }
}

pub spec fn weeks_after(week_count: Size, requests: [Int], waits: [Int]) -> [Week?] {
  claim result.size == requests.size
  claim every turn, asked in requests {
    result[turn] == week_after(week_count, asked, waits.get(turn) else 0)
  }

  range_list(0, requests.size)
    .map(turn => week_after(week_count, requests.get(turn) else 0, waits.get(turn) else 0))
}

// Returns the wait that stands for a placement. An unplaced juror waits until the calendar ends,
// which is no time at all if they asked for a week past the end.
pub fn wait_for(week_count: Size, asked: Week, placed: Week?) -> Int {
  proved require if placed is some(week) { asked <= week < week_count } else { true }

  claim result >= 0 and week_after(week_count, asked, result) == placed

  max((placed else week_count) - asked, 0)
}
