// The terms that both ways of placing jurors share, and the court's rules, for claims to use.
//
// A juror's turn is their position in the list of requests. `placements` has the week that each
// turn was given, or none if that juror is unplaced.

// A position in the calendar, counted from 0. A request may be for one that's past the end.
pub type Week = Int where it >= 0

pub type Seats = Int where it >= 0

pub spec fn fill(placements: [Week?], week: Int) -> Int {
  placements.count(placed => placed is some(given) and given == week)
}

// Whether the week is in the calendar, and these placements leave a seat in it.
pub spec fn has_room(capacities: [Seats], placements: [Week?], week: Int) -> Bool {
  0 <= week < capacities.size and fill(placements, week) < capacities[week]
}

// Whether a juror who comes after the `earlier` placements got the first week with room, from the
// one they asked for. If they got none, no such week may have room.
pub spec fn is_earliest(capacities: [Seats], earlier: [Week?], asked: Week, placed: Week?) -> Bool {
  (if placed is some(week) { asked <= week and has_room(capacities, earlier, week) } else { true })
    and every week in asked..(placed else capacities.size) {
      not has_room(capacities, earlier, week)
    }
}
