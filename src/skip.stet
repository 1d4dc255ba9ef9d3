// The fast version, which asks a tree for the next week with room.
import ./calendar { Seats, Week }
import ./scan
import ./week_tree { WeekTree }

// Places each juror in turn, takes their seat from `spare`, and closes each week that fills.
pub fn place_all(
  edit spare: [Seats],
  requests: [Week],
  edit placements: [Week?],
  edit open_weeks: WeekTree,
) {
  require placements.size == requests.size
  proved require open_weeks.matches(spare)

  claim same as scan.place_all except [open_weeks]
  claim never allocates
  claim never frees
  claim never panics
  claim terminates

  for turn, asked in requests {
    invariant open_weeks.matches(spare)

    // After each turn, both lists are what the plain scan has after the same turn.
    invariant spare == scan.place_all.after(turn).spare
    invariant placements == scan.place_all.after(turn).placements

    placed = open_weeks.first_open(asked)
    if placed is some(week) {
      spare[week] -= 1
      if spare[week] == 0 { open_weeks.close(week) }
    }

    placements[turn] = placed
  }
}
