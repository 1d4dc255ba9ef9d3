// The plain version, which looks at one week after another. `bench` times it, and the other two
// commands use it with `--method scan`.
import ./calendar { Seats, Week, fill, is_earliest }

// Places each juror in turn, and takes their seat from `spare`.
pub fn place_all(edit spare: [Seats], requests: [Week], edit placements: [Week?]) {
  require placements.size == requests.size

  claim every week, seats in spare { seats == (old spare)[week] - fill(placements, week) }
  claim every turn, asked in requests {
    is_earliest(old spare, placements[..turn], asked, placements[turn])
  }

  claim never allocates
  claim never frees
  claim never panics
  claim terminates

  for turn, asked in requests {
    invariant every week, seats in spare {
      seats == (old spare)[week] - fill(placements[..turn], week)
    }

    // The jurors so far got their earliest weeks, and a later turn doesn't change that.
    invariant every done in 0..turn {
      is_earliest(old spare, placements[..done], requests[done], placements[done])
    }

    placed = first_with_room(spare, asked)
    if placed is some(week) { spare[week] -= 1 }
    placements[turn] = placed
  }
}

fn first_with_room(spare: [Seats], asked: Week) -> Week? {
  for week in asked..spare.size {
    if spare[week] > 0 { return week }
  }

  none
}
