// Turns capacities and requests into a schedule. The claims on `make` are the court's rules.
import ./calendar { Seats, Week, fill, has_room, is_earliest }
import ./scan
import ./skip { Seating }

pub type Method = tree | scan

pub data Schedule {
  placements: List<Week?>,  // For each request, its week, or none if it's unplaced.
  spare: List<Seats>,       // For each week, the seats that are left.
}

pub fn make(method: Method, capacities: [Seats], requests: [Week]) -> Schedule {
  claim result.placements.size == requests.size and result.spare.size == capacities.size

  // No week is overfilled, and the seats that are said to be left are.
  claim every week, capacity in capacities {
    fill(result.placements, week) <= capacity
      and result.spare[week] == capacity - fill(result.placements, week)
  }

  // Nobody serves before the week they asked for, or outside the calendar.
  claim every turn, placed in result.placements {
    if placed is some(week) { requests[turn] <= week < capacities.size }
  }

  // Each juror gets the earliest week that had room at their turn, if there was one.
  claim every turn, placed in result.placements {
    is_earliest(capacities, result.placements[..turn], requests[turn], placed)
  }

  // Nobody waits, or is turned away, while a seat that they could have had stays empty.
  claim every turn, placed in result.placements {
    every week in requests[turn]..(placed else capacities.size) {
      not has_room(capacities, result.placements, week)
    }
  }

  claim never panics
  claim terminates

  var spare = copy capacities, placements = List<Week?>()
  placements.grow_to(requests.size, none)
  match method {
    :scan => scan.place_all(edit spare, requests, edit placements)
    :tree => {
      var seating = Seating.new(spare)
      skip.place_all(edit spare, requests, edit placements, edit seating)
    }
  }

  Schedule { placements, spare }
}

pub proof fn methods_agree(capacities: [Seats], requests: [Week]) {
  claim make(:tree, capacities, requests) == make(:scan, capacities, requests)
}
