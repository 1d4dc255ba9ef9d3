// How `bench` and `update` place jurors: a whole list of requests at once, by either method.
// `place` takes only `Method` from here. It uses roster_builder.stet, which can start before the
// whole file is read.
import ./calendar { Seats, Week, fill, keeps_the_rules }
import ./scan
import ./skip { Seating }

pub type Method = tree | scan

pub data Schedule {
  placements: List<Week?>,  // For each request, its week, or none if it's unplaced.
  spare: List<Seats>,       // For each week, the seats that are left.
}

pub fn make(method: Method, capacities: [Seats], requests: [Week]) -> Schedule {
  claim keeps_the_rules(capacities, requests, result.placements)

  // The seats that are said to be left are.
  claim result.spare.size == capacities.size
  claim every week, capacity in capacities {
    result.spare[week] == capacity - fill(result.placements, week)
  }

  claim never panics
  claim terminates

  var spare = copy capacities, placements = List<Week?>()
  placements.grow_to(requests.size, none)
  match method {
    :scan => scan.place_all(edit spare, requests, edit placements)
    :tree => {
      var seating = Seating.new(spare)
      skip.place_all(edit spare, requests, edit placements, edit seating)
    }
  }

  Schedule { placements, spare }
}

pub proof fn methods_agree(capacities: [Seats], requests: [Week]) {
  claim make(:tree, capacities, requests) == make(:scan, capacities, requests)
}
