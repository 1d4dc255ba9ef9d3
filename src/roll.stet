// The requests that have been placed so far, and the seats that are left.
import ./batch { Batch }
import ./calendar { Seats, Week }
import ./digits { group_size }
import ./packed { Packed }
import ./scan
import ./schedule { Method }
import ./skip { Seating }

type Placer = tree(Seating) | scan(spare: List<Seats>)

pub type Roll {
  pub readonly capacities: List<Seats>,
  pub readonly batches: List<Batch> = [],

  // For each row of each batch, how many weeks its juror waits. Most waits fit in a byte. An
  // unplaced juror's takes them past the end of the calendar.
  pub readonly waits: List<Packed> = [],

  placer: Placer,
}

pub fn Roll.new(method: Method, capacities: [Seats]) -> Roll {
  placer = match method {
    :tree => Placer.tree(Seating.new(capacities))
    :scan => Placer.scan(copy capacities)
  }

  Roll { capacities, placer }
}

// Places the batch's jurors, after those of the batches before it.
pub fn Roll.add(edit self, take batch: Batch) {
  @waits.push(match edit @placer {
    :tree(seating) => waits_by_tree(edit seating, batch.asked)
    :scan(spare) => waits_by_scan(edit spare, batch.asked)
  })

  @batches.push(batch)
}

simd fn waits_by_tree(edit seating: Seating, asked: Packed) -> Packed {
  var waits = List<Int>(), froms = [0; group_size], weeks = [0; group_size]
  waits.reserve(asked.size)
  for first in 0..asked.size by group_size {
    count = min(group_size, asked.size - first)
    asked.unpack(first, edit froms)
    for edit from in froms { from = min(from, seating.week_count) }
    seating.place_group(froms[..count], edit weeks[..count])
    for k in 0..group_size { weeks[k] -= froms[k] }
    waits.extend(weeks[..count])
  }

  Packed.of(waits)
}

fn waits_by_scan(edit spare: [Seats], asked: Packed) -> Packed {
  weeks = List.filled_by(asked.size, row => Week(asked.at(row)))
  var placements = List<Week?>.filled(weeks.size, none)
  scan.place_all(edit spare, weeks, edit placements)
  Packed.of(
    List.filled_by(weeks.size, row => max((placements[row] else spare.size) - weeks[row], 0))
  )
}

// Returns the seats that are left in each week.
pub fn Roll.spare(self) -> List<Seats> {
  match @placer {
    :tree(seating) => List.filled_by(seating.week_count, week => seating.spare(week))
    :scan(spare) => spare
  }
}

// Removes the batches, and returns each with its waits.
pub fn Roll.take_batches(edit self) -> Deque<(Batch, Packed)> {
  var placed = Deque<(Batch, Packed)>()
  while @batches.pop() is some(batch) and @waits.pop() is some(waits) {
    placed.push_front((batch, waits))
  }

  placed
}
