// The requests that have been placed so far, and the seats that are left.
import ./batch { Batch }
import ./calendar { Seats, Week }
import ./packed { Packed }
import ./scan
import ./schedule { Method }
import ./skip
import ./week_tree { WeekTree }

pub type Roll {
  pub readonly capacities: List<Seats>,
  pub readonly spare: List<Seats>,
  pub readonly batches: List<Batch> = [],

  // For each row of each batch, how many weeks its juror waits. Most waits fit in a byte. An
  // unplaced juror's takes them past the end of the calendar.
  pub readonly waits: List<Packed> = [],

  method: Method,
  open_weeks: WeekTree,
}

pub fn Roll.new(method: Method, take capacities: List<Seats>) -> Roll {
  Roll { spare: capacities, open_weeks: WeekTree.new(capacities), capacities, method }
}

// Places the batch's jurors, after those of the batches before it.
pub fn Roll.add(edit self, take batch: Batch) {
  asked = List.filled_by(batch.asked.size, row => Week(batch.asked.at(row)))
  var placements = List<Week?>.filled(asked.size, none)
  match @method {
    :scan => scan.place_all(edit @spare, asked, edit placements)
    :tree => skip.place_all(edit @spare, asked, edit placements, edit @open_weeks)
  }

  @waits.push(
    Packed.of(
      List.filled_by(asked.size, row => max((placements[row] else @spare.size) - asked[row], 0))
    )
  )
  @batches.push(batch)
}

pub fn Roll.placed_count(self) -> Int {
  var count = 0
  for week, capacity in @capacities { count += capacity - @spare[week] }
  count
}
