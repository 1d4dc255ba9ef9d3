// The requests that have been placed so far, and the seats that are left. This is how `place`
// places jurors, and the claims here are the court's rules.
part proofs/roll

import ./batch { Batch }
import ./calendar { Seats, Week, fill, has_room, is_earliest, is_schedule, weeks_after }
import ./packed { Packed }
import ./scan
import ./schedule { Method }
import ./skip { Seating }

type Placer = tree(Seating) | scan(spare: List<Seats>)

pub type Roll {
  pub readonly capacities: List<Seats>,
  pub readonly batches: List<Batch> = [],

  // For each row of each batch, how many weeks its juror waits. Most waits fit in a byte. An
  // unplaced juror's takes them past the end of the calendar.
  pub readonly waits: List<Packed> = [],

  placer: Placer,
}
  claim @waits.size == @batches.size
  claim every number, batch in @batches { @waits[number].size == batch.asked.size }
  claim all_numbers(@waits).size == @requests().size
  claim is_schedule(@capacities, @requests(), @placements(), @placer.all_spare())

// The weeks that were asked for, through all the batches.
pub spec fn Roll.requests(self) -> [Week] { all_asked(@batches) }

pub spec fn Roll.placements(self) -> [Week?] {
  weeks_after(@capacities.size, @requests(), all_numbers(@waits))
}

// The part of `placements` that's for one batch.
pub spec fn Roll.placements_in(self, number: Int) -> [Week?] {
  if not 0 <= number < min(@batches.size, @waits.size) { return [] }
  weeks_after(@capacities.size, @batches[number].asked.numbers, @waits[number].numbers)
}

spec fn all_numbers(lists: [Packed]) -> [Int] { lists.flat_map(list => list.numbers) }

spec fn all_asked(batches: [Batch]) -> [Week] { batches.flat_map(batch => batch.asked.numbers) }

spec fn Placer.all_spare(self) -> [Seats] {
  match self {
    :tree(seating) => seating.all_spare()
    :scan(spare) => spare
  }
}

pub proof fn keeps_the_rules(roll: Roll) {
  (capacities, requests, placements) = (roll.capacities, roll.requests(), roll.placements())

  claim placements.size == requests.size

  // No week is overfilled.
  claim every week, capacity in capacities { fill(placements, week) <= capacity }

  // Nobody serves before the week they asked for, or outside the calendar.
  claim every turn, placed in placements {
    if placed is some(week) { requests[turn] <= week < capacities.size }
  }

  // Each juror gets the earliest week that had room at their turn, if there was one.
  claim every turn, placed in placements {
    is_earliest(capacities, placements[..turn], requests[turn], placed)
  }

  // Nobody waits, or is turned away, while a seat that they could have had stays empty.
  claim every turn, placed in placements {
    every week in requests[turn]..(placed else capacities.size) {
      not has_room(capacities, placements, week)
    }
  }
}

// The report takes each batch by itself, and so gets just these placements.
pub proof fn batches_have_the_placements(roll: Roll) {
  claim roll.placements()
    == range_list(0, roll.batches.size).flat_map(number => roll.placements_in(number))

  first_batches_have_theirs(roll, roll.batches.size)
}

// Neither the method nor the way that the requests are cut into batches makes a difference.
pub proof fn methods_agree(roll: Roll, other: Roll) {
  require roll.capacities == other.capacities, roll.requests() == other.requests()

  claim roll.placements() == other.placements()

  calendar.one_schedule(
    roll.capacities,
    roll.requests(),
    roll.placements(),
    roll.placer.all_spare(),
    other.placements(),
    other.placer.all_spare(),
  )
}

pub fn Roll.new(method: Method, capacities: [Seats]) -> Roll {
  claim result.capacities == capacities and result.batches.is_empty()
  claim (result.placer is :tree(_)) == (method is :tree)
  claim never panics
  claim terminates

  placer = match method {
    :tree => Placer.tree(Seating.new(capacities))
    :scan => Placer.scan(copy capacities)
  }

  Roll { capacities, placer }
}

// Places the batch's jurors, after those of the batches before it.
pub fn Roll.add(edit self, take batch: Batch) {
  claim @capacities == old @capacities
  claim identical(@batches, old @batches + [batch])
  claim (old self).placements().is_prefix_of(@placements())
  claim never panics
  claim terminates

  spec before = self
  spec (requests, left) = (@requests(), @placer.all_spare())
  waits = @placer.place(batch.asked)
  proof calendar.waits_join(
    @capacities.size,
    requests,
    all_numbers(@waits),
    batch.asked.numbers,
    waits.numbers,
  )
  proof calendar.schedules_join(
    @capacities,
    requests,
    before.placements(),
    left,
    batch.asked.numbers,
    weeks_after(@capacities.size, batch.asked.numbers, waits.numbers),
    @placer.all_spare(),
  )
  @waits.push(waits)
  @batches.push(batch)
}

// Returns how long each juror waits.
fn Placer.place(edit self, asked: Packed) -> Packed {
  claim result.size == asked.size
  claim is_schedule(
    (old self).all_spare(),
    asked.numbers,
    weeks_after((old self).all_spare().size, asked.numbers, result.numbers),
    @all_spare(),
  )
  claim never panics
  claim terminates

  var waits = List.filled(asked.size, 0)
  match edit self {
    :tree(seating) => skip.place_packed(edit seating, asked, edit waits)
    :scan(spare) => place_by_scan(edit spare, asked, edit waits)
  }

  Packed.of(waits)
}

fn place_by_scan(edit spare: [Seats], asked: Packed, edit waits: [Int]) {
  require waits.size == asked.size

  claim every wait in waits { wait >= 0 }
  claim is_schedule(old spare, asked.numbers, weeks_after(spare.size, asked.numbers, waits), spare)
  claim never panics
  claim terminates

  weeks = List.filled_by(asked.size, row => Week(asked.at(row)))
  var placements = List<Week?>.filled(weeks.size, none)
  scan.place_all(edit spare, weeks, edit placements)
  for row, edit wait in waits {
    wait = max((placements[row] else spare.size) - weeks[row], 0)
  }

  prove placements == weeks_after(spare.size, asked.numbers, waits)
}

// Returns the number of jurors, placed or not.
pub fn Roll.size(self) -> Int {
  claim result == @requests().size

  @batches.sum(batch => batch.asked.size)
}

// Returns the number of jurors who are placed in each week.
pub fn Roll.filled(self) -> List<Int> {
  claim result.size == @capacities.size
  claim every week, count in result { count == fill(@placements(), week) }
  claim never panics
  claim terminates

  List.filled_by(
    @capacities.size,
    week => @capacities[week] - match @placer {
      :tree(seating) => seating.spare(week)
      :scan(spare) => spare[week]
    },
  )
}

// Returns each batch with its waits.
pub fn Roll.into_batches(take self) -> List<(Batch, Packed)> {
  claim result.size == @batches.size
  claim every number, batch in @batches { identical(result[number], (batch, @waits[number])) }

  spec (all_batches, all_waits) = (@batches, @waits)
  var batches = take @batches, waits = take @waits, placed = List<(Batch, Packed)>()
  while batches.pop() is some(batch) and waits.pop() is some(its_waits) {
    invariant batches.is_prefix_of(all_batches) and waits.is_prefix_of(all_waits)
    invariant waits.size == batches.size and batches.size + placed.size == all_batches.size
    invariant every back, pair in placed {
      identical(
        pair,
        (all_batches[all_batches.size - 1 - back], all_waits[all_batches.size - 1 - back]),
      )
    }

    placed.push((batch, its_waits))
  }

  placed.reverse()
  placed
}
