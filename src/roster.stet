// The jurors and the weeks that they've been given, in batches, which is what a report shows. It
// only records them: `place` gets its roster from a RosterBuilder, and `update` from its schedule.
part proofs/roster

import ./batch { Batch }
import ./calendar { Seats, Week, weeks_after }
import ./packed { Packed }

pub type Roster {
  pub readonly capacities: List<Seats>,
  pub readonly batches: List<Batch> = [],

  // For each row of each batch, how many weeks its juror waits. Most waits fit in a byte. An
  // unplaced juror's takes them past the end of the calendar.
  pub readonly waits: List<Packed> = [],
}
  claim @waits.size == @batches.size
  claim every number, batch in @batches { @waits[number].size == batch.asked.size }
  claim all_numbers(@waits).size == @requests().size

// The weeks that were asked for, through all the batches.
pub spec fn Roster.requests(self) -> [Week] { all_asked(@batches) }

pub spec fn Roster.placements(self) -> [Week?] {
  weeks_after(@capacities.size, @requests(), all_numbers(@waits))
}

// The part of `placements` that's for one batch.
pub spec fn Roster.placements_in(self, number: Int) -> [Week?] {
  if not 0 <= number < min(@batches.size, @waits.size) { return [] }
  weeks_after(@capacities.size, @batches[number].asked.numbers, @waits[number].numbers)
}

spec fn all_numbers(lists: [Packed]) -> [Int] { lists.flat_map(list => list.numbers) }

spec fn all_asked(batches: [Batch]) -> [Week] { batches.flat_map(batch => batch.asked.numbers) }

// The report takes each batch by itself, and so gets just these placements.
pub proof fn batches_have_the_placements(roster: Roster) {
  claim roster.placements()
    == range_list(0, roster.batches.size).flat_map(number => roster.placements_in(number))

  first_batches_have_theirs(roster, roster.batches.size)
}

pub fn Roster.new(capacities: [Seats]) -> Roster {
  claim result.capacities == capacities and result.batches.is_empty()
  claim result.requests().is_empty() and result.placements().is_empty()

  Roster { capacities }
}

pub fn Roster.add(edit self, take batch: Batch, take waits: Packed) {
  require waits.size == batch.asked.size

  claim @capacities == old @capacities
  claim identical(@batches, old @batches + [batch])
  claim @requests() == (old self).requests() + batch.asked.numbers
  claim @placements()
    == (old self).placements() + weeks_after(@capacities.size, batch.asked.numbers, waits.numbers)
  claim never panics
  claim terminates

  @waits.push(waits)
  @batches.push(batch)
}

// Returns the number of jurors, placed or not.
pub fn Roster.size(self) -> Int {
  claim result == @requests().size

  @batches.sum(batch => batch.asked.size)
}

// Returns each batch with its waits.
pub fn Roster.into_batches(take self) -> List<(Batch, Packed)> {
  claim result.size == @batches.size
  claim every number, batch in @batches { identical(result[number], (batch, @waits[number])) }

  spec (all_batches, all_waits) = (@batches, @waits)
  var batches = take @batches, waits = take @waits, placed = List<(Batch, Packed)>()
  while batches.pop() is some(batch) and waits.pop() is some(its_waits) {
    invariant batches.is_prefix_of(all_batches) and waits.is_prefix_of(all_waits)
    invariant waits.size == batches.size and batches.size + placed.size == all_batches.size
    invariant every back, pair in placed {
      identical(
        pair,
        (all_batches[all_batches.size - 1 - back], all_waits[all_batches.size - 1 - back]),
      )
    }

    placed.push((batch, its_waits))
  }

  placed.reverse()
  placed
}
