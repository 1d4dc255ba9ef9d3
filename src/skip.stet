// The fast version, which asks a tree for the next week with room.
//
// It has two loops around `Seating.place_group`, for two forms of list. `place_all` takes plain
// lists as the scan does, so that `bench` can compare the two, and `update` uses it too.
// `place_packed` works straight on one of `place`'s packed batches, which saves time and memory.
part proofs/skip

import ./calendar { Seats, Week, fill, is_earliest, is_schedule, weeks_after }
import ./digits { group_size }
import ./packed { Packed }
import ./scan
import ./week_tree { WeekTree }

// The seats that are left. Past the last week is one more that never fills, for the unplaced
// jurors, so that they need no branch of their own.
pub type Seating {
  pub readonly week_count: Size,
  open_weeks: WeekTree,

  // A week's seats are given out from a byte, so that a long calendar fits in the cache. The byte
  // is refilled from the reserve, and is 0 only when the week is full.
  ready: List<u8>,
  reserve: List<Seats>,
  has_reserve: Bool,  // If it's false, the reserve is all 0 and needn't be fetched from memory.

  // For each word of the tree's bottom level, the last answer that the tree gave from beyond it.
  // That week may have filled since, but none between them is open.
  shortcuts: List<Size>,
}
  where open_weeks.week_count == week_count + 1
    and ready.size == week_count + 1
    and shortcuts.size == week_count / 64 + 1
  claim @reserve.size == @ready.size and @ready[@week_count] > 0
  claim every week, seats in @ready { @open_weeks.is_open(week) == (seats > 0) }
  claim every week in 0..@week_count {
    (@reserve[week] == 0 or (@has_reserve and @ready[week] > 0))
      and @seats_left(week) <= Int.max_value()
  }

  claim every word, shortcut in @shortcuts {
    min(64 * word + 64, @week_count) <= shortcut <= @week_count
      and are_full(@ready, 64 * word + 64, shortcut)
  }

spec fn Seating.seats_left(self, week: Int) -> Int {
  if 0 <= week < min(@ready.size, @reserve.size) { @ready[week] + @reserve[week] } else { 0 }
}

spec fn are_full(ready: [u8], from: Int, until: Int) -> Bool {
  every week in from..until { 0 <= week < ready.size and ready[week] == 0 }
}

spec fn count_given(given: [Int], week: Int) -> Int { given.count(other => other == week) }

// Whether this is the first week with room, from the one asked for, after the `earlier` ones are
// given.
spec fn Seating.is_earliest(self, earlier: [Int], asked: Int, given: Int) -> Bool {
  0 <= asked <= given <= @week_count
    and (given == @week_count or count_given(earlier, given) < @seats_left(given))
    and every week in asked..given { count_given(earlier, week) == @seats_left(week) }
}

pub fn Seating.new(capacities: [Seats]) -> Seating {
  claim result.matches(capacities)
  claim never panics
  claim terminates

  var reserve = copy capacities
  reserve.push(255)
  open_weeks = WeekTree.new(reserve)
  ready = reserve.map(seats => u8(min(seats, 255)))
  for week, edit seats in reserve { seats -= ready[week] }

  shortcuts =
    List.filled_by(capacities.size / 64 + 1, word => Size(min(64 * word + 64, capacities.size)))
  Seating {
    week_count: capacities.size,
    open_weeks,
    ready,
    has_reserve: reserve.any(seats => seats > 0),
    reserve,
    shortcuts,
  }
}

pub fn Seating.spare(self, week: Week) -> Seats { @ready[week] + @reserve[week] }

// Gives each juror in turn the earliest week with room from theirs, or `week_count` if there's
// none. It's quickest on a few dozen at a time.
pub inline fn Seating.place_group(edit self, asked: [Int], edit given: [Int]) {
  require given.size == asked.size
  require every from in asked { 0 <= from <= @week_count }

  claim @week_count == old @week_count
  claim every week in 0..@week_count {
    @seats_left(week) == (old self).seats_left(week) - count_given(given, week)
  }

  claim every turn, from in asked { (old self).is_earliest(given[..turn], from, given[turn]) }
  claim never allocates
  claim never frees
  claim never panics
  claim terminates

  // Weeks only ever close, so a guess that still has room at its juror's turn is right.
  for turn, from in asked {
    invariant every done in 0..turn {
      asked[done] <= given[done] <= @week_count and are_full(@ready, asked[done], given[done])
    }

    given[turn] = @guess(from)
  }

  for turn, from in asked {
    invariant @week_count == old @week_count
    invariant every later in turn..asked.size {
      asked[later] <= given[later] <= @week_count and are_full(@ready, asked[later], given[later])
    }

    invariant every week in 0..@week_count {
      @seats_left(week) == (old self).seats_left(week) - count_given(given[..turn], week)
    }

    invariant every done in 0..turn {
      (old self).is_earliest(given[..done], asked[done], given[done])
    }

    week = given[turn]
    if @ready[week] > 1 { @ready[week] -= 1 } else { given[turn] = @place_by_tree(from) }
  }
}

// Returns a week from `from` on, with no open one before it. It takes no branch.
inline fn Seating.guess(self, from: Size) -> Size {
  require from <= @week_count

  claim from <= result <= @week_count and are_full(@ready, from, result)
  claim never panics

  nearby = @open_weeks.rest_of_word(from)
  (near, far) = (from + nearby.trailing_zeros(), @shortcuts[from / 64])
  if nearby != 0 { near } else { far }
}

fn Seating.place_by_tree(edit self, from: Size) -> Size {
  require from <= @week_count

  claim @week_count == old @week_count
  claim from <= result <= @week_count
    and are_full(old @ready, from, result)
    and (old @ready)[result] > 0
  claim every week in 0..@week_count {
    @seats_left(week) == (old self).seats_left(week) - Int(week == result)
  }

  claim never panics
  claim terminates

  week = @open_weeks.first_open(from) else panic("the week past the end is open")
  if week / 64 > from / 64 { @shortcuts[from / 64] = week }

  if @ready[week] > 1 {
    @ready[week] -= 1
  } else if week == @week_count {
    @ready[week] = 255
  } else {
    refill = if @has_reserve { min(@reserve[week], 255) } else { 0 }
    @ready[week] = u8(refill)
    if refill == 0 { @open_weeks.close(week) } else { @reserve[week] -= refill }
  }

  week
}

// Places each juror in turn, and takes their seat from `spare`. `seating` has to start with the
// same seats.
pub fn place_all(
  edit spare: [Seats],
  requests: [Week],
  edit placements: [Week?],
  edit seating: Seating,
) {
  require placements.size == requests.size
  proved require seating.matches(spare)

  claim same as scan.place_all except [seating]
  claim never allocates
  claim never frees
  claim never panics
  claim terminates

  var asked = [0; group_size], given = [0; group_size]
  var first: Size = 0
  while first < requests.size {
    invariant seating.matches(scan.place_all.after(first).spare)
    invariant placements == scan.place_all.after(first).placements

    count = min(group_size, requests.size - first)
    for k in 0..count { asked[k] = min(requests[first + k], spare.size) }
    spec before = seating
    seating.place_group(asked[..count], edit given[..count])
    for k in 0..count {
      invariant scan.place_all.after(first + k).spare.size == spare.size
      invariant every week, seats in scan.place_all.after(first + k).spare {
        seats == before.seats_left(week) - count_given(given[..k], week)
      }

      invariant placements == scan.place_all.after(first + k).placements

      placements[first + k] = if given[k] < spare.size { given[k] } else { none }
    }

    first += count
  }

  for week, edit seats in spare { seats = seating.spare(week) }
}

// Places each juror in turn, and gives the number of weeks that each waits. An unplaced juror's
// wait takes them past the end of the calendar.
pub simd fn place_packed(edit seating: Seating, requests: Packed, edit waits: [Int]) {
  require waits.size == requests.size

  claim seating.week_count == old seating.week_count
  claim every wait in waits { wait >= 0 }

  claim is_schedule(
    (old seating).all_spare(),
    requests.numbers,
    weeks_after(seating.week_count, requests.numbers, waits),
    seating.all_spare(),
  )
  claim never allocates
  claim never frees
  claim never panics
  claim terminates

  var asked = [0; group_size], given = [0; group_size]
  var first: Size = 0
  while first < requests.size {
    invariant first == requests.size or (first < requests.size and first % group_size == 0)

    // The groups so far make one schedule, and the next is joined to it.
    invariant is_schedule(
      (old seating).all_spare(),
      requests.numbers[..first],
      weeks_after(seating.week_count, requests.numbers[..first], waits[..first]),
      seating.all_spare(),
    )

    count = min(group_size, requests.size - first)
    spec (before, done) = (seating, waits[..first])
    spec next = requests.numbers[first..first + count]
    requests.unpack(first, edit asked)
    for edit from in asked { from = min(from, seating.week_count) }
    seating.place_group(asked[..count], edit given[..count])
    edit group = waits[first..first + count]
    for k in 0..count { group[k] = given[k] - asked[k] }
    spec more = waits[first..first + count]
    proof group_is_schedule(before, next, asked[..count], given[..count], more, seating)
    proof calendar.waits_join(seating.week_count, requests.numbers[..first], done, next, more)
    proof calendar.schedules_join(
      (old seating).all_spare(),
      requests.numbers[..first],
      weeks_after(seating.week_count, requests.numbers[..first], done),
      before.all_spare(),
      next,
      weeks_after(seating.week_count, next, more),
      seating.all_spare(),
    )
    first += count
  }
}

pub spec fn Seating.all_spare(self) -> [Seats] {
  claim @matches(result)

  range_list(0, @week_count).map(week => Seats(@seats_left(week)))
}

pub spec fn Seating.matches(self, spare: [Seats]) -> Bool {
  @week_count == spare.size and every week, seats in spare { seats == @seats_left(week) }
}
