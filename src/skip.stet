// The fast version, which asks a tree for the next week with room.
import ./calendar { Seats, Week }
import ./digits { group_size }
import ./scan
import ./week_tree { WeekTree }

// The seats that are left. Past the last week is one more that never fills, for the unplaced
// jurors, so that they need no branch of their own.
pub type Seating {
  pub readonly week_count: Size,
  open_weeks: WeekTree,

  // A week's seats are given out from a byte, so that a long calendar fits in the cache. The byte
  // is refilled from the reserve, and is 0 only when the week is full.
  ready: List<u8>,
  reserve: List<Seats>,
  has_reserve: Bool,  // If it's false, the reserve is all 0 and needn't be fetched from memory.

  // For each word of the tree's bottom level, the last answer that the tree gave from beyond it.
  // That week may have filled since, but none between them is open.
  shortcuts: List<Size>,
}
  where open_weeks.week_count == week_count + 1
    and ready.size == week_count + 1
    and shortcuts.size == week_count / 64 + 1

pub fn Seating.new(capacities: [Seats]) -> Seating {
  var reserve = copy capacities
  reserve.push(255)
  open_weeks = WeekTree.new(reserve)
  ready = reserve.map(seats => u8(min(seats, 255)))
  for week, edit seats in reserve { seats -= ready[week] }

  shortcuts =
    List.filled_by(capacities.size / 64 + 1, word => Size(min(64 * word + 64, capacities.size)))
  Seating {
    week_count: capacities.size,
    open_weeks,
    ready,
    has_reserve: reserve.any(seats => seats > 0),
    reserve,
    shortcuts,
  }
}

pub fn Seating.spare(self, week: Week) -> Seats { @ready[week] + @reserve[week] }

// Gives each juror in turn the earliest week with room from theirs, or `week_count` if there's
// none. It's quickest on a few dozen at a time.
pub inline fn Seating.place_group(edit self, asked: [Int], edit given: [Int]) {
  require given.size == asked.size

  // Weeks only ever close, so a guess that still has room at its juror's turn is right.
  for turn, edit week in given { week = @guess(asked[turn]) }
  for turn, edit week in given {
    if @ready[week] > 1 { @ready[week] -= 1 } else { week = @place_by_tree(asked[turn]) }
  }
}

// Returns a week from `from` on, with no open one before it. It takes no branch.
inline fn Seating.guess(self, from: Size) -> Size {
  require from <= @week_count

  nearby = @open_weeks.rest_of_word(from)
  (near, far) = (from + nearby.trailing_zeros(), @shortcuts[from / 64])
  if nearby != 0 { near } else { far }
}

fn Seating.place_by_tree(edit self, from: Size) -> Size {
  week = @open_weeks.first_open(from) else panic("the week past the end is open")
  if week / 64 > from / 64 { @shortcuts[from / 64] = week }

  if @ready[week] > 1 {
    @ready[week] -= 1
  } else if week == @week_count {
    @ready[week] = 255
  } else {
    refill = if @has_reserve { min(@reserve[week], 255) } else { 0 }
    @ready[week] = u8(refill)
    if refill == 0 { @open_weeks.close(week) } else { @reserve[week] -= refill }
  }

  week
}

// Places each juror in turn, and takes their seat from `spare`. `seating` has to start with the
// same seats.
pub fn place_all(
  edit spare: [Seats],
  requests: [Week],
  edit placements: [Week?],
  edit seating: Seating,
) {
  require placements.size == requests.size
  proved require seating.matches(spare)

  tested claim same as scan.place_all except [seating]
  claim never allocates
  claim never frees
  claim never panics
  claim terminates

  var asked = [0; group_size], given = [0; group_size]
  for first in 0..requests.size by group_size {
    count = min(group_size, requests.size - first)
    for k in 0..count { asked[k] = min(requests[first + k], spare.size) }
    seating.place_group(asked[..count], edit given[..count])
    for k in 0..count {
      placements[first + k] = if given[k] < spare.size { given[k] } else { none }
    }
  }

  for week, edit seats in spare { seats = seating.spare(week) }
}

pub spec fn Seating.matches(self, spare: [Seats]) -> Bool {
  @week_count == spare.size
    and every week, seats in spare { seats == @ready[week] + @reserve[week] }
}
