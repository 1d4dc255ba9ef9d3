import random

// The tree gains a level after 64, 4,096 and 262,144 weeks.
const sizes_at_edges = [1, 2, 63, 64, 65, 128, 129, 4095, 4096, 4097, 262_144, 262_145]

test "an empty calendar has no open week" { expect WeekTree.new([]).first_open(0) is none }

test "the search crosses a whole calendar of full weeks" {
  size = each(sizes_at_edges)
  var spare = List.filled(size, Seats(0))
  spare[size - 1] = 1
  var tree = WeekTree.new(spare)
  for from in [0, size / 2, size - 1] { expect tree.first_open(from) == size - 1 }
  expect tree.first_open(size) is none

  tree.close(size - 1)
  for from in [0, size / 2, size - 1] { expect tree.first_open(from) is none }
}

test "the search doesn't wrap around to an earlier week" {
  size = each(sizes_at_edges)
  var spare = List.filled(size, Seats(0))
  spare[0] = 1
  tree = WeekTree.new(spare)
  expect tree.first_open(0) == 0
  for from in [1, size / 2 + 1, max(size - 1, 1)] { expect tree.first_open(from) is none }
}

test "closing every week in order moves the first open one along" {
  size = each(64, 65, 4096, 4200)
  var tree = WeekTree.new(List.filled(size, Seats(1)))
  for week in 0..size {
    expect tree.first_open(0) == week
    tree.close(week)
  }

  expect tree.first_open(0) is none
}

type UpToThreeLevels = Int where 1 <= it <= 10_000

test "matches a sorted list of the open weeks" (size: UpToThreeLevels, open_count: u8, seed: u32) {
  var rng = random.new(seed), spare = List.filled(size, Seats(0))
  var open = List.filled_by(open_count, _ => rng.below(size)).sorted()
  open.dedup()
  for week in open { spare[week] = 1 }

  var tree = WeekTree.new(spare)
  for _ in 0..300 {
    from = rng.below(size)
    expected = open.find_where(week => week >= from).map(at => Week(open.remove(at)))
    expect tree.first_open(from) == expected
    if expected is some(week) { tree.close(week) }
  }
}
