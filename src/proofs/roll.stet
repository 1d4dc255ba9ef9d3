// A lemma about the roll's batches.
part of roll

proof fn first_batches_have_theirs(roll: Roll, count: Int) {
  require 0 <= count <= roll.batches.size

  claim all_numbers(roll.waits[..count]).size == all_asked(roll.batches[..count]).size
  claim weeks_after(
    roll.capacities.size,
    all_asked(roll.batches[..count]),
    all_numbers(roll.waits[..count]),
  ) == range_list(0, count).flat_map(number => roll.placements_in(number))

  if count > 0 {
    last = count - 1
    first_batches_have_theirs(roll, last)
  }
}
