// A lemma about the roster's batches.
part of roster

proof fn first_batches_have_theirs(roster: Roster, count: Int) {
  require 0 <= count <= roster.batches.size

  claim all_numbers(roster.waits[..count]).size == all_asked(roster.batches[..count]).size
  claim weeks_after(
    roster.capacities.size,
    all_asked(roster.batches[..count]),
    all_numbers(roster.waits[..count]),
  ) == range_list(0, count).flat_map(number => roster.placements_in(number))

  if count > 0 {
    last = count - 1
    first_batches_have_theirs(roster, last)
  }
}
