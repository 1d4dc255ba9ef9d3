// The terms and lemmas that the proof of the search for repeats uses.
part of repeats

spec fn is_set(words: [u64], bit: u32) -> Bool {
  bit / 64 < words.size and has_bit(words[bit / 64], bit % 64)
}

spec fn low_bits(key: u32) -> u32 { key & (bucket_count * keys_per_bucket - 1) }

spec fn Suspects.includes(self, key: u32) -> Bool { is_set(@words, key & @mask) }

spec fn Suspects.among(self, listed: [ListedJuror]) -> [ListedJuror] {
  listed.filter(juror => @includes(key_of(juror.0)))
}

spec fn times_used(batches: [Batch], key: u32) -> Int {
  batches.sum(batch => batch.jurors.keys().count_of(key))
}

spec fn times_listed(listed: [ListedJuror], name: [u8]) -> Int {
  listed.count(juror => juror.0 == name)
}

// Whether a key that has come up `count` times so far is known to be seen, or to be shared.
spec fn is_noted(key: u32, count: Int, seen: [u64], shared_keys: [u32]) -> Bool {
  (count < 1 or is_set(seen, key / bucket_count % keys_per_bucket))
    and (count < 2 or shared_keys.has(low_bits(key)))
}

spec fn has_every_repeat(suspects: Suspects?, listed: [ListedJuror]) -> Bool {
  every juror in listed {
    times_listed(listed, juror.0) < 2
      or (suspects is some(found) and found.includes(key_of(juror.0)))
  }
}

spec fn first_line_of(listed: [ListedJuror], name: [u8]) -> Int? {
  claim (result is none) == (times_listed(listed, name) == 0)

  last = listed.last() else return none
  first_line_of(listed[..listed.size - 1], name)
    else (if last.0 == name { some(last.1) } else { none })
}

// The line of the first repeat, and that juror's first line.
spec fn first_repeat(listed: [ListedJuror]) -> (Int, Int)? {
  last = listed.last() else return none
  if first_repeat(listed[..listed.size - 1]) is some(lines) { return lines }
  first_line = first_line_of(listed[..listed.size - 1], last.0) else return none
  (last.1, first_line)
}

spec fn reports(repeat: Repeat?, lines: (Int, Int)?) -> Bool {
  found = repeat else return lines is none
  lines is some((line, first_line)) and found.line == line and found.first_line == first_line
}

spec fn has_lines(first_lines: Map<List<u8>, Int>, listed: [ListedJuror]) -> Bool {
  first_repeat(listed) is none
    and every name: List<u8> { first_lines.get(name) == first_line_of(listed, name) }
}

proof fn first_line_is_listed(listed: [ListedJuror], name: [u8]) {
  claim if first_line_of(listed, name) is some(line) {
    any at in 0..listed.size { listed[at].0 == name and listed[at].1 == line }
  } else {
    every juror in listed { juror.0 != name }
  }

  if listed.size > 0 { first_line_is_listed(listed[..listed.size - 1], name) }
}

proof fn first_repeat_is_right(listed: [ListedJuror]) {
  claim (first_repeat(listed) is none) == are_distinct(listed)
  claim if first_repeat(listed) is some((line, first_line)) {
    is_first_repeat(listed, line, first_line)
  }

  if listed.last() is some(last) {
    first_repeat_is_right(listed[..listed.size - 1])
    first_line_is_listed(listed[..listed.size - 1], last.0)
  }
}

proof fn later_jurors_change_nothing(listed: [ListedJuror], later: [ListedJuror]) {
  claim if first_repeat(listed) is not none { first_repeat(listed + later) == first_repeat(listed) }

  if later.size > 0 { later_jurors_change_nothing(listed, later[..later.size - 1]) }
}

proof fn suspect_keeps_first_line(listed: [ListedJuror], suspects: Suspects, name: [u8]) {
  claim if suspects.includes(key_of(name)) {
    first_line_of(suspects.among(listed), name) == first_line_of(listed, name)
  }

  if listed.size > 0 {
    suspect_keeps_first_line(listed[..listed.size - 1], suspects, name)
  }
}

proof fn only_suspects_matter(listed: [ListedJuror], suspects: Suspects?) {
  require has_every_repeat(suspects, listed)

  claim first_repeat(listed)
    == if suspects is some(found) { first_repeat(found.among(listed)) } else { none }

  if listed.last() is some(last) {
    earlier = listed[..listed.size - 1]
    prove every juror in listed {
      times_listed(listed, juror.0) == times_listed(earlier, juror.0) + Int(juror.0 == last.0)
    }

    only_suspects_matter(earlier, suspects)
    if suspects is some(found) { suspect_keeps_first_line(earlier, found, last.0) }
  }
}

proof fn names_share_keys(batches: [Batch], name: [u8]) {
  claim times_listed(listing(batches), name) <= times_used(batches, key_of(name))

  if batches.last() is some(last) {
    names_share_keys(batches[..batches.size - 1], name)
    jurors_share_keys(last.listing(), last.jurors.keys(), name)
  }
}

proof fn jurors_share_keys(listed: [ListedJuror], keys: [u32], name: [u8]) {
  require keys.size == listed.size, every at, juror in listed { keys[at] == key_of(juror.0) }

  claim times_listed(listed, name) <= keys.count_of(key_of(name))

  if keys.size > 0 {
    jurors_share_keys(listed[..keys.size - 1], keys[..keys.size - 1], name)
  }
}

proof fn batch_is_next(batches: [Batch], number: Int, suspects: Suspects) {
  require 0 <= number < batches.size

  spec so_far = suspects.among(listing(batches[..number + 1]))
  claim so_far
    == suspects.among(listing(batches[..number])) + suspects.among(batches[number].listing())
  claim suspects.among(listing(batches)) == so_far + suspects.among(listing(batches[number + 1..]))

  flat_map_join(batches[..number + 1], batches[number + 1..], batch => batch.listing())
}
