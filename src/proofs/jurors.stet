// The terms and lemmas that say where each juror's key and tail are stored.
part of jurors

spec fn ends_at(text: [u8], name: [u8], end: Int) -> Bool {
  name.size <= end <= text.size and text[end - name.size..end] == name
}

spec fn tails_of(names: [List<u8>]) -> [u8] { names.flat_map(name => tail_of(name)) }

proof fn tail_is_in_place(names: [List<u8>], row: Int) {
  require 0 <= row < names.size

  claim tails_of(names[..row + 1]) == tails_of(names[..row]) + tail_of(names[row])
  claim tails_of(names) == tails_of(names[..row]) + tail_of(names[row]) + tails_of(names[row + 1..])
}

pub spec fn in_bucket(keys: [u32], bucket: Int) -> [u32] {
  keys.filter(key => key % bucket_count == bucket)
}

spec fn is_stored(upper_keys: [u8], at: Int, key: u32) -> Bool {
  0 <= at <= upper_keys.size - 3
    and upper_keys[at] == u8.wrap(key >> 8)
    and upper_keys[at + 1] == u8.wrap(key >> 16)
    and upper_keys[at + 2] == u8.wrap(key >> 24)
}

spec fn are_stored(upper_keys: [u8], start: Int, keys: [u32]) -> Bool {
  every number, key in keys { is_stored(upper_keys, start + 3 * number, key) }
}

spec fn are_in_buckets(keys: [u32], starts: [Size; bucket_count + 1], upper_keys: [u8]) -> Bool {
  every bucket in 0..bucket_count {
    starts[bucket + 1] == starts[bucket] + 3 * in_bucket(keys, bucket).size
      and are_stored(upper_keys, starts[bucket], in_bucket(keys, bucket))
  }
}

proof fn next_in_bucket(keys: [u32], row: Int, bucket: Int) {
  require 0 <= row < keys.size

  claim in_bucket(keys[..row + 1], bucket)
    == in_bucket(keys[..row], bucket)
      + (if bucket == keys[row] % bucket_count { [keys[row]] } else { [] })
  claim in_bucket(keys, bucket)
    == in_bucket(keys[..row + 1], bucket) + in_bucket(keys[row + 1..], bucket)
}

// Whether the group has some of these jurors, and is ready to move on to the next ones.
pub spec fn Jurors.has_group(self, group: Group) -> Bool {
  opaque

  claim if result { group.first + group.size <= @names.size }

  end = group.first + group.size
  end <= @names.size
    and @keys().is_prefix_of(group.all_keys)
    and (end == @names.size
      or (end % group_size == 0 and group.tails_end == tails_of(@names[..end]).size))
    and every k in 0..group.size {
      group.keys[k] == key_of(@names[group.first + k])
        and spells_key(group.keys[k], group.heads[k], group.ninths[k], group.digit_counts[k])
        and group.tail_sizes[k] == tail_of(@names[group.first + k]).size
        and group.tail_starts[k] == tails_of(@names[..group.first + k]).size
    }
}

proof fn is_in_group(jurors: Jurors, group: Group, k: Int) {
  require jurors.has_group(group), 0 <= k < group.size

  spec (start, end) = (group.tail_starts[k], group.tail_starts[k] + group.tail_sizes[k])
  claim 0 <= start <= end <= jurors.tails.size - padding
  claim jurors.names[group.first + k] == head_of(group.keys[k]) + jurors.tails[start..end]
  claim spells_key(group.keys[k], group.heads[k], group.ninths[k], group.digit_counts[k])

  name_splits(jurors.names[group.first + k])
  tail_is_in_place(jurors.names, group.first + k)
}
