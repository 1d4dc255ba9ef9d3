// Finds the first juror who is listed twice. Keys narrow the search, and then names decide it.
part proofs/repeats

import parallel
import ./batch { Batch }
import ./jurors { Bucket, bucket_count, in_bucket, key_of, keys_per_bucket }
import ./problems { Invalid }

pub data Repeat { line: Int, first_line: Int }

// A juror's name, and the line that it's on.
type ListedJuror = (List<u8>, Int)

// A bit for each value of a key's low bits, which is set if jurors with that key may be repeated.
type Suspects { words: List<u64>, mask: u32 }

// Below this many jurors, it's quicker to compare all their names than to search the buckets.
const few_jurors = 4096

const buckets_per_job = 16
const batches_at_once = 32

pub fn Repeat.mistake(self) -> Invalid {
  Invalid { line: @line, problem: :repeated_juror(@first_line) }
}

pub spec fn listing(batches: [Batch]) -> [ListedJuror] {
  batches.flat_map(batch => batch.listing())
}

pub spec fn are_distinct(listed: [ListedJuror]) -> Bool {
  every later in 0..listed.size {
    every earlier in 0..later { listed[earlier].0 != listed[later].0 }
  }
}

// Whether these are the lines of one juror, and nobody is listed twice before the second of them.
pub spec fn is_first_repeat(listed: [ListedJuror], line: Int, first_line: Int) -> Bool {
  any later in 0..listed.size {
    listed[later].1 == line and are_distinct(listed[..later]) and any earlier in 0..later {
      listed[earlier].0 == listed[later].0 and listed[earlier].1 == first_line
    }
  }
}

pub fn find_first(batches: [Batch]) -> Repeat? {
  claim (result is none) == are_distinct(listing(batches))
  claim if result is some(repeat) {
    is_first_repeat(listing(batches), repeat.line, repeat.first_line)
  }

  proof first_repeat_is_right(listing(batches))
  suspects = find_suspects(batches)
  proof only_suspects_matter(listing(batches), suspects)
  compare_names(batches, try suspects)
}

// Returns none if no two jurors share a key.
fn find_suspects(batches: [Batch]) -> Suspects? {
  claim has_every_repeat(result, listing(batches))

  if batches.sum(batch => batch.jurors.size()) < few_jurors {
    return Suspects { words: [1], mask: 0 }
  }

  shared_keys = parallel
    .filled_by(bucket_count / buckets_per_job, job => {
      find_shared_keys(batches, job * buckets_per_job)
    })
    .flatten()
  prove every key: u32 {
    if times_used(batches, key) >= 2 { shared_keys.has(low_bits(key)) }
  } by {
    job = key % bucket_count / buckets_per_job
    prove find_shared_keys(batches, job * buckets_per_job).has(low_bits(key))
  }

  prove every juror in listing(batches) {
    if times_listed(listing(batches), juror.0) >= 2 { shared_keys.has(low_bits(key_of(juror.0))) }
  } by {
    names_share_keys(batches, juror.0)
  }

  if shared_keys.is_empty() { return none }

  Suspects.of(shared_keys)
}

// Other keys may land on the same bits, which only means that a few more names are compared.
fn Suspects.of(shared_keys: [u32]) -> Suspects {
  claim every key: u32 {
    if shared_keys.has(low_bits(key)) { result.includes(key) }
  }

  bit_count = 1 << min(u64(shared_keys.size).bit_width() + 7, 30)
  mask = u32(bit_count - 1)
  var words = List.filled(bit_count / 64, u64(0))
  for at, key in shared_keys {
    invariant every done in 0..at { is_set(words, shared_keys[done] & mask) }

    _ = mark(edit words, key & mask)
  }

  prove every key: u32 { low_bits(key) & mask == key & mask }
  Suspects { words, mask }
}

// Returns the low 30 bits of each key that matches an earlier one in those bits.
simd fn find_shared_keys(batches: [Batch], first_bucket: Int) -> List<u32> {
  claim every key: u32 {
    if first_bucket <= key % bucket_count < first_bucket + buckets_per_job
        and times_used(batches, key) >= 2 {
      result.has(low_bits(key))
    }
  }

  var shared_keys = List<u32>(), seen = List.filled(keys_per_bucket / 64, u64(0))
  for bucket in first_bucket..first_bucket + buckets_per_job {
    invariant every key: u32 {
      if first_bucket <= key % bucket_count < bucket and times_used(batches, key) >= 2 {
        shared_keys.has(low_bits(key))
      }
    }

    if bucket > first_bucket { seen.fill(0) }
    search_bucket(batches, bucket, edit seen, edit shared_keys)
  }

  shared_keys
}

inline fn search_bucket(
  batches: [Batch],
  bucket: Bucket,
  edit seen: [u64],
  edit shared_keys: List<u32>,
) {
  claim every key: u32 {
    if (old shared_keys).has(key) { shared_keys.has(key) }
  }

  claim every key: u32 {
    if key % bucket_count == bucket { is_noted(key, times_used(batches, key), seen, shared_keys) }
  }

  for number, batch in batches {
    // A key that has come up once is marked, and one that has come up twice is listed.
    invariant every key: u32 {
      if key % bucket_count == bucket {
        is_noted(key, times_used(batches[..number], key), seen, shared_keys)
      }
    }

    if batches.get(number + 3) is some(later) { later.jurors.prefetch_bucket(bucket) }
    spec keys = in_bucket(batch.jurors.keys(), bucket)
    for at in 0..batch.jurors.bucket_size(bucket) {
      invariant every key: u32 {
        if key % bucket_count == bucket {
          is_noted(
            key,
            times_used(batches[..number], key) + keys[..at].count_of(key),
            seen,
            shared_keys,
          )
        }
      }

      upper = batch.jurors.upper_key(bucket, at)

      // A `push` here would be compiled without a branch, which is slower when it's so rare.
      if mark(edit seen, upper) { shared_keys.extend([upper * bucket_count + u32(bucket)]) }
    }
  }
}

fn compare_names(batches: [Batch], suspects: Suspects) -> Repeat? {
  claim reports(result, first_repeat(suspects.among(listing(batches))))

  var first_lines = Map<List<u8>, Int>()

  // Taking a few batches at a time saves reading on long after a repeat.
  for round in 0..batches.size.ceil_div(batches_at_once) {
    invariant has_lines(
      first_lines,
      suspects.among(listing(batches[..min(round * batches_at_once, batches.size)])),
    )

    first = round * batches_at_once
    several = batches[first..min(first + batches_at_once, batches.size)]
    for number, listed in take parallel.map(several, batch => list_suspects(batch, suspects)) {
      invariant has_lines(first_lines, suspects.among(listing(batches[..first + number])))

      spec (earlier, next) = (suspects.among(listing(batches[..first + number])), listed)
      proof batch_is_next(batches, first + number, suspects)
      proof later_jurors_change_nothing(
        earlier + next,
        suspects.among(listing(batches[first + number + 1..])),
      )
      for at, (name, line) in take listed {
        invariant has_lines(first_lines, earlier + next[..at])

        prove earlier + next[..at + 1] == (earlier + next[..at]) + [next[at]]
        prove earlier + next == (earlier + next[..at + 1]) + next[at + 1..]
        proof later_jurors_change_nothing(earlier + next[..at + 1], next[at + 1..])
        if first_lines.put(name, line) is some(first_line) { return Repeat { line, first_line } }
      }
    }
  }

  none
}

fn list_suspects(batch: Batch, suspects: Suspects) -> List<ListedJuror> {
  claim result == suspects.among(batch.listing())

  var listed = List<ListedJuror>(), group = batch.jurors.before_first_group()
  while batch.jurors.next_group(edit group) {
    invariant listed == suspects.among(batch.listing()[..group.first + group.size])

    for k in 0..group.size {
      invariant listed == suspects.among(batch.listing()[..group.first + k])

      if is_marked(suspects.words, group.keys[k] & suspects.mask) {
        listed.push((batch.jurors.name(group, k), batch.line(group.first + k)))
      }
    }
  }

  listed
}

inline fn is_marked(words: [u64], bit: u32) -> Bool {
  claim result == is_set(words, bit)

  words[bit / 64] & (u64(1) << (bit % 64)) != 0
}

// Returns whether the bit was set already.
inline fn mark(edit words: [u64], bit: u32) -> Bool {
  claim result == is_set(old words, bit)
  claim every other: u32 {
    is_set(words, other) == (other == bit or is_set(old words, other))
  }

  was_marked = is_marked(words, bit)
  words[bit / 64] |= u64(1) << (bit % 64)
  was_marked
}
