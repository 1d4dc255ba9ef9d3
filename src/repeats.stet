// Finds the first juror who is listed twice. Keys narrow the search, and then names decide it.
import parallel
import ./batch { Batch }
import ./jurors { bucket_count, keys_per_bucket }

pub data Repeat { line: Int, first_line: Int }

// Below this many jurors, it's quicker to compare all their names than to search the buckets.
const few_jurors = 4096

const buckets_per_job = 16

pub fn find_first(batches: [Batch]) -> Repeat? {
  if batches.sum(batch => batch.jurors.size()) < few_jurors {
    return compare_names(batches, _ => true)
  }

  shared_keys = parallel
    .filled_by(bucket_count / buckets_per_job, job => {
      find_shared_keys(batches, job * buckets_per_job)
    })
    .flatten()
  if shared_keys.is_empty() { return none }

  // Other keys may land on the same bits, which only means that a few more names are compared.
  bit_count = 1 << min(u64(shared_keys.size).bit_width() + 7, 30)
  var suspects = List.filled(bit_count / 64, u64(0))
  for key in shared_keys { _ = mark(edit suspects, key & u32(bit_count - 1)) }
  compare_names(batches, key => is_marked(suspects, key & u32(bit_count - 1)))
}

// Returns the low 30 bits of each key that matches an earlier one in those bits.
simd fn find_shared_keys(batches: [Batch], first_bucket: Int) -> List<u32> {
  var shared_keys = List<u32>(), seen = List.filled(keys_per_bucket / 64, u64(0))
  for bucket in first_bucket..first_bucket + buckets_per_job {
    if bucket > first_bucket { seen.fill(0) }
    for number, batch in batches {
      if batches.get(number + 3) is some(later) { later.jurors.prefetch_bucket(bucket) }
      batch.jurors.each_in_bucket(bucket, upper => {
        // A `push` here would be compiled without a branch, which is slower when it's so rare.
        if mark(edit seen, upper) { shared_keys.extend([upper * bucket_count + u32(bucket)]) }
      })
    }
  }

  shared_keys
}

fn compare_names(batches: [Batch], is_suspect: pure fn(u32) -> Bool) -> Repeat? {
  var first_lines = Map<List<u8>, Int>()

  // Taking a few batches at a time saves reading on long after a repeat.
  for several in batches.chunks(32) {
    for suspects in take parallel.map(several, batch => list_suspects(batch, is_suspect)) {
      for (name, line) in take suspects {
        first_line = first_lines.get_or_insert(name, line)
        if first_line != line { return Repeat { line, first_line } }
      }
    }
  }

  none
}

inline fn list_suspects(batch: Batch, is_suspect: pure fn(u32) -> Bool) -> List<(List<u8>, Int)> {
  var suspects = List<(List<u8>, Int)>(), group = batch.jurors.before_first_group()
  while batch.jurors.next_group(edit group) {
    invariant batch.jurors.has_group(group)

    for k in 0..group.size {
      if is_suspect(group.keys[k]) {
        suspects.push((batch.jurors.name(group, k), batch.line(group.first + k)))
      }
    }
  }

  suspects
}

inline fn is_marked(words: [u64], bit: u32) -> Bool {
  words[bit / 64] & (u64(1) << (bit % 64)) != 0
}

// Returns whether the bit was set already.
inline fn mark(edit words: [u64], bit: u32) -> Bool {
  was_marked = is_marked(words, bit)
  words[bit / 64] |= u64(1) << (bit % 64)
  was_marked
}
