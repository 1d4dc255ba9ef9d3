// The jurors of a batch of requests, stored so that they're small, and quick to check for repeats.
//
// Each juror has a key and a tail. If a juror is a number of up to nine digits, alone or before a
// space, the key is that number and the tail is what follows it. Otherwise the key is a hash, and
// the tail is the whole juror. So equal jurors have equal keys, and others seldom do.
//
// The keys are sorted into buckets by their low byte, so that one bucket at a time can be searched
// for repeats within the processor's cache. That low byte is kept in the order of the rows, and
// says which bucket to take each row's key from.
part proofs/jurors, proofs/keys

import ./digits { group_size, word_starts_with }
import ./packed { Packed }

// Texts are copied this many bytes at a time, so each buffer needs that many to spare at its end.
pub const padding = 32

pub const bucket_count = 256
pub const keys_per_bucket = 1 << 22

// A bucket of an ordinary batch takes about this many lines of the cache.
const prefetched_lines = 6

const hash_flag: u32 = 1 << 30  // This is above every number of nine digits.
const multiplier: u64 = 0x9e37_79b9_7f4a_7c15

pub type Jurors {
  pub readonly names: ProofOnly<List<List<u8>>>,
  buckets: List<u8>,
  bucket_starts: [Size; bucket_count + 1],  // These are offsets in `upper_keys`.
  upper_keys: List<u8>,                     // The other three bytes of each key.
  tail_sizes: Packed,
  tails: List<u8>,
}
  claim @buckets.size == @names.size and @tail_sizes.size == @names.size
  claim every row, name in @names {
    @buckets[row] == key_of(name) % bucket_count and @tail_sizes.numbers[row] == tail_of(name).size
  }
  claim are_in_buckets(@keys(), @bucket_starts, @upper_keys)
  claim @tails.size == tails_of(@names).size + padding and tails_of(@names).is_prefix_of(@tails)

pub spec fn Jurors.keys(self) -> [u32] { @names.map(name => key_of(name)) }

pub type Bucket = Int where 0 <= it < bucket_count

type DigitCount = Int where 0 <= it <= 9

// Up to `group_size` jurors from the row `first` on, unpacked so that they're ready to be written.
pub type Group {
  pub readonly first: Size = 0,
  pub readonly size: Int where 0 <= it <= group_size = 0,
  pub readonly keys: [u32; group_size] = [0; group_size],
  pub readonly tail_sizes: [Int; group_size] = [0; group_size],
  tail_starts: [Int; group_size] = [0; group_size],
  heads: [u64; group_size] = [0; group_size],  // The first eight digits of each number.
  ninths: [u32; group_size] = [0; group_size],
  digit_counts: [DigitCount; group_size] = [0; group_size],
  tails_end: Int = 0,
  all_keys: List<u32>,  // For every row of the batch.
}

pub simd fn Jurors.of(names: [Text]) -> Jurors {
  claim result.names.size == names.size and every row, name in names { result.names[row] == name }

  var text = List<u8>(), starts: List<Int> = [0]
  for row, name in names {
    invariant starts.size == row + 1 and starts[row] == text.size
    invariant every done in 0..row {
      0 <= starts[done] <= starts[done + 1] <= text.size
        and text[starts[done]..starts[done + 1]] == names[done]
    }

    text.extend(name)
    starts.push(text.size)
  }

  text.grow_by(padding, 0)
  Jurors.from_spans(text, names.size, row => (starts[row], starts[row + 1]))
}

// `span` says where each row's juror starts and ends in `text`, which has `padding` after them.
pub inline fn Jurors.from_spans<E>(
  text: [u8],
  size: Size,
  span: fn(Int) -> (Int, Int) fails E,
) -> Jurors fails E {
  claim if succeeds {
    result.names.size == size and every row, name in result.names {
      span(row) returns (start, end) and 0 <= start <= end <= text.size and name == text[start..end]
    }
  }

  // Each group is fetched, has its numbers read in vectors, and then has its tails copied.
  var tail_sizes = List.filled(size.round_up(group_size), 0)
  var keys = List.filled(size.round_up(group_size), u32(0))
  var tails = List.filled(size + padding, u8(0)), used: Size = 0
  var heads = [u64(0); group_size], nexts = [u64(0); group_size], sizes = [u64(0); group_size]
  var ends = [0; group_size]
  spec var names: List<List<u8>> = []
  for number in 0..size.ceil_div(group_size) {
    invariant names.size == min(number * group_size, size)
    invariant every row, name in names {
      span(row) returns (start, end) and 0 <= start <= end <= text.size and name == text[start..end]
    }

    invariant every row, name in names {
      keys[row] == key_of(name) and tail_sizes[row] == tail_of(name).size
    }

    invariant used + padding <= tails.size and tails[..used] == tails_of(names)

    first = number * group_size
    count = min(group_size, size - first)
    spec var next_names: List<List<u8>> = []
    for k in 0..count {
      invariant next_names.size == k
      invariant every done, name in next_names {
        span(first + done) returns (start, end)
          and 0 <= start <= end <= text.size
          and name == text[start..end]
      }

      invariant every done, name in next_names {
        ends_at(text, name, ends[done]) and is_fetched(name, heads[done], nexts[done], sizes[done])
      }

      (start, end) = span(first + k)
      (name, window) = (text[start..end], text[start..start + 16])
      (heads[k], nexts[k], sizes[k], ends[k]) =
        (window.load_le64(0), window.load_le64(8), u64(name.size), end)
      proof loads_fetch(text, start, end)
      spec next_names = next_names + [name]
    }

    split_group(
      text,
      proof_only(next_names),
      count,
      heads,
      nexts,
      sizes,
      ends,
      edit keys[first..first + group_size],
      edit tail_sizes[first..first + group_size],
      edit tails,
      edit used,
    )
    spec names = names + next_names
  }

  keys.truncate(size)
  tail_sizes.truncate(size)
  prove keys == names.map(name => key_of(name))
  (bucket_starts, upper_keys) = sort_into_buckets(keys)
  Jurors {
    names: proof_only(names),
    buckets: keys.map(key => u8.wrap(key)),
    bucket_starts,
    upper_keys,
    tail_sizes: Packed.of(tail_sizes),
    tails: copy tails[..used + padding],
  }
}

// Splits a group of fetched jurors into their keys and tails, and adds the tails to
// `tails[..used]`.
inline fn split_group(
  text: [u8],
  names: ProofOnly<List<List<u8>>>,
  count: Int,
  heads: [u64; group_size],
  nexts: [u64; group_size],
  sizes: [u64; group_size],
  ends: [Int; group_size],
  edit keys: [u32],
  edit tail_sizes: [Int],
  edit tails: List<u8>,
  edit used: Size,
) {
  proved require names.size == count
    and count <= group_size
    and keys.size == group_size
    and tail_sizes.size == group_size
  proved require every k, name in names {
    ends_at(text, name, ends[k]) and is_fetched(name, heads[k], nexts[k], sizes[k])
  }

  proved require used + padding <= tails.size

  claim every k, name in names {
    keys[k] == key_of(name) and tail_sizes[k] == tail_of(name).size
  }

  claim used + padding <= tails.size and tails[..used] == (old tails)[..old used] + tails_of(names)

  for k in 0..group_size {
    invariant every done in 0..min(k, count) { is_split(names[done], keys[done], tail_sizes[done]) }

    (number, digit_count) = leading_number(heads[k], nexts[k], sizes[k])
    (keys[k], tail_sizes[k]) = (number, Int.wrap(sizes[k] -% digit_count))
    proof if k < count { number_splits_name(names[k], number, digit_count) }
  }

  for k in 0..count {
    invariant used + padding <= tails.size
      and tails[..used] == (old tails)[..old used] + tails_of(names[..k])

    (start, end) = (ends[k] - tail_sizes[k], ends[k])
    if keys[k] == 0 { keys[k] = hash(text, start, end) }
    append_tail(edit tails, used, text, start, tail_sizes[k])
    used += tail_sizes[k]
  }
}

// A short tail is copied with the bytes that follow it, which is quicker than a copy of its size.
inline fn append_tail(edit tails: List<u8>, used: Size, text: [u8], start: Int, size: Int) {
  proved require used <= tails.size and 0 <= start and 0 <= size <= text.size - start

  claim used + size + padding <= tails.size
  claim tails[..used + size] == (old tails)[..used] + text[start..start + size]

  if size <= padding and used + 2 * padding <= tails.size {
    tails[used..used + padding].copy_from(text[start..start + padding])
  } else {
    if used + size + 2 * padding > tails.size { tails.grow_to(2 * (used + size + padding), 0) }
    tails[used..used + size].copy_from(text[start..start + size])
  }
}

// Returns the number that's a juror's key, and its count of digits, or two zeros if there's none.
// `head` and `next` are the first 16 bytes from where the juror starts.
inline fn leading_number(head: u64, next: u64, size: u64) -> (u32, u64) {
  claim every name: List<u8> {
    if is_fetched(name, head, next, size) { is_number_of(name, result.0, result.1) }
  }

  short_count = min(digits.count_leading(head), size)
  short = digits.combine(digits.values(head, short_count))
  ninth = (next & 0xff) ^ '0'
  has_ninth = (short_count == 8) & (size > 8) & (ninth <= 9)
  count = if has_ninth { u64(9) } else { short_count }
  number = if has_ninth { u64(short) * 10 +% ninth } else { u64(short) }

  following = ((if count < 8 { head } else { next }) >> Int((count * 8) % 64)) & 0xff
  is_key = (count != 0) & (head & 0xff != '0') & ((count == size) | (following == ' '))
  prove every name: List<u8> {
    if is_fetched(name, head, next, size) {
      is_number_of(name, u32.wrap(if is_key { number } else { 0 }), if is_key { count } else { 0 })
    }
  } by {
    prove head & 0xff == byte_of(head, 0) and next & 0xff == byte_of(next, 0)
    prove (ninth <= 9) == ('0' <= byte_of(next, 0) <= '9')
      and (ninth > 9 or ninth == byte_of(next, 0) - '0') by bits
    prove following
      == if count < 8 { byte_of(head, Int(count)) } else { byte_of(next, Int(count) - 8) } by bits
    if is_key {
      digits.digits_are_read(head, name[..Int(short_count)])
      one_decimal(name[..Int(count)])
    }
  }

  (u32.wrap(if is_key { number } else { 0 }), if is_key { count } else { 0 })
}

fn hash(text: [u8], start: Size, end: Size) -> u32 {
  require start <= end <= text.size

  claim result == hash_of(text[start..end])

  var state = u64(end - start)
  for number in 0..(end - start).ceil_div(8) {
    invariant state == hash_state(text[start..end], number)

    at = start + 8 * number
    proof if at + 8 <= text.size { only_name_is_hashed(text, start, end, number) }
    state = mix(state, text.load_le64(at) <<% (8 * max(at + 8 - end, 0)))
  }

  as_key(state)
}

inline fn mix(state: u64, word: u64) -> u64 {
  ((state ^ word) *% multiplier) ^ (state ^ word).mul_high(multiplier)
}

inline fn as_key(state: u64) -> u32 {
  claim result >= hash_flag

  u32((state *% multiplier) >> 34) | hash_flag
}

fn sort_into_buckets(keys: [u32]) -> ([Size; bucket_count + 1], List<u8>) {
  claim are_in_buckets(keys, result.0, result.1)

  var next = [Size(0); bucket_count], starts = [Size(0); bucket_count + 1]
  for row, key in keys {
    invariant every bucket in 0..bucket_count {
      next[bucket] == 3 * in_bucket(keys[..row], bucket).size
    }

    next[key % bucket_count] += 3
  }

  for bucket in 0..bucket_count {
    invariant every done in 0..bucket {
      next[done] == starts[done]
        and starts[done + 1] == starts[done] + 3 * in_bucket(keys, done).size
    }

    invariant every later in 0..=bucket {
      every done in 0..later { starts[done + 1] <= starts[later] }
    }

    starts[bucket + 1] = starts[bucket] + next[bucket]
    next[bucket] = starts[bucket]
  }

  var upper_keys = List.filled(3 * keys.size + 1, u8(0))
  for row, key in keys {
    invariant every bucket in 0..bucket_count {
      next[bucket] == starts[bucket] + 3 * in_bucket(keys[..row], bucket).size
        and are_stored(upper_keys, starts[bucket], in_bucket(keys[..row], bucket))
    }

    prove every bucket in 0..bucket_count {
      in_bucket(keys[..row + 1], bucket)
          == in_bucket(keys[..row], bucket)
            + (if bucket == key % bucket_count { [key] } else { [] })
        and in_bucket(keys[..row + 1], bucket).size <= in_bucket(keys, bucket).size
    }

    at = next[key % bucket_count]
    next[key % bucket_count] = at + 3
    store_upper(edit upper_keys, at, key)
  }

  (starts, upper_keys)
}

inline fn store_upper(edit upper_keys: [u8], at: Size, key: u32) {
  claim is_stored(upper_keys, at, key)
  claim every other, byte in upper_keys { at <= other < at + 3 or byte == (old upper_keys)[other] }

  upper_keys[at + 2] = u8(key >> 24)
  upper_keys.store_le16(at, u16.wrap(key >> 8))
}

// Returns the key that's stored at `at`, without its low byte, which is 0.
inline fn load_upper(upper_keys: [u8], at: Int) -> u32 {
  claim every key: u32 {
    if is_stored(upper_keys, at, key) { result == key & 0xffff_ff00 }
  }

  upper_keys.load_le32(at) <<% 8
}

pub fn Jurors.size(self) -> Size {
  claim result == @names.size

  @buckets.size
}

// Returns an empty group, for `next_group` to start from.
pub fn Jurors.before_first_group(self) -> Group {
  claim @has_group(result) and result.first == 0 and result.size == 0

  Group { all_keys: @keys_by_row() }
}

// Moves on to the jurors that come after the group's, or returns false if there are none.
pub inline fn Jurors.next_group(self, edit group: Group) -> Bool {
  proved require @has_group(group)

  spec first = old group.first + old group.size
  claim @has_group(group) and result == (first < @names.size)
  claim if result {
    group.first == first
      and first % group_size == 0
      and group.size == min(group_size, @names.size - first)
  } else {
    group.first + group.size == first and first == @names.size
  }

  claim every k in 0..group.size { group.keys[k] == key_of(@names[group.first + k]) }

  start = group.first + group.size
  if start >= @size() { return false }
  (group.first, group.size) = (start, min(group_size, @size() - start))
  group.keys.copy_from(group.all_keys[start..start + group_size])
  for k in 0..group_size {
    invariant every done in 0..k {
      if is_valid_key(group.keys[done]) {
        spells_key(
          group.keys[done],
          group.heads[done],
          group.ninths[done],
          group.digit_counts[done],
        )
      }
    }

    (head, ninth, digit_count) = spell(group.keys[k])
    (group.heads[k], group.ninths[k], group.digit_counts[k]) = (head, ninth, Int(digit_count))
  }

  @tail_sizes.unpack(start, edit group.tail_sizes)
  for k in 0..group_size {
    invariant every done in 0..min(k, group.size) {
      group.tail_starts[done] == tails_of(@names[..start + done]).size
    }

    invariant k > group.size or group.tails_end == tails_of(@names[..start + k]).size

    group.tail_starts[k] = group.tails_end
    group.tails_end += group.tail_sizes[k]
  }

  prove every k in 0..group.size { is_valid_key(group.keys[k]) } by {
    name_splits(@names[start + k])
  }

  true
}

// Zeros fill the last group.
fn Jurors.keys_by_row(self) -> List<u32> {
  claim @keys().is_prefix_of(result)

  for at in 0..@upper_keys.size by 64 { @upper_keys.prefetch(at) }
  var keys = List.filled(@size().round_up(group_size), u32(0)), next = @bucket_starts
  for row, bucket in @buckets {
    invariant every other in 0..bucket_count {
      next[other] == @bucket_starts[other] + 3 * in_bucket(@keys()[..row], other).size
    }

    prove every other in 0..bucket_count {
      in_bucket(@keys()[..row + 1], other).size
        == in_bucket(@keys()[..row], other).size + Int(other == bucket)
    }

    proof next_in_bucket(@keys(), row, bucket)
    at = next[bucket]
    prove is_stored(@upper_keys, at, @keys()[row])
    keys[row] = load_upper(@upper_keys, at) | u32(bucket)
    next[bucket] = at + 3
  }

  keys
}

// Returns the first eight digits of a key's number, its ninth, and how many it has. A hash has
// none.
inline fn spell(key: u32) -> (u64, u32, u64) {
  claim result.2 <= 9
  claim if is_valid_key(key) { spells_key(key, result.0, result.1, result.2) }

  (has_ninth, tens) = (key >= digits.limit, key / 10)
  (head, count) = digits.unpadded(if has_ninth { tens } else { key })
  (head, key -% tens *% 10 +% '0', if key >= hash_flag { 0 } else if has_ninth { 9 } else { count })
}

pub inline fn Jurors.bucket_size(self, bucket: Bucket) -> Int {
  claim result == in_bucket(@keys(), bucket).size

  (@bucket_starts[bucket + 1] - @bucket_starts[bucket]) / 3
}

// Returns one of the bucket's keys, as a number below `keys_per_bucket`.
pub inline fn Jurors.upper_key(self, bucket: Bucket, number: Size) -> u32 {
  claim if in_bucket(@keys(), bucket).get(number) is some(key) {
    result == key / bucket_count % keys_per_bucket
  }

  at = @bucket_starts[bucket] + 3 * number
  @upper_keys.load_le32(at) % keys_per_bucket
}

pub inline fn Jurors.prefetch_bucket(self, bucket: Bucket) {
  for line in 0..prefetched_lines { @upper_keys.prefetch(@bucket_starts[bucket] + 64 * line) }
}

pub fn Jurors.name(self, group: Group, k: Int) -> List<u8> {
  proved require @has_group(group) and 0 <= k < group.size

  claim result == @names[group.first + k]

  proof is_in_group(self, group, k)
  tail = @tail(group, k)
  if group.keys[k] < hash_flag { concat(["{group.keys[k]}", tail]) } else { tail }
}

fn Jurors.tail(self, group: Group, k: Int) -> [u8] {
  @tails[group.tail_starts[k]..][..group.tail_sizes[k]]
}

// Returns the tails one after another, followed by two more bytes.
pub fn Jurors.all_tails(self) -> [u8] { @tails[..@tails.size - padding + 2] }

// Whether the tails are UTF-8 when they're put together.
pub fn Jurors.is_utf8(self) -> Bool { @tails[..@tails.size - padding].utf8() is not none }

// Returns a bound on the size of all the names together.
pub fn Jurors.most_bytes(self) -> Int { 9 * @size() + @tails.size }

// Writes the juror's name and returns its size. It may overwrite the first `2 * padding` bytes.
pub inline fn Jurors.write(self, group: Group, k: Int, edit out: [u8]) -> Int {
  proved require @has_group(group) and 0 <= k < group.size

  claim 0 <= result <= out.size and out[..result] == @names[group.first + k]

  size = @write_short(group, k, edit out)
  if group.tail_sizes[k] > padding { out[group.digit_counts[k]..size].copy_from(@tail(group, k)) }
  size
}

// Does the same for a juror whose tail is no longer than `padding`.
pub inline fn Jurors.write_short(self, group: Group, k: Int, edit out: [u8]) -> Int {
  proved require @has_group(group) and 0 <= k < group.size

  spec name = @names[group.first + k]
  spec written = name.size - max(group.tail_sizes[k] - padding, 0)
  claim result == name.size and 0 <= written <= out.size and out[..written] == name[..written]

  proof is_in_group(self, group, k)
  out.store_le64(0, group.heads[k])
  out[8] = u8.wrap(group.ninths[k])

  (at, from) = (group.digit_counts[k], group.tail_starts[k])
  out[at..at + padding].copy_from(@tails[from..from + padding])
  at + group.tail_sizes[k]
}
