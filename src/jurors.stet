// The jurors of a batch of requests, stored so that they're small, and quick to check for repeats.
//
// Each juror has a key and a tail. If a juror is a number of up to nine digits, alone or before a
// space, the key is that number and the tail is what follows it. Otherwise the key is a hash, and
// the tail is the whole juror. So equal jurors have equal keys, and others seldom do.
//
// The keys are sorted into buckets by their low byte, so that one bucket at a time can be searched
// for repeats within the processor's cache. That low byte is kept in the order of the rows, and
// says which bucket to take each row's key from.
part proofs/keys

import ./digits { group_size, word_starts_with }
import ./packed { Packed }

// Texts are copied this many bytes at a time, so each buffer needs that many to spare at its end.
pub const padding = 32

pub const bucket_count = 256
pub const keys_per_bucket = 1 << 22

// A bucket of an ordinary batch takes about this many lines of the cache.
const prefetched_lines = 6

const hash_flag: u32 = 1 << 30  // This is above every number of nine digits.
const multiplier: u64 = 0x9e37_79b9_7f4a_7c15

pub type Jurors {
  buckets: List<u8>,
  bucket_starts: [Size; bucket_count + 1],  // These are offsets in `upper_keys`.
  upper_keys: List<u8>,                     // The other three bytes of each key.
  tail_sizes: Packed,
  tails: List<u8>,
}

type DigitCount = Int where 0 <= it <= 9

// Up to `group_size` jurors from the row `first` on, unpacked so that they're ready to be written.
pub type Group {
  pub readonly first: Size = 0,
  pub readonly size: Int where 0 <= it <= group_size = 0,
  pub readonly keys: [u32; group_size] = [0; group_size],
  pub readonly tail_sizes: [Int; group_size] = [0; group_size],
  tail_starts: [Int; group_size] = [0; group_size],
  heads: [u64; group_size] = [0; group_size],  // The first eight digits of each number.
  ninths: [u32; group_size] = [0; group_size],
  digit_counts: [DigitCount; group_size] = [0; group_size],
}

pub simd fn Jurors.of(names: [Text]) -> Jurors {
  var text = List<u8>(), starts: List<Int> = [0]
  for name in names {
    text.extend(name)
    starts.push(text.size)
  }

  text.grow_by(padding, 0)
  Jurors.from_spans(text, names.size, row => (starts[row], starts[row + 1]))
}

// `span` says where each row's juror starts and ends in `text`, which has `padding` after them.
pub inline fn Jurors.from_spans<E>(
  text: [u8],
  size: Size,
  span: fn(Int) -> (Int, Int) fails E,
) -> Jurors fails E {
  // Each group is fetched, has its numbers read in vectors, and then has its tails copied.
  var tail_sizes = List.filled(size.round_up(group_size), 0)
  var keys = List.filled(size.round_up(group_size), u32(0))
  var tails = List.filled(size + padding, u8(0)), used = 0
  var heads = [u64(0); group_size], nexts = [u64(0); group_size], sizes = [u64(0); group_size]
  var ends = [0; group_size]
  for first in 0..size by group_size {
    count = min(group_size, size - first)
    for k in 0..count {
      (start, end) = span(first + k)
      window = text[start..start + 16]
      (heads[k], nexts[k], sizes[k], ends[k]) =
        (window.load_le64(0), window.load_le64(8), u64.wrap(end - start), end)
    }

    edit group_keys = keys[first..first + group_size]
    edit group_tail_sizes = tail_sizes[first..first + group_size]
    for k in 0..group_size {
      (number, digit_count) = leading_number(heads[k], nexts[k], sizes[k])
      (group_keys[k], group_tail_sizes[k]) = (number, Int.wrap(sizes[k] -% digit_count))
    }

    for k in 0..count {
      (end, tail_size) = (ends[k], group_tail_sizes[k])
      if group_keys[k] == 0 { group_keys[k] = hash(text, end - tail_size, end) }
      if tail_size <= padding and used + 2 * padding <= tails.size {
        tails[used..used + padding].copy_from(text[end - tail_size..end - tail_size + padding])
      } else {
        if used + tail_size + 2 * padding > tails.size {
          tails.grow_to(2 * (used + tail_size + padding), 0)
        }

        tails[used..used + tail_size].copy_from(text[end - tail_size..end])
      }

      used += tail_size
    }
  }

  keys.truncate(size)
  tail_sizes.truncate(size)
  (bucket_starts, upper_keys) = sort_into_buckets(keys)
  Jurors {
    buckets: keys.map(key => u8.wrap(key)),
    bucket_starts,
    upper_keys,
    tail_sizes: Packed.of(tail_sizes),
    tails: copy tails[..used + padding],
  }
}

// Returns the number that's a juror's key, and its count of digits, or two zeros if there's none.
// `head` and `next` are the first 16 bytes from where the juror starts.
inline fn leading_number(head: u64, next: u64, size: u64) -> (u32, u64) {
  claim every name: List<u8> {
    if is_fetched(name, head, next, size) { is_number_of(name, result.0, result.1) }
  }

  short_count = min(digits.count_leading(head), size)
  short = digits.combine(digits.values(head, short_count))
  ninth = (next & 0xff) ^ '0'
  has_ninth = (short_count == 8) & (size > 8) & (ninth <= 9)
  count = if has_ninth { u64(9) } else { short_count }
  number = if has_ninth { u64(short) * 10 +% ninth } else { u64(short) }

  following = ((if count < 8 { head } else { next }) >> Int((count * 8) % 64)) & 0xff
  is_key = (count != 0) & (head & 0xff != '0') & ((count == size) | (following == ' '))
  prove every name: List<u8> {
    if is_fetched(name, head, next, size) {
      is_number_of(name, u32.wrap(if is_key { number } else { 0 }), if is_key { count } else { 0 })
    }
  } by {
    prove head & 0xff == byte_of(head, 0) and next & 0xff == byte_of(next, 0)
    prove (ninth <= 9) == ('0' <= byte_of(next, 0) <= '9')
      and (ninth > 9 or ninth == byte_of(next, 0) - '0') by bits
    prove following
      == if count < 8 { byte_of(head, Int(count)) } else { byte_of(next, Int(count) - 8) } by bits
    prove every at in 0..Int(count) { '0' <= name[at] <= '9' }
    prove count == 9 or count == size or not '0' <= name[Int(count)] <= '9'
    prove count == size or following == name[Int(count)]
    prove is_key == is_numbered(name) and (not is_key or count == digit_count(name))
    if is_key {
      digits.digits_are_read(head, name[..Int(short_count)])
      prove name[..Int(count)][..Int(short_count)] == name[..Int(short_count)]
      prove number == value_of_digits(name[..Int(count)], 10) and number < 10 * digits.limit
      one_decimal(name[..Int(count)])
    }
  }

  (u32.wrap(if is_key { number } else { 0 }), if is_key { count } else { 0 })
}

fn hash(text: [u8], start: Size, end: Size) -> u32 {
  require start <= end <= text.size

  claim result == hash_of(text[start..end])

  var state = u64(end - start)
  for number in 0..(end - start).ceil_div(8) {
    invariant state == hash_state(text[start..end], number)

    at = start + 8 * number
    proof if at + 8 <= text.size { only_name_is_hashed(text, start, end, number) }
    state = mix(state, text.load_le64(at) <<% (8 * max(at + 8 - end, 0)))
  }

  as_key(state)
}

inline fn mix(state: u64, word: u64) -> u64 {
  ((state ^ word) *% multiplier) ^ (state ^ word).mul_high(multiplier)
}

inline fn as_key(state: u64) -> u32 {
  claim result >= hash_flag

  u32((state *% multiplier) >> 34) | hash_flag
}

fn sort_into_buckets(keys: [u32]) -> ([Size; bucket_count + 1], List<u8>) {
  var next = [Size(0); bucket_count], starts = [Size(0); bucket_count + 1]
  for key in keys { next[key % bucket_count] += 3 }
  for bucket in 0..bucket_count {
    starts[bucket + 1] = starts[bucket] + next[bucket]
    next[bucket] = starts[bucket]
  }

  var upper_keys = List.filled(3 * keys.size + 1, u8(0))
  for key in keys {
    at = next[key % bucket_count]
    next[key % bucket_count] = at + 3
    upper_keys[at + 2] = u8(key >> 24)
    upper_keys.store_le16(at, u16.wrap(key >> 8))
  }

  (starts, upper_keys)
}

pub fn Jurors.size(self) -> Size { @buckets.size }

// Passes all the jurors, in order.
pub inline fn Jurors.each_group(self, visit: fn(Group)) {
  keys = @keys_by_row()
  var group = Group {}, tail_start = 0
  for first in 0..@size() by group_size {
    (group.first, group.size) = (first, min(group_size, @size() - first))
    group.keys.copy_from(keys[first..first + group_size])
    for k in 0..group_size {
      (head, ninth, digit_count) = spell(group.keys[k])
      (group.heads[k], group.ninths[k], group.digit_counts[k]) = (head, ninth, Int(digit_count))
    }

    @tail_sizes.unpack(first, edit group.tail_sizes)
    for k in 0..group_size {
      group.tail_starts[k] = tail_start
      tail_start += group.tail_sizes[k]
    }

    visit(group)
  }
}

// Zeros fill the last group.
fn Jurors.keys_by_row(self) -> List<u32> {
  for at in 0..@upper_keys.size by 64 { @upper_keys.prefetch(at) }
  var keys = List.filled(@size().round_up(group_size), u32(0)), next = @bucket_starts
  for row, bucket in @buckets {
    at = next[bucket]
    keys[row] = (@upper_keys.load_le32(at) <<% 8) | u32(bucket)
    next[bucket] = at + 3
  }

  keys
}

// Returns the first eight digits of a key's number, its ninth, and how many it has. A hash has
// none.
inline fn spell(key: u32) -> (u64, u32, u64) {
  claim result.2 <= 9
  claim if is_valid_key(key) { spells_key(key, result.0, result.1, result.2) }

  (has_ninth, tens) = (key >= digits.limit, key / 10)
  (head, count) = digits.unpadded(if has_ninth { tens } else { key })
  (head, key -% tens *% 10 +% '0', if key >= hash_flag { 0 } else if has_ninth { 9 } else { count })
}

// Passes each key in the bucket, as a number below `keys_per_bucket`.
pub inline fn Jurors.each_in_bucket(self, bucket: Int, visit: fn(u32)) {
  for at in @bucket_starts[bucket]..@bucket_starts[bucket + 1] by 3 {
    visit(@upper_keys.load_le32(at) % keys_per_bucket)
  }
}

pub inline fn Jurors.prefetch_bucket(self, bucket: Int) {
  for line in 0..prefetched_lines { @upper_keys.prefetch(@bucket_starts[bucket] + 64 * line) }
}

pub fn Jurors.name(self, group: Group, k: Int) -> Text {
  tail = @tail(group, k).utf8() else panic("a juror is UTF-8")
  if group.keys[k] < hash_flag { "{group.keys[k]}{tail}" } else { tail }
}

fn Jurors.tail(self, group: Group, k: Int) -> [u8] {
  @tails[group.tail_starts[k]..][..group.tail_sizes[k]]
}

// Returns the tails one after another, followed by two more bytes.
pub fn Jurors.all_tails(self) -> [u8] { @tails[..@tails.size - padding + 2] }

// Whether the tails are UTF-8 when they're put together.
pub fn Jurors.is_utf8(self) -> Bool { @tails[..@tails.size - padding].utf8() is not none }

// Returns a bound on the size of all the names together.
pub fn Jurors.most_bytes(self) -> Int { 9 * @size() + @tails.size }

// Writes the juror's name and returns its size. It may overwrite the first `2 * padding` bytes.
pub inline fn Jurors.write(self, group: Group, k: Int, edit out: [u8]) -> Int {
  size = @write_short(group, k, edit out)
  if group.tail_sizes[k] > padding { out[group.digit_counts[k]..size].copy_from(@tail(group, k)) }
  size
}

// Does the same for a juror whose tail is no longer than `padding`.
pub inline fn Jurors.write_short(self, group: Group, k: Int, edit out: [u8]) -> Int {
  out.store_le64(0, group.heads[k])
  out[8] = u8.wrap(group.ninths[k])

  (at, from) = (group.digit_counts[k], group.tail_starts[k])
  out[at..at + padding].copy_from(@tails[from..from + padding])
  at + group.tail_sizes[k]
}
