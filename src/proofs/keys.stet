// A juror's key and tail, worked out from their name alone, for proofs.
part of jurors

pub spec fn key_of(name: [u8]) -> u32 {
  opaque

  if is_numbered(name) {
    u32.wrap(value_of_digits(name[..digit_count(name)], 10) % hash_flag)
  } else {
    hash_of(name)
  }
}

spec fn tail_of(name: [u8]) -> [u8] {
  name[(if is_numbered(name) { digit_count(name) } else { 0 })..]
}

// What a key spells, which comes before the tail.
spec fn head_of(key: u32) -> [u8] {
  if key < hash_flag { signed_decimal(key) } else { [] }
}

spec fn is_valid_key(key: u32) -> Bool { key < 10 * digits.limit or key >= hash_flag }

spec fn digit_count(name: [u8]) -> Int {
  claim 0 <= result <= name.size
  claim every at in 0..result { '0' <= name[at] <= '9' }
  claim result == name.size or not '0' <= name[result] <= '9'

  name.find_where(byte => not '0' <= byte <= '9') else name.size
}

spec fn is_numbered(name: [u8]) -> Bool {
  count = digit_count(name)
  1 <= count <= 9 and name[0] != '0' and (count == name.size or name[count] == ' ')
}

// Whether these are the name's size and its first 16 bytes, with anything after its end.
spec fn is_fetched(name: [u8], head: u64, next: u64, size: u64) -> Bool {
  size == name.size
    and (every at in 0..min(name.size, 8) { name[at] == byte_of(head, at) })
    and every at in 8..min(name.size, 16) { name[at] == byte_of(next, at - 8) }
}

spec fn is_number_of(name: [u8], number: u32, count: u64) -> Bool {
  if not is_numbered(name) { return number == 0 and count == 0 }
  0 < number < 10 * digits.limit
    and count == digit_count(name)
    and number == value_of_digits(name[..digit_count(name)], 10)
    and signed_decimal(number) == name[..digit_count(name)]
}

spec fn spells_key(key: u32, head: u64, ninth: u32, count: Int) -> Bool {
  count == head_of(key).size
    and (every at in 0..min(count, 8) { head_of(key)[at] == byte_of(head, at) })
    and (count <= 8 or head_of(key)[8] == ninth)
}

spec fn hash_of(name: [u8]) -> u32 {
  claim result >= hash_flag

  as_key(hash_state(name, (name.size + 7) / 8))
}

spec fn hash_state(name: [u8], word_count: Int) -> u64 {
  if word_count <= 0 { return u64(min(name.size, Size.max_items())) }
  mix(hash_state(name, word_count - 1), hashed_word(name, 8 * (word_count - 1)))
}

// The name's eight bytes from `at`. If there are fewer, zeros come before them.
spec fn hashed_word(name: [u8], at: Int) -> u64 {
  word_of(
    byte_or_0(name, at),
    byte_or_0(name, at + 1),
    byte_or_0(name, at + 2),
    byte_or_0(name, at + 3),
    byte_or_0(name, at + 4),
    byte_or_0(name, at + 5),
    byte_or_0(name, at + 6),
    byte_or_0(name, at + 7),
  ) <<% (8 * (at + 8 - name.size).clamp(0, 7))
}

spec fn byte_or_0(name: [u8], at: Int) -> u8 { name.get(at) else 0 }

spec fn word_of(a: u8, b: u8, c: u8, d: u8, e: u8, f: u8, g: u8, h: u8) -> u64 {
  u64(a)
    | (u64(b) <<% 8)
    | (u64(c) <<% 16)
    | (u64(d) <<% 24)
    | (u64(e) <<% 32)
    | (u64(f) <<% 40)
    | (u64(g) <<% 48)
    | (u64(h) <<% 56)
}

// Whether this is the size of the name's tail, and its key, or else 0 if that has to be a hash.
spec fn is_split(name: [u8], number: u32, tail_size: Int) -> Bool {
  tail_size == tail_of(name).size
    and if number == 0 {
      key_of(name) == hash_of(name) and tail_of(name) == name
    } else {
      key_of(name) == number
    }
}

proof fn number_splits_name(name: [u8], number: u32, count: u64) {
  require is_number_of(name, number, count)

  claim count <= name.size and is_split(name, number, name.size - count)
}

// Nothing is lost by storing a name as its key and its tail.
proof fn name_splits(name: [u8]) {
  claim is_valid_key(key_of(name)) and name == head_of(key_of(name)) + tail_of(name)

  if is_numbered(name) {
    head = name[..digit_count(name)]
    prove value_of_digits(head, 10) < 10 * digits.limit
  }
}

proof fn loads_fetch(text: [u8], start: Int, end: Int) {
  require 0 <= start <= end <= text.size, start + 16 <= text.size

  spec window = text[start..start + 16]
  claim is_fetched(text[start..end], window.load_le64(0), window.load_le64(8), u64(end - start))
}

proof fn only_name_is_hashed(text: [u8], start: Int, end: Int, number: Int) {
  spec at = start + 8 * number

  require 0 <= start, 0 <= number, at < end <= text.size, at + 8 <= text.size

  claim text.load_le64(at) <<% (8 * max(at + 8 - end, 0))
    == hashed_word(text[start..end], 8 * number)
}
