// Converts up to eight decimal digits at a time, as the bytes of one little-endian word. There are
// no branches, and the arithmetic wraps, because a vector also works on lanes whose results are
// unused.
part proofs/digits

const ascii_zeros: u64 = 0x3030_3030_3030_3030

pub const limit = 100_000_000

// Callers convert this many numbers in one loop, which becomes vector code.
pub const group_size = 64

// Whether the word's first bytes are this text.
pub spec fn word_starts_with(word: u64, text: [u8]) -> Bool {
  text.size <= 8 and every at, byte in text { byte_of(word, at) == byte }
}

// The number's digits, after as many spaces as it takes to fill the width.
pub spec fn aligned(number: Int, width: Int) -> [u8] {
  repeated_byte(' ', width - signed_decimal(number).size) + signed_decimal(number)
}

// Returns the values of the word's first `count` digits, with zeros before them. The result means
// nothing unless `count` is from 1 to 8.
pub inline fn values(word: u64, count: u64) -> u64 {
  (word ^ ascii_zeros) <<% Int((0 -% (count <<% 3)) % 64)
}

// Returns 0 if all the values are from 0 to 9. Otherwise its lowest bit is the top one of the first
// byte that isn't.
pub inline fn non_digits(values: u64) -> u64 {
  // Adding 0x76 sets the top bit of a byte that's over 9. Only such a byte can carry into the next.
  ((values +% 0x7676_7676_7676_7676) | values) & 0x8080_8080_8080_8080
}

// Returns how many of the word's bytes, from the first, are digits.
pub inline fn count_leading(word: u64) -> u64 {
  claim result <= 8
  claim every at in 0..8 {
    if at <= result { ('0' <= byte_of(word, at) <= '9') == (at < result) }
  } by bits

  others = non_digits(word ^ ascii_zeros)
  count_top_bits((others -% 1) & ~others)
}

// Returns the number that eight digits' values make.
pub inline fn combine(values: u64) -> u32 {
  claim if are_digits(values) { result == number_of(values) }

  pairs = (values *% 10 +% (values >> 8)) & 0x00ff_00ff_00ff_00ff
  fours = (pairs *% 100 +% (pairs >> 16)) & 0x0000_ffff_0000_ffff
  u32((fours & 0xffff) * 10_000 + (fours >> 32))
}

// Returns the digits of a number below `limit`, with spaces before them.
pub inline fn space_padded(number: u32) -> u64 {
  claim if number < limit { word_starts_with(result, aligned(number, 8)) }

  spread = values_of(number)
  proof if number < limit { padded_is_aligned(spread) }

  // One bit is the difference between '0' and a space.
  (spread | ascii_zeros) ^ (padding_mask(spread) & 0x1010_1010_1010_1010)
}

// Returns the digits of a number below `limit`, from the word's first byte, and how many there are.
pub inline fn unpadded(number: u32) -> (u64, u64) {
  claim if number < limit {
    word_starts_with(result.0, signed_decimal(number)) and result.1 == signed_decimal(number).size
  }

  spread = values_of(number)
  proof if number < limit { unpadded_is_decimal(spread) }
  padding = count_top_bits(padding_mask(spread))
  ((spread | ascii_zeros) >> Int(padding * 8 % 64), 8 -% padding)
}

// Sets the high half of each byte that's before the number's first digit. The number 0 has one.
inline fn padding_mask(values: u64) -> u64 { (values | (1 << 56)) -% 1 }

inline fn values_of(number: u32) -> u64 {
  claim if number < limit { are_digits(result) and number_of(result) == number }

  high = number / 10_000
  proof halves_join(values_of_four(high), values_of_four(number -% high *% 10_000))
  u64(values_of_four(high)) | (u64(values_of_four(number -% high *% 10_000)) << 32)
}

// Multiplying and shifting divides by 100, and then divides both halves by 10 at once.
inline fn values_of_four(number: u32) -> u32 {
  claim if number < 10_000 { are_digits(result) and number_of_four(result, 0) == number } by bits

  hundreds = (number *% 5243) >> 19
  pairs = hundreds | ((number -% hundreds *% 100) <<% 16)
  tens = ((pairs *% 103) >> 10) & 0x000f_000f
  tens | ((pairs -% tens *% 10) <<% 8)
}

// Returns how many bytes have their top bit set. Vectors have no instruction for counting bits.
inline fn count_top_bits(word: u64) -> u64 {
  ones = (word >> 7) & 0x0101_0101_0101_0101
  ((((ones +% (ones >> 32)) & 0xffff_ffff) *% 0x0101_0101) >> 24) & 0xff
}
