// Converts up to eight decimal digits at a time, as the bytes of one little-endian word.

const ascii_zeros: u64 = 0x3030_3030_3030_3030
const four_digits: [u32; 10_000] = four_digit_table()

pub type EightDigits = Int where 0 <= it < 100_000_000

// Returns the values of the word's first `count` digits, with zeros before them. The result means
// nothing unless `count` is from 1 to 8.
pub inline fn values(word: u64, count: u64) -> u64 {
  (word ^ ascii_zeros) <<% Int((0 -% (count <<% 3)) % 64)
}

// Returns 0 if all the values are from 0 to 9. Otherwise its lowest bit is the top one of the first
// byte that isn't.
pub inline fn non_digits(values: u64) -> u64 {
  // Adding 0x76 sets the top bit of a byte that's over 9. Only such a byte can carry into the next.
  ((values +% 0x7676_7676_7676_7676) | values) & 0x8080_8080_8080_8080
}

// Returns how many of the word's bytes, from the first, are digits. Vectors can't count zero bits,
// so this adds up a 1 from each byte before the first other one.
pub inline fn count_leading(word: u64) -> u64 {
  others = non_digits(word ^ ascii_zeros)
  ones = (((others -% 1) & ~others) >> 7) & 0x0101_0101_0101_0101
  ((((ones +% (ones >> 32)) & 0xffff_ffff) *% 0x0101_0101) >> 24) & 0xff
}

// Returns the number that eight digits' values make.
pub inline fn combine(values: u64) -> u32 {
  pairs = (values *% 10 +% (values >> 8)) & 0x00ff_00ff_00ff_00ff
  fours = (pairs *% 100 +% (pairs >> 16)) & 0x0000_ffff_0000_ffff
  u32((fours & 0xffff) * 10_000 + (fours >> 32))
}

// Returns the number's digits, with zeros before them.
pub inline fn zero_padded(number: EightDigits) -> u64 {
  (high, low) = (u32(number) / 10_000, u32(number) % 10_000)
  u64(four_digits[high]) | (u64(four_digits[low]) << 32) | ascii_zeros
}

// Returns the number's digits, with spaces before them.
pub inline fn space_padded(number: EightDigits) -> u64 {
  word = zero_padded(number)

  // Subtracting 1 fills each byte that's before the first digit, and one bit makes '0' a space.
  word ^ ((((word ^ ascii_zeros) | (1 << 56)) - 1) & 0x1010_1010_1010_1010)
}

// Returns how many zeros a word from `zero_padded` has before its number. The number 0 keeps one.
pub inline fn padding_size(word: u64) -> Int {
  ((word ^ ascii_zeros) | (1 << 56)).trailing_zeros() / 8
}

fn four_digit_table() -> [u32; 10_000] {
  var words = [u32(0); 10_000]
  for n in 0..10_000 {
    words[n] = u32((n / 1000) | ((n / 100 % 10) << 8) | ((n / 10 % 10) << 16) | ((n % 10) << 24))
  }

  words
}
