// Converts up to eight decimal digits at a time, as the bytes of one little-endian word.

const ascii_zeros: u64 = 0x3030_3030_3030_3030
const four_digits: [u32; 10_000] = four_digit_table()

pub type EightDigits = Int where 0 <= it < 100_000_000
pub type DigitCount = Int where 1 <= it <= 8

// Returns how many of the word's bytes, from the first, are digits.
pub inline fn count_leading(word: u64) -> Int {
  values = word ^ ascii_zeros

  // Adding 0x76 sets the top bit of a byte that's over 9. Only such a byte can carry into the next.
  (((values +% 0x7676_7676_7676_7676) | values) & 0x8080_8080_8080_8080).trailing_zeros() / 8
}

// Returns the number that the word's first `count` bytes spell. They have to be digits.
pub inline fn parse(word: u64, count: DigitCount) -> u32 {
  singles = (word & 0x0f0f_0f0f_0f0f_0f0f) <<% (64 - 8 * count)
  pairs = ((singles *% (10 * 0x100 + 1)) >> 8) & 0x00ff_00ff_00ff_00ff
  fours = ((pairs *% (100 * 0x1_0000 + 1)) >> 16) & 0x0000_ffff_0000_ffff
  u32((fours *% (10_000 * 0x1_0000_0000 + 1)) >> 32)
}

// Returns the number's digits, with zeros before them.
pub inline fn zero_padded(number: EightDigits) -> u64 {
  (high, low) = (u32(number) / 10_000, u32(number) % 10_000)
  u64(four_digits[high]) | (u64(four_digits[low]) << 32) | ascii_zeros
}

// Returns the number's digits, with spaces before them.
pub inline fn space_padded(number: EightDigits) -> u64 {
  word = zero_padded(number)

  // Subtracting 1 fills each byte that's before the first digit, and one bit makes '0' a space.
  word ^ ((((word ^ ascii_zeros) | (1 << 56)) - 1) & 0x1010_1010_1010_1010)
}

// Returns how many zeros a word from `zero_padded` has before its number. The number 0 keeps one.
pub inline fn padding_size(word: u64) -> Int {
  ((word ^ ascii_zeros) | (1 << 56)).trailing_zeros() / 8
}

fn four_digit_table() -> [u32; 10_000] {
  var words = [u32(0); 10_000]
  for n in 0..10_000 {
    words[n] = u32((n / 1000) | ((n / 100 % 10) << 8) | ((n / 10 % 10) << 16) | ((n % 10) << 24))
  }

  words
}
