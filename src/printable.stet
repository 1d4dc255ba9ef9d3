// Keeps a juror's name from breaking the table or controlling the terminal.
import unicode

// Returns the name as a table shows it, or none if it isn't UTF-8.
pub fn clean(name: [u8]) -> Text? {
  unicode.format_table([[try name.utf8()]], []).trim_suffix("\n")
}

// Whether the name has only white space, and the marks of direction that `clean` leaves out.
pub fn is_blank(name: [u8]) -> Bool {
  var at: Size = 0
  while name.decode_char(at) is some((char, size)) {
    is_mark = char is '\u{200e}' | '\u{200f}' | '\u{61c}'
    if not is_mark and not "{char}".is_blank() { return false }
    at += size
  }

  at == name.size
}

// Returns false only if `clean` would leave this UTF-8 as it is. The last two bytes are just
// padding.
pub simd fn may_need_cleaning(padded: [u8]) -> Bool {
  require padded.size >= 2

  var found: u8 = 0
  for at in 0..padded.size - 2 {
    found |= u8(may_start_unsafe_char(padded[at], padded[at + 1], padded[at + 2]))
  }

  found != 0
}

inline fn may_start_unsafe_char(first: u8, second: u8, third: u8) -> Bool {
  is_control = (first < ' ') | (first == 0x7f) | ((first == 0xc2) & (second < 0xa0))
  is_arabic_mark = (first == 0xd8) & (second == 0x9c)

  // Of U+2000 to U+207F, only the dashes and quotation marks are common in names.
  is_dash_or_quote = (second == 0x80) & ((third & 0xf0) == 0x90)
  is_punctuation = (first == 0xe2) & (second <= 0x81) & (not is_dash_or_quote)
  is_control | is_arabic_mark | is_punctuation | (first == 0xf4)
}
