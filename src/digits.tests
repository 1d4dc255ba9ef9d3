test "a number is written and read as the prelude would" (number: EightDigits) {
  text = "{number}"
  word = zero_padded(number)
  expect word.le_bytes().utf8() == number.zero_pad(8)
  expect space_padded(number).le_bytes().utf8() == text.pad_start(8)
  expect padding_size(word) == 8 - text.size
  expect combine(values("{text},1234567".bytes.load_le64(0), u64(text.size))) == u32(number)
}

test "any other byte ends the digits" {
  for byte in 0..256 {
    for at in 0..8 {
      var text = copy "90817263".bytes
      text[at] = u8(byte)
      expect Int(count_leading(text.load_le64(0))) == if text[at].is_digit() { 8 } else { at }
    }
  }
}
