type EightDigits = Int where 0 <= it < limit

fn check(number: Int) {
  text = "{number}"
  expect space_padded(u32(number)).le_bytes().utf8() == text.pad_start(8)

  (word, count) = unpadded(u32(number))
  expect word.le_bytes()[..Int(count)].utf8() == text
  expect combine(values("{text},1234567".bytes.load_le64(0), count)) == u32(number)
}

test "a number is written and read as the prelude would" (number: EightDigits) { check(number) }

test "so is each group of four digits, in either half" {
  for number in 0..10_000 {
    check(number)
    check(number * 10_000 + 9999)
  }
}

test "any other byte ends the digits" {
  for byte in 0..256 {
    for at in 0..8 {
      var text = copy "90817263".bytes
      text[at] = u8(byte)
      expect Int(count_leading(text.load_le64(0))) == if text[at].is_digit() { 8 } else { at }
    }
  }
}
