test "every character that a table would change is noticed" {
  set_time_limit(120s)
  var passed_over = ""
  for code in 0..0x11_0000 {
    if Char.of(u32(code)) is some(char) and not may_need_cleaning("{char}..") {
      passed_over.push_char(char)
    }
  }

  expect clean(passed_over) == passed_over
}

test "ordinary names aren't" {
  expect not may_need_cleaning("Müller, O’Brien–Nguyễn 李 علي\0\0")
}
