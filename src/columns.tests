test "a number of each length is aligned in a column of each width" {
  for width in 1..=19 {
    for power in 0..width {
      for number in [10.pow(power) - 1, 10.pow(power), 8 * 10.pow(power)] {
        var out = [u8('?'); 32]
        write(edit out, 1, width, number)
        expect out[..width + 3].utf8() == "?{"{number}".pad_start(width)}  "
      }
    }
  }
}
