// Also checks that `write` agrees with `name`.
fn names_of(jurors: Jurors) -> List<Text> {
  var names = List<Text>()
  var out = List.filled(jurors.most_bytes() + 2 * padding, u8(0)), at: Size = 0
  var group = jurors.before_first_group()
  while jurors.next_group(edit group) {
    for k in 0..group.size {
      end = at + jurors.write(group, k, edit out[at..])
      expect out[at..end] == jurors.name(group, k)
      names.push(out[at..end].utf8() else panic("a juror is UTF-8"))
      at = end
    }
  }

  names
}

test "any names come back in order" (names: List<Text>) {
  expect names_of(Jurors.of(names)) == names
}

test "numbers of each length come back, whatever is around them" {
  var names = List<Text>()
  for size in 1..=11 {
    for number in ["12345678901", "99999999999", "00000000010", "10000000000"] {
      for tail in ["", " Ana", "-7", "é"] { names.push("{number.first_bytes(size)}{tail}") }
    }
  }

  expect names_of(Jurors.of(names)) == names
}

test "tails of each length come back" {
  names = List.filled_by(300, size => "7 {"x".repeat(size)}")
  expect names_of(Jurors.of(names)) == names
}

test "a juror's key doesn't depend on the next juror" {
  name = each("1", "12345678", "123456789", "1234567890", "Ana", "Ana Diaz", "Ana Diaz-Chen")
  keys = Jurors.of([name, "5", name, " x", name]).keys_by_row()
  expect keys[0] == keys[2] and keys[0] == keys[4]
}
