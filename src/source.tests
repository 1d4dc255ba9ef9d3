type PieceSize = Int where 1 <= it <= 700

test "pieces of any size have each line once, and whole" (
  line_sizes: List<PieceSize>,
  size: PieceSize,
) {
  text = "header\n" + line_sizes.map(line_size => "x".repeat(line_size - 1)).join("\n")
  source = Source.bytes(copy text.bytes)
  var seen = source.header()
  for from in seen.size..text.size by size {
    lines = source.lines(from, min(from + size, text.size))
    expect lines.end + block_size <= lines.bytes.size
    seen.extend(lines.text())
    expect seen.ends_with("\n") or seen.size == text.size
  }

  expect seen.utf8() == text
}

test "the header goes past blank lines and quoted line breaks" {
  header = each("a,b\n", "\u{feff}\r\n\n\"a\n\"\"\n\",b\r\n", "{"a".repeat(3 * lookahead)}\n")
  expect Source.bytes(copy "{header}1,2\n".bytes).header().utf8() == header
}

test "each line's start is found, in a short text or a long one" {
  line = "x".repeat(each(7, 62, 63, 64, 5000)) + "\n"
  text = line.repeat(10_000.ceil_div(line.size)) + "last"
  for breaks in 0..=count_lines(text) { expect line_start(text, breaks + 1) == breaks * line.size }
}
