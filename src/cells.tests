import csv
import random

fn rows_found(text: Str, column_count: Size) -> List<List<Text>>? {
  // What follows the lines mustn't count.
  lines = Lines { bytes: concat(["x\n", text, "\",\r\n".repeat(16)]), start: 2, end: 2 + text.size }
  cells = try Cells.find(lines, column_count)
  List.filled_by(cells.row_count, row => List.filled_by(column_count, column => {
    (start, end) = cells.span(lines.bytes, row, column)
    lines.bytes[start..end].utf8_lossy()
  }))
}

fn filler_sizes() -> List<Int> {
  List.filled_by(block_size + 1, size => size)
    + List.filled_by(24, back => run_size * block_size - back)
}

test "ordinary rows are found, wherever a block or a run ends in them" {
  ending = each("\n", "\r\n")
  for size in filler_sizes() {
    filler = "x".repeat(size)
    expect rows_found("{filler},\"a, b\"{ending}\"\",{ending},c{ending}", 2)
      == [[filler, "a, b"], ["", ""], ["", "c"]]
  }
}

test "other rows are left to the library, wherever a block or a run ends in them" {
  row = each(
    "a\",b\"\n",
    "\"a\"b,c\n",
    "\"a\"\"\",b\n",
    "\"a\n,\",b\n",
    "a\r,b\n",
    "a,\"b\n",
    "\n",
    "a\nb,c,d\n",
    "a,b",
    "a,b\r\n",
  )
  for size in filler_sizes() { expect rows_found("{"x".repeat(size)},y\n{row}", 2) is none }
}

test "a file of nothing but separators has room for them all" {
  expect rows_found(",,\n".repeat(3000), 3) == List.filled(3000, ["", "", ""])
}

test "the rows that are found are the library's" (seed: u32) {
  var rng = random.new(seed)
  for _ in 0..200 {
    var text = "{"x".repeat(rng.below(block_size))},y\n"
    for _ in 0..rng.below(8) {
      text.add(["a", ",", ",", "\"", "\"a\"", "\n", "\r", "a,b\n"][rng.below(8)])
    }

    text.add("\n")
    if rows_found(text, 2) is some(rows) { expect rows == csv.rows(text, ',') }
  }
}
