// Makes up files for the tests, in the many ways that a valid file can be written, and with the
// mistakes that one can have. A seed decides how often a file does each odd thing, so that some
// files are wholly ordinary.
import random { Rng }
import ./problems { Invalid }

// Small numbers make jurors compete for the same weeks. A NearWeek counts from 0, as a Week does.
pub type FewSeats = Int where 0 <= it <= 3
pub type NearWeek = Int where 0 <= it <= 8

const names: List<Text> = [
  "Ana",
  "Müller, Ana",
  "O’Brien",
  "0",
  "A name that is a good deal longer than thirty-two bytes",
  "李",
]

const odd_names: List<Text> = [
  "Bo \"Red\" Chen",
  "two\nlines",
  "cr\r\nlf",
  "a\tb\u{1b}\u{7f}",
  "\u{feff}mark",
  "\u{85}",
  "\u{2028}\u{202e}",
  "\u{2066}",
  "\u{10fe80}",
  "\u{200e}\u{61c}",
  "a \u{200f}",
]

const large_numbers = [255, 256, 99_999, 100_000, 99_999_999, 100_000_000, 9223372036854775807]
const mistakes: List<Text> = ["\"", "\r", ",", "\n", "x", "-", " ", "0", "\"\"", ":", "/"]
const blank_lines: List<Text> = ["", " ", " \t", "\t ", "\"\""]

type Writer {
  rng: Rng,
  odd_percent: Int,
  quoted_percent: Int,
  ending: Text,
  text: Text = "",
  row_start: Size = 0,  // Where the latest row starts in the text.
}

fn Writer.new(seed: Int) -> Writer {
  var rng = random.new(seed)
  odd_percent = [0, 0, 2, 20][rng.below(4)]
  quoted_percent = [0, 30, 100][rng.below(3)]
  Writer { odd_percent, quoted_percent, ending: if rng.below(3) == 0 { "\r\n" } else { "\n" }, rng }
}

fn Writer.is_odd(edit self) -> Bool { @rng.below(100) < @odd_percent }

fn Writer.cell(edit self, value: Str) -> Text {
  padded = if @is_odd() { " {value}\t" } else { Text(value) }
  if padded.find_in(ascii_set(",\"\r\n")) is none and @rng.below(100) >= @quoted_percent {
    return padded
  }

  "{@spaces()}\"{padded.replace("\"", "\"\"")}\"{@spaces()}"
}

fn Writer.cells(edit self, values: [Text]) -> List<Text> {
  var cells = List<Text>()
  for value in values { cells.push(@cell(value)) }
  cells
}

fn Writer.spaces(edit self) -> Text {
  if @is_odd() { [" ", "\t "][@rng.below(2)] } else { "" }
}

fn Writer.number(edit self, number: Int) -> Text {
  if @is_odd() { "{["+", "0", "000000000"][@rng.below(3)]}{number}" } else { "{number}" }
}

// Writes a row, perhaps after a blank line. The cells already have any quotes.
fn Writer.add_line(edit self, cells: [Text]) {
  if @is_odd() {
    @text.add(blank_lines[@rng.below(blank_lines.size)] + @ending)
  }

  @row_start = @text.size
  @text.add(cells.join(","))
  @text.add(if @is_odd() { "\r\n" } else { @ending })
}

// Writes rows of two cells, in either order and perhaps among other columns.
fn Writer.add_rows(edit self, rows: [(Text, Text)]) {
  is_swapped = @rng.below(3) == 0
  var extra_columns = List<Int>()
  while @rng.below(5) < 2 { extra_columns.push(@rng.below(3)) }
  if @is_odd() { @text.add("\u{feff}") }
  for (first, second) in rows {
    var cells = @cells([first, second])
    if is_swapped { cells.reverse() }
    for column in extra_columns {
      note = if @is_odd() { "a\n\"note\"\n" } else { ["", "née"][@rng.below(2)] }
      cells.insert(column, @cell(note))
    }

    @add_line(cells)
  }
}

// Returns one of the ways to write these rows without a mistake. The first is the header.
pub fn valid_file(seed: Int, rows: [(Text, Text)]) -> Text {
  var writer = Writer.new(seed)
  writer.add_rows(rows)
  writer.text
}

// Writes the rows, and may then spoil the result.
fn Writer.file(edit self, rows: [(Text, Text)]) -> Text {
  @add_rows(rows)
  @maybe_spoiled()
}

fn Writer.maybe_spoiled(edit self) -> Text {
  if @rng.below(4) == 0 { _ = @text.pop() }
  while @rng.below(5) == 0 { @add_mistake() }
  @text
}

fn Writer.add_mistake(edit self) {
  at = @text.first_bytes(@rng.below(@text.size + 1)).size
  @text.insert(at, mistakes[@rng.below(mistakes.size)])
}

pub fn weeks_file(seed: Int) -> Text {
  var writer = Writer.new(seed), rows: List<(Text, Text)> = [("Week", "capacity")]
  for week in 1..=writer.rng.below(20) {
    seats = if writer.is_odd() { large_numbers[writer.rng.below(7)] } else { writer.rng.below(4) }
    rows.push((writer.number(week), writer.number(seats)))
  }

  writer.file(rows)
}

pub fn requests_file(seed: Int) -> Text {
  var writer = Writer.new(seed), rows: List<(Text, Text)> = [("juror", "WEEK")]
  for _ in 0..writer.rng.below(40) {
    week = if writer.is_odd() {
      large_numbers[writer.rng.below(7)]
    } else {
      1 + writer.rng.below(20)
    }

    juror = if writer.rng.below(100) == 0 {
      rows[writer.rng.below(rows.size)].0
    } else {
      writer.juror()
    }

    rows.push((juror, writer.number(week)))
  }

  writer.file(rows)
}

// Writes a running list, with some of the optional columns and in any order.
pub fn list_file(seed: Int) -> Text {
  var writer = Writer.new(seed), headings: List<Text> = ["juror", "week"]
  for name in ["Given", "OUTCOME", "home, or work", ""] {
    if writer.rng.below(4) > 0 { headings.push(name) }
  }

  if writer.rng.below(4) == 0 { headings.push(["given?", "Given name"][writer.rng.below(2)]) }
  writer.rng.shuffle(edit headings)
  if writer.is_odd() { writer.text.add("\u{feff}") }
  writer.add_line(writer.cells(headings))
  for _ in 0..writer.rng.below(25) {
    asked = 1 + writer.rng.below(10)
    var values = List<Text>()
    for heading in headings { values.push(writer.list_value(heading, asked)) }
    writer.add_line(writer.cells(values))
  }

  writer.maybe_spoiled()
}

fn Writer.list_value(edit self, heading: Str, asked: Int) -> Text {
  match heading {
    "juror" => @juror()
    "week" => @number(asked)
    "Given" => if @rng.below(3) == 0 { "" } else { @number(max(asked - 1 + @rng.below(5), 1)) }
    else => @rng.choice(names + odd_names + ["", "kept"]) else ""
  }
}

// A file with a pair of stray quotes, and the line of the row that has the first.
pub data Joined { text: Text, line: Int }

// Writes rows that would do as weeks or as jurors. Then a quote is typed at the start of a cell,
// and another at the end of a cell in a later row, in any columns but `week`.
pub fn joined_file(seed: Int) -> Joined {
  var writer = Writer.new(seed), headings: List<Text> = ["juror", "week", "capacity"]
  for _ in 0..writer.rng.below(3) { headings.push("note") }
  writer.rng.shuffle(edit headings)
  columns = List.filled_by(headings.size, column => column).filter(at => headings[at] != "week")
  first = 1 + writer.rng.below(4)
  opening = (first, columns[writer.rng.below(columns.size)])
  closing = (first + 1 + writer.rng.below(4), columns[writer.rng.below(columns.size)])

  writer.add_line(writer.cells(headings))
  var line = 0
  for row in 1..=closing.0 + writer.rng.below(3) {
    var cells = List<Text>()
    for column, heading in headings {
      place = (row, column)
      value = writer.joined_value(heading, row, opening <= place <= closing)
      cells.push(
        if place == opening {
          "{writer.spaces()}\"{value}"
        } else if place == closing {
          "{value}\"{writer.spaces()}"
        } else if opening < place < closing {
          "{writer.spaces()}{value}{writer.spaces()}"
        } else {
          writer.cell(value)
        }
      )
    }

    writer.add_line(cells)
    if row == first { line = writer.text[..writer.row_start].count("\n") + 1 }
  }

  Joined { text: writer.text, line }
}

// A cell that needs quotes of its own can't be between the stray ones, since it would close them.
fn Writer.joined_value(edit self, heading: Str, row: Int, is_between: Bool) -> Text {
  if heading != "note" { return @number(row) }
  notes: List<Text> = if is_between { ["", "4 Elm St", "7"] } else { ["", "7,7", "a \"b\"\nc"] }
  notes[@rng.below(3)]
}

// Writes such a file with slips in it, after which its quotes may or may not look as if they're
// stray.
pub fn nearly_joined_file(seed: Int) -> Text {
  var writer = Writer.new(seed + 1)
  writer.text = joined_file(seed).text
  for _ in 0..=writer.rng.below(2) { writer.add_mistake() }
  writer.text
}

// A file with bytes on one line that aren't UTF-8, and the same file with U+FFFD in their place.
pub data Garbled { bytes: List<u8>, mended: Text, line: Int }

pub fn garble(text: Str, seed: Int) -> Garbled {
  var rng = random.new(seed)
  before = text.first_bytes(rng.below(text.size + 1))
  bad_bytes: List<List<u8>> = [[0xe9], [0xa9], [0xe2, 0x80], [0xff, 0xfe], [0xed, 0xa0, 0x80]]
  Garbled {
    bytes: concat([before, bad_bytes[rng.below(bad_bytes.size)], text[before.size..]]),
    mended: "{before}\u{fffd}{text[before.size..]}",
    line: before.count("\n") + 1,
  }
}

// Returns the message for the file's first mistake. `read` finds any that the mended file has.
pub fn Garbled.first_mistake(self, read: fn(Str) fails Invalid) -> Text {
  read(@mended) catch other {
    if other.line < @line { return "{other}" }
  }

  "line {@line}: the text isn't UTF-8"
}

// Some jurors share a number, and differ only in the name that follows it.
fn Writer.juror(edit self) -> Text {
  number = @rng.below(10.pow(3 + @rng.below(9)))
  name = if @is_odd() {
    odd_names[@rng.below(odd_names.size)]
  } else {
    names[@rng.below(names.size)]
  }

  match @rng.below(12) {
    0..=3 => "{number}"
    4..=6 => "{number} {name}"
    7 => "{number % 11} {number}"
    8 => "{number}{name}"
    9 => "0{number}"
    10 => "{name}{number}"
    else => if @is_odd() { name } else { "J{number}" }
  }
}
