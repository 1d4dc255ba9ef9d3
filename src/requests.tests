import csv
import ./made_up
import ./plain { Requests }
import ./printable
import ./weeks_reader { read_capacities }

fn requests_in(text: [u8], size: Size = piece_size) -> Requests {
  var requests = Requests {}
  for batch in finish(read_pieces(:bytes(copy text), size, :tree, [])).roster.batches {
    var group = batch.jurors.before_first_group()
    while batch.jurors.next_group(edit group) {
      for k in 0..group.size {
        requests.jurors.push(batch.jurors.name(group, k).into_text() else panic("a juror is UTF-8"))
        requests.weeks.push(batch.asked.at(group.first + k))
      }
    }
  }

  requests
}

test "requests keep their order, and their weeks count from 0" {
  expect requests_in("juror,week\nJ-2,7\nJ-1,1\n")
    == Requests { jurors: ["J-2", "J-1"], weeks: [6, 0] }
}

test "a spreadsheet's export is read as it is" {
  text = "\u{feff}Reason, Week ,Juror\r\nexams, 2 ,\"Diaz, Ana\"\r\n\r\n"
  expect requests_in(text) == Requests { jurors: ["Diaz, Ana"], weeks: [1] }
}

test "other columns, blank lines and spaces around a cell are ignored" {
  text = each(
    "juror,Date,week,date\nAna,,2,\n",
    " \njuror,week\nAna,2\n",
    "juror,week\nAna,2\n \t\n",
    "week, \"juror\"\n2, \"Ana\"\n",
    "juror,week\n\"Ana\" ,2\n",
  )

  expect requests_in(text) == Requests { jurors: ["Ana"], weeks: [1] }
}

test "a request is for week 1 or later" {
  week = each("0", "-9223372036854775808", "1.5", "", "9223372036854775808")
  expect requests_in("juror,week\nAna,{week}\n") fails Invalid { line: 2, problem: :bad_week }
}

test "each request needs a juror of its own" {
  expect requests_in("juror,week\n ,1\n") fails Invalid { line: 2, problem: :blank_juror }
  expect requests_in("juror,week\nAna,1\n\nBo,1\n Ana,2\n") fails Invalid {
    line: 5,
    problem: :repeated_juror(2),
  }
}

test "a juror is blank just when their name is all spaces and invisible marks" {
  chars = List.filled_by(0x1_0000, code => u32(code)).filter_map(code => Char.of(code))
  unseen = chars.filter(char => "{char}".is_blank() or printable.clean("{char}") == "")

  // A blank line sends the rows to the slower parser.
  header = each("juror,week\n", "juror,week\n\n")
  line = header.count("\n") + 1
  for first in unseen {
    for second in unseen {
      expect requests_in("{header}\"{first}{second}\",1\n") fails Invalid {
        line,
        problem: :blank_juror,
      }
    }

    expect requests_in("{header}\"{first}李{first}\",1\n").jurors.size == 1
  }

  seen = chars.filter(char => not unseen.has(char) and char != '"')
  expect requests_in(header + seen.map(char => "\"{char}\",1\n").join("")).jurors.size == seen.size
}

test "a repeat is reported before a later mistake, or a bad week on its own line" {
  expect requests_in("juror,week\nAna,1\n{each("Ana,1\n\"", "Ana,x")}\n") fails Invalid {
    line: 3,
    problem: :repeated_juror(2),
  }

  expect requests_in("juror,week\nAna,x\nAna,1\n") fails Invalid { line: 2, problem: :bad_week }
}

test "a file needs its header, and has to be CSV" {
  expect requests_in("") fails Invalid { line: 1, problem: :missing_column("juror") }
  expect read_capacities("juror,week\n") fails Invalid {
    line: 1,
    problem: :missing_column("capacity"),
  }

  expect requests_in("juror,week\nDiaz, Ana,1\n") fails Invalid {
    line: 2,
    problem: :not_csv(:wrong_cell_count),
  }

  expect requests_in("juror,week,Week\n") fails Invalid {
    line: 1,
    problem: :not_csv(:duplicate_column),
  }
}

test "a row's first mistake is reported, whether that's a cell too many or a bad quote" {
  (row, line, kind) = each(
    ("\"Ana\nDiaz\",1\"", 4, csv.ErrorKind.bare_quote),
    ("\"Ana\nDiaz\",1,x\"", 3, csv.ErrorKind.wrong_cell_count),
    ("\"Ana\nDiaz\",1,,,,,x\"", 3, csv.ErrorKind.wrong_cell_count),
    ("\u{feff}\"Ana\",1,x", 3, csv.ErrorKind.bare_quote),
  )

  start = each("juror,week\n \n", "\njuror,week\n")
  expect requests_in("{start}{row}\n") fails Invalid { line, problem: :not_csv(kind) }
}

test "a garbled list is refused at its first mistake, in pieces of any size" (seed: u32, size: u8) {
  for number in 10 * Int(seed)..10 * Int(seed) + 10 {
    garbled = made_up.garble(made_up.requests_file(number), number)
    _ = requests_in(garbled.bytes, size) catch Invalid(mistake) {
      expect "{mistake}" == garbled.first_mistake(text => { _ = plain.read_requests(text) })
      continue
    }

    panic("the garbled line was missed")
  }
}

test "made-up files are read as the plain version reads them, in pieces of any size" (
  seed: u32,
  size: u8,
) {
  for number in 0..10 {
    text = made_up.requests_file(10 * Int(seed) + number)
    plain.expect_same_reading(() => plain.read_requests(text), () => requests_in(text, size))
  }
}

test "rows are refused as joined just when the plain version says so, in pieces of any size" (
  seed: u32,
  size: u8,
) {
  for number in 20 * Int(seed)..20 * Int(seed) + 20 {
    text = made_up.nearly_joined_file(number)
    plain.expect_same_reading(() => plain.read_requests(text), () => requests_in(text, size))
  }
}

test "however a list is written, the same requests are read" (seed: u32, size: u8) {
  jurors: List<Text> = ["Ana", "Diaz, Ana", "7 \"Red\" Chen", "two\n \nlines", "a, \"b\" ,c", "12"]
  for count in 0..=jurors.size {
    rows = List.filled_by(count, row => (jurors[row], "{row + 1}"))
    expect requests_in(made_up.valid_file(Int(seed) + count, [("Juror", "week")] + rows), size)
      == Requests { jurors: jurors[..count], weeks: List.filled_by(count, row => Week(row)) }
  }
}

test "a character can't be split between two jurors, or be bad in another cell" {
  text = each(
    concat(["juror,week\n1 A", [0xc3], ",1\n", [0xa9], "B,1\n"]),
    concat(["juror,week\n1 A", [0xc3], ",1\n ", [0xa9], "B,1\n"]),
    concat(["juror,week\nAna,1", [0xff], "\n"]),
    concat(["juror,week,note\nAna,1,", [0xff], "\n"]),
  )

  expect requests_in(text) fails Invalid { line: 2, problem: :not_utf8 }
}

test "a row is joined if the quotes of any one of its cells hide whole rows" {
  rows = each(
    ",,1,\",\n,,2,\",",  // Ditto marks.
    "\",,1,,\n\",,2,,",
    ",,1,,\"\n\",,2,,",                    // The row has too many cells.
    "\",,1,,\n,,2,,\"",                    // It has too few.
    "\"a,\nb\",,1,\",\n,,2,\",\"c,\nd\"",  // Its other cells keep their quotes.
    ",,1, \" ,\r\n\r\n \t\r\n\"\"\r\n\"\", \"\" , +02 ,,\r\n,,3,\" ,",
  )

  expect requests_in("juror,a,week,b,c\nAna,,1,,\n{rows}\n") fails Invalid {
    line: 3,
    problem: :joined_rows,
  }
}

test "a cell of several lines is one cell, unless every line would be a row with a week" {
  note = each(
    "a,b\nBo,2,c",
    "a\nBo,2",
    "a\nBo,2,c,d",
    "a\nBo,{each("0", "-1", "1.5", "", "two")},c",
    "a\n{each("Bo,2", "Bo,2,b,c", "Bo,0,b", ",,", "Bo,2,said \"\"no\"\"", "Bo,2,b\rc")}\nCy,3,c",
    "a\nBo,2,c\n",
    "\n\n",
  )

  expect requests_in("juror,week,note\nAna,1,\"{note}\"\n")
    == Requests { jurors: ["Ana"], weeks: [0] }
}

test "a quote under week isn't part of a number, so that row isn't joined" {
  expect requests_in("juror,week\nAna,\"1\nBo,2\"\n") fails Invalid { line: 2, problem: :bad_week }
}
