// Runs `update`, and checks its list and its report.
import random
import server/scenarios { CommandResult, run_command }
import ../calendar { Seats }
import ../made_up { NearWeek }
import ../main {
  expect_update, plain_result, printed, refusal, sample_requests, sample_weeks, three_weeks,
  with_files, with_list,
}
import ../plain

fn with_reminder(take outcome: CommandResult) -> CommandResult {
  CommandResult {
    ..outcome,
    stderr: "deferrals: --from was left out, so no week was taken to be over\n",
  }
}

// Bookings and turns.

test "a first update adds the two columns, and keeps the addresses" with scenarios {
  expect_update(
    [2, 0, 1, 1],
    "juror,week,address\n\"Diaz, Ana\",1,4 Elm St\nBo,2,\"9 Oak Rd, Apt 2\"\nCy,1,\n"
      + "Dee,1,7 Mill Ln\nEli,4,1 High St\n",
    "",
    printed([
      "juror,week,address,given,outcome",
      "\"Diaz, Ana\",1,4 Elm St,1,new",
      "Bo,2,\"9 Oak Rd, Apt 2\",3,new",
      "Cy,1,,1,new",
      "Dee,1,7 Mill Ln,4,new",
      "Eli,4,1 High St,,unplaced",
    ]),
  )
}

test "jurors who've been told keep their weeks" with scenarios {
  expect_update(
    [2, 1, 1],
    "juror,week,given,outcome\nAna,2,,unplaced\nBo,1,2,new\nCy,1,3,moved\nDee,1,,\n",
    "",
    with_reminder(printed([
      "juror,week,given,outcome", "Ana,2,,unplaced", "Bo,1,2,kept", "Cy,1,3,kept", "Dee,1,1,new",
    ])),
  )
}

test "a juror whose booking is lost is moved or dropped" with scenarios {
  expect_update(
    [1, 1, 2, 1],
    "juror,week,given\nAna,3,\nBo,1,2\nCy,1,2\nDee,2,2\nEli,2,5\nFay,4,4\n",
    "",
    with_reminder(printed([
      "juror,week,given,outcome",
      "Ana,3,3,new",
      "Bo,1,2,kept",
      "Cy,1,1,moved",
      "Dee,2,3,moved",
      "Eli,2,,dropped",
      "Fay,4,4,kept",
    ])),
  )
}

const midyear_list = "juror,week,given\nAna,3,1\nBo,1,1\nCy,1,\nDee,2,3\nEli,1,3\nFay,5,4\nGus,2,\n"

test "--from closes the weeks that are over to all but their bookings" with scenarios {
  expect_update([1, 3, 1, 2, 2], midyear_list, "--from 3", printed([
    "juror,week,given,outcome",
    "Ana,3,4,moved",
    "Bo,1,1,kept",
    "Cy,1,4,new",
    "Dee,2,3,kept",
    "Eli,1,5,moved",
    "Fay,5,5,moved",
    "Gus,2,,unplaced",
  ]))
}

test "--report shows the weeks that were asked for, and counts bookings in the fill"
    with scenarios {
  expect_update([1, 3, 1, 2, 2], midyear_list, "--from 3 --report", printed([
    "Placed jurors: 6",
    "Asked  Given  Juror",
    "    3      4  Ana",
    "    1      1  Bo",
    "    1      4  Cy",
    "    2      3  Dee",
    "    1      5  Eli",
    "    5      5  Fay",
    "",
    "Unplaced jurors: 1",
    "Asked  Juror",
    "    2  Gus",
    "",
    "Weeks: 5",
    "Week  Capacity  Filled  Spare",
    "   1         1       1      0",
    "   2         3       0      3",
    "   3         1       1      0",
    "   4         2       2      0",
    "   5         2       2      0",
  ]))
}

test "an update is refused if a juror served in a week with no seat for them" with scenarios {
  expect_update(
    [1, 5],
    "juror,week,given\nAna,1,1\nBo,1,1\nAna,2,\n",
    "--from 2",
    refusal(
      "list: line 3: this juror's given week is over, but the calendar has no seat for them in it"
    ),
  )
}

test "with no bookings, --report gives place's report or refusal" (seed: u32) with scenarios {
  (weeks, requests) = (made_up.weeks_file(Int(seed) + 1), made_up.requests_file(seed))
  with_files(weeks, requests, () => {
    expect run_command("update weeks requests --report") == plain_result(weeks, requests)
  })
}

test "made-up lists get the plain version's update, and a second one moves nobody" (seed: u32)
    with scenarios {
  capacities = List.filled_by(seed % 13, week => Seats((week + seed / 13) % 4))
  (list, from, hold) = (made_up.list_file(seed), each(1, 3, 14), each(0, 1, 2))
  options = if hold == 0 { "--from {from}" } else { "--from {from} --hold {hold}" }
  expected = plain.update(capacities, list, from, hold) catch mistake {
    expect_update(capacities, list, "{options} {each("", "--report")}", refusal("list: {mistake}"))
    return
  }

  again = plain.update(capacities, expected.list, from, hold)
  expect again.report == expected.report
  (input, option, stdout) = each(
    (list, "", expected.list),
    (list, "--report", expected.report),
    (expected.list, "", again.list),
    (expected.list, "--report", expected.report),
  )

  expect_update(capacities, input, "{options} {option}", CommandResult { stdout })
}

// Held seats.

const early_list = "juror,week\nAna,1\nBo,1\nCy,1\nDee,2\nEli,1\n"

test "--hold keeps seats back, and a week with no more than that offers none" with scenarios {
  expect_update([3, 1, 0, 2], early_list, "--hold 1", printed([
    "juror,week,given,outcome",
    "Ana,1,1,new",
    "Bo,1,1,new",
    "Cy,1,4,new",
    "Dee,2,,unplaced",
    "Eli,1,,unplaced",
  ]))
}

test "--report shows whole capacities, and counts empty held seats as spare" with scenarios {
  expect_update([3, 1, 0, 2], early_list, "--hold 1 --report", printed([
    "Placed jurors: 3",
    "Asked  Given  Juror",
    "    1      1  Ana",
    "    1      1  Bo",
    "    1      4  Cy",
    "",
    "Unplaced jurors: 2",
    "Asked  Juror",
    "    2  Dee",
    "    1  Eli",
    "",
    "Weeks: 4",
    "Week  Capacity  Filled  Spare",
    "   1         3       2      1",
    "   2         1       0      1",
    "   3         0       0      0",
    "   4         2       1      1",
  ]))
}

test "without the hold, its seats go to whoever is waiting, in the list's order" with scenarios {
  expect_update(
    [3, 1, 0, 2],
    "juror,week,given,outcome\nAna,1,1,new\nBo,1,1,new\nCy,1,4,new\nDee,2,,unplaced\n"
      + "Eli,1,,unplaced\nFay,1,,\n",
    each("--hold 0", ""),
    with_reminder(printed([
      "juror,week,given,outcome",
      "Ana,1,1,kept",
      "Bo,1,1,kept",
      "Cy,1,4,kept",
      "Dee,2,2,new",
      "Eli,1,1,new",
      "Fay,1,4,new",
    ])),
  )
}

test "bookings use up the seats on offer" with scenarios {
  expect_update(
    [4, 4, 3],
    "juror,week,given\nAna,1,\nBo,1,\nCy,1,1\nDee,2,2\nEli,1,\n",
    "--hold 2",
    with_reminder(printed([
      "juror,week,given,outcome",
      "Ana,1,1,new",
      "Bo,1,2,new",
      "Cy,1,1,kept",
      "Dee,2,2,kept",
      "Eli,1,3,new",
    ])),
  )
}

test "--hold works with --from, and on jurors who have to move" with scenarios {
  expect_update(
    [5, 2, 0, 3],
    "juror,week,given\nAna,1,1\nBo,1,\nCy,2,3\nDee,4,1\nEli,3,3\n",
    "--from 2 --hold 1",
    printed([
      "juror,week,given,outcome",
      "Ana,1,1,kept",
      "Bo,1,2,new",
      "Cy,2,4,moved",
      "Dee,4,4,moved",
      "Eli,3,,dropped",
    ]),
  )
}

test "a juror whose booking is lost is dropped, though a held seat is empty" with scenarios {
  expect_update(
    [2, 2],
    "juror,week,given,outcome\nAna,1,,\nBo,1,1,kept\nLate,1,1,new\nCy,1,1,\n",
    "--from 1 --hold 1",
    printed([
      "juror,week,given,outcome", "Ana,1,2,new", "Bo,1,1,kept", "Late,1,1,kept", "Cy,1,,dropped",
    ]),
  )
}

test "the largest hold leaves no seat on offer" with scenarios {
  expect_update([3, 20], "juror,week\nAna,1\nBo,2\n", "--hold 9223372036854775807", printed([
    "juror,week,given,outcome", "Ana,1,,unplaced", "Bo,2,,unplaced",
  ]))
}

test "a late request keeps its held seat when the hold is back, and after it's served"
    with scenarios {
  expect_update(
    [2, 2],
    "juror,week,given,outcome\nAna,1,1,kept\nLate,1,1,new\nBo,1,,\n",
    "--hold 1 --from {each(1, 2)}",
    printed(["juror,week,given,outcome", "Ana,1,1,kept", "Late,1,1,kept", "Bo,1,2,new"]),
  )
}

// The list's own cells and columns.

test "a spreadsheet's export comes back as plain CSV, with its own cells" with scenarios {
  expect_update(
    [1, 2],
    "\u{feff}Outcome, Note ,GIVEN,Juror,week\r\nanything,\"said \"\"no\"\"\nthen yes\", 02 ,\"Zoë\",01"
      + "\r\n\r\n,\"  plain \",  ,Bo\tChen , 1\r\n",
    "",
    with_reminder(printed([
      "Outcome,Note,GIVEN,Juror,week",
      "kept,\"said \"\"no\"\"\nthen yes\",2,Zoë,01",
      "new,plain,1,Bo\tChen,1",
    ])),
  )
}

test "given stays in its own column, and a formula comes back as it is" with scenarios {
  expect_update(
    [1, 1, 1],
    "juror,given,week,note\nAna,1,3,=1+1\nBo,,1,\n",
    "",
    with_reminder(printed(["juror,given,week,note,outcome", "Ana,3,3,=1+1,moved", "Bo,1,1,,new"])),
  )
}

test "U+FEFF is quoted only where it would be a byte order mark" with scenarios {
  rest = "juror,week,given,outcome\n\u{feff}a,\u{feff}Ana,1,1,kept\n"
  expected = "\"\u{feff}given\",{rest}"
  expect_update(
    [1],
    each("\u{feff}\u{feff}given,{rest}", expected),
    "",
    with_reminder(CommandResult { stdout: expected }),
  )
}

test "an empty list keeps its header, and a missing column goes last" with scenarios {
  expect_update([], "juror,given,week", "--from 9223372036854775807", printed([
    "juror,given,week,outcome",
  ]))
}

test "a bad booking is refused by update, and ignored by place" with scenarios {
  (weeks, list) = ("week,capacity\n1,1\n2,5\n", "juror,week,given\nAna,1,1\nBo,1,\nCy,1,soon\n")
  with_list(weeks, list, () => {
    expect run_command("update weeks list") == refusal(
      "list: line 4: the given week must be empty or a whole number from 1 to {Int.max_value()}"
    )
    expect run_command("place weeks list") == plain_result(weeks, "juror,week\nAna,1\nBo,1\nCy,1\n")
  })
}

// Headers that could lose the bookings.

fn misspelled_given(line: Int, column: Int) -> CommandResult {
  refusal(
    "list: line {line}: the heading of column {column} looks like given but isn't, so "
      + "retype it if the column has the bookings, or else rename it"
  )
}

fn outcome_without_given(line: Int) -> CommandResult {
  refusal(
    "list: line {line}: the header has outcome but not given, so restore the given column, "
      + "or else rename the outcome column"
  )
}

test "a no-break space after given can't lose the bookings" with scenarios {
  expect_update([1, 1, 1], "juror,week,given\u{a0}\nAna,1,3\nBo,1,1\n", "", misspelled_given(1, 3))
}

// Spells a word in a mix of cases, with characters from `others` here and there.
fn disguised(word: Str, others: [Char], seed: Int) -> Text {
  var rng = random.new(seed), pieces = List<Text>()
  for letter in word.chars {
    pieces.push(["{letter}", "{letter}".upper_ascii()][rng.below(2)])
  }

  for other in others { pieces.insert(rng.below(pieces.size + 1), "{other}") }
  pieces.join("")
}

type NonLetter = Char where not (it is 'a'..='z' | 'A'..='Z')

test "however given is spelled, its booking is kept or the list is refused" (
  others: List<NonLetter>,
  seed: u32,
) with scenarios {
  heading = disguised("given", others.map(other => Char(other)), seed)
  column = each(0..3)
  var headings: List<Text> = ["juror", "week"], cells: List<Text> = ["Ana", "1"]
  headings.insert(column, "\"{heading.replace("\"", "\"\"")}\"")
  cells.insert(column, "3")

  with_list(three_weeks, "\n{headings.join(",")}\n{cells.join(",")}\n", () => {
    outcome = run_command("update weeks list --from 1 --report")
    if heading.trim().lower_ascii() == "given" {
      expect outcome.stdout.contains("\n    1      3  Ana\n")
    } else {
      expect outcome == misspelled_given(2, column + 1)
    }

    expect run_command("place weeks list") == plain_result(three_weeks, "juror,week\nAna,1\n")
  })
}

test "a court's own outcome column isn't overwritten" with scenarios {
  expect_update([1, 1, 1], "juror,week,Outcome\nAna,1,denied\n", "", outcome_without_given(1))
}

test "renaming a printed list's given column can't lose the bookings" with scenarios {
  expect_update(
    [1, 1, 1],
    "juror,week,Given week,outcome\nAna,1,3,kept\nBo,1,1,new\n",
    "--from 1 {each("", "--report")}",
    outcome_without_given(1),
  )
}

test "whatever a printed list's given is renamed to, its booking is kept or the list is refused" (
  heading: Text,
) with scenarios {
  list = "juror,week,\"{heading.replace("\"", "\"\"")}\",outcome\nAna,1,3,new\n"
  with_list(three_weeks, list, () => {
    outcome = run_command("update weeks list --from 1")
    if heading.trim().lower_ascii() == "given" {
      expect outcome.stdout.ends_with("\nAna,1,3,kept\n")
    } else {
      expect outcome.exit_code == 2 and outcome.stdout == "" and outcome.stderr.contains("line 1")
    }
  })
}

test "a heading that's nearly given is reported ahead of outcome without given" with scenarios {
  expect_update([1], "\njuror,outcome,week,Given:\nAna,new,1,1\n", "", misspelled_given(2, 4))
}

// The options, and the reminder about --from.

test "update refuses a bad option or a missing file" with scenarios {
  option = each("--from 0", "--from -1", "--from 1.5", "--from soon", "--from", "--method guess")
  with_list(sample_weeks, sample_requests, () => {
    outcome = run_command("update weeks list {option}")
    expect outcome.exit_code == 2 and outcome.stdout == ""
    expect run_command("update weeks absent") == refusal("absent: no such file or folder")
  })
}

test "a hold has to be a whole number from 0, and only update takes one" with scenarios {
  command = each(
    "update weeks list --hold {each("-1", "1.5", "some", "9223372036854775808", "")}",
    "place weeks list --hold 0",
    "bench --hold 0",
  )

  with_list("week,capacity\n1,3\n", "juror,week\nAna,1\n", () => {
    outcome = run_command(command)
    expect outcome.exit_code == 2 and outcome.stdout == "" and outcome.stderr.contains("hold")
  })
}

test "forgetting --from on a list with a booking brings a reminder" with scenarios {
  list = "juror,week,given,outcome\nAna,1,3,new\nBo,1,,\n"
  updated = printed(["juror,week,given,outcome", "Ana,1,3,kept", "Bo,1,1,new"])
  expect_update([1, 1, 1], list, "", with_reminder(updated))
  expect_update([1, 1, 1], list, "--from 1", updated)
}

test "leaving out --from adds only the reminder, and just if the run succeeds on a booking" (
  rows: List<(NearWeek, NearWeek?)>,
  is_spoiled: Bool,
) with scenarios {
  var list = "juror,week,given\n"
  for turn, (asked, given) in rows {
    list.add("J{turn},{asked + 1},{given.map(week => "{week + 1}") else ""}\n")
  }

  if is_spoiled { list.add("Late,soon,\n") }
  has_booking = rows.any(row => row.1 is not none)
  with_list(three_weeks, list, () => {
    for option in ["", "--report", "--hold 1"] {
      named = run_command("update weeks list {option} --from 1")
      expect if is_spoiled { named.exit_code == 2 } else { named.stderr == "" }
      expect run_command("update weeks list {option}")
        == if has_booking and not is_spoiled { with_reminder(named) } else { named }
    }
  })
}
