// Runs `place`, and checks its report.
import server/scenarios { CommandResult, run_command, start_command }
import ../made_up { FewSeats, NearWeek }
import ../main {
  large_requests, plain_result, printed, sample_requests, sample_weeks, three_weeks, with_files,
  with_list,
}

const sample_report: Str = embed "../../sample/report.txt"

test "the sample, by each method" with scenarios {
  option = each("", " --method tree", " --method scan")
  with_files(sample_weeks, sample_requests, () => {
    expect run_command("place weeks requests{option}") == CommandResult { stdout: sample_report }
  })
}

test "a week far past the horizon widens only the table of unplaced jurors" with scenarios {
  requests = "juror,week\nAna,2\nBo,1\nCy,3\nDee,1\nEli,2\nFay,100000\n"
  with_files("week,capacity\n1,1\n2,0\n3,1\n4,2\n", requests, () => {
    expect run_command("place weeks requests --method scan") == printed([
      "Placed jurors: 4",
      "Asked  Given  Juror",
      "    2      3  Ana",
      "    1      1  Bo",
      "    3      4  Cy",
      "    1      4  Dee",
      "",
      "Unplaced jurors: 2",
      " Asked  Juror",
      "     2  Eli",
      "100000  Fay",
      "",
      "Weeks: 4",
      "Week  Capacity  Filled  Spare",
      "   1         1       1      0",
      "   2         0       0      0",
      "   3         1       1      0",
      "   4         2       2      0",
    ])
  })
}

test "a week is read as a number, and a juror as text" with scenarios {
  with_files("week,capacity\n1,5\n", "juror,week\n007,1\n7,+1\nBo\tChen,01\n", () => {
    expect run_command("place weeks requests") == printed([
      "Placed jurors: 3",
      "Asked  Given  Juror",
      "    1      1  007",
      "    1      1  7",
      "    1      1  Bo\u{fffd}Chen",
      "",
      "Unplaced jurors: 0",
      "",
      "Weeks: 1",
      "Week  Capacity  Filled  Spare",
      "   1         5       3      2",
    ])
  })
}

test "empty lists print no tables" with scenarios {
  with_files("week,capacity\n", "juror,week\n", () => {
    expect run_command("place weeks requests")
      == CommandResult { stdout: "Placed jurors: 0\n\nUnplaced jurors: 0\n\nWeeks: 0\n" }
    expect run_command("update weeks requests --report") == run_command("place weeks requests")
  })
}

test "a name can't add a row or control the terminal, and the largest week prints" with scenarios {
  with_files("week,capacity\n", "juror,week\n\"a\n\u{1b}b\",9223372036854775807\n", () => {
    expect run_command("place weeks requests").stdout
      .contains("\n9223372036854775807  a\u{fffd}\u{fffd}b\n")
  })
}

// These names are three times as long once they're cleaned, which is the most that the report has
// room for.
test "names that are nothing but control characters are all printed" with scenarios {
  (week, weeks) = (each(1, 2), "week,capacity\n1,100\n")
  requests =
    "juror,week\n" + List.filled_by(70, n => "{"\u{1}".repeat(n * 9 + 1)},{week}\n").join("")
  with_files(weeks, requests, () => {
    expect run_command("place weeks requests") == plain_result(weeks, requests)
  })
}

test "each method carries the seats that are left from one piece to the next" with scenarios {
  requests = large_requests("J", 12)
  with_files(sample_weeks, requests, () => {
    expect run_command("place weeks requests --method {each("tree", "scan")}")
      == plain_result(sample_weeks, requests)
  })
}

test "the whole report matches a model" (capacities: List<FewSeats>, asked_weeks: List<NearWeek>)
    with scenarios {
  var weeks = "week,capacity\n", requests = "juror,week\n"
  var given = List<Int>(), placed = List<Text>(), unplaced = List<Text>(), fills = List<Text>()
  for turn, near_week in asked_weeks {
    asked = near_week + 1
    requests.add("J{turn},{asked}\n")
    var week: Int = asked
    while week <= capacities.size and given.count(other => other == week) == capacities[week - 1] {
      week += 1
    }

    if week > capacities.size {
      unplaced.push("{asked} J{turn}")
    } else {
      given.push(week)
      placed.push("{asked} {week} J{turn}")
    }
  }

  for at, capacity in capacities {
    weeks.add("{at + 1},{capacity}\n")
    filled = given.count(week => week == at + 1)
    fills.push("{at + 1} {capacity} {filled} {capacity - filled}")
  }

  expected = model_section("Placed jurors", "Asked Given Juror", placed)
    + "\n"
    + model_section("Unplaced jurors", "Asked Juror", unplaced)
    + "\n"
    + model_section("Weeks", "Week Capacity Filled Spare", fills)
  with_files(weeks, requests, () => {
    output = run_command("place weeks requests").stdout
    expect output.lines().map(line => line.words().list().join(" "))
      == expected.lines().map(line => Text(line))
  })
}

fn model_section(title: Str, headings: Str, rows: [Text]) -> Text {
  "{title}: {rows.size}\n" + if rows.is_empty() { "" } else { "{headings}\n{rows.join("\n")}\n" }
}

test "made-up files get the plain version's report or refusal" (seed: u32) with scenarios {
  (weeks, requests) = (made_up.weeks_file(Int(seed) + 1), made_up.requests_file(seed))
  with_files(weeks, requests, () => {
    expect run_command("place weeks requests") == plain_result(weeks, requests)
  })
}

test "place ignores an outcome column, and a heading that's nearly given" with scenarios {
  with_list(three_weeks, "juror,week,Given:,Outcome\nAna,1,3,denied\n", () => {
    expect run_command("place weeks list") == printed([
      "Placed jurors: 1",
      "Asked  Given  Juror",
      "    1      1  Ana",
      "",
      "Unplaced jurors: 0",
      "",
      "Weeks: 3",
      "Week  Capacity  Filled  Spare",
      "   1         1       1      0",
      "   2         1       0      1",
      "   3         1       0      1",
    ])
  })
}

test "a reader that goes away ends the tool with 141" with scenarios {
  with_files(sample_weeks, sample_requests, () => {
    process = start_command("place weeks requests")
    process.close_output()
    expect process.wait_for_exit(1m) == 141
  })
}
