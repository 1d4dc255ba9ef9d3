// These tests run the real main on a simulated machine.
import file_details
import random
import sim
import server/scenarios { CommandResult, main_host, run_command, start_command, write_file }
import ./made_up
import ./plain

const sample_weeks: Str = embed "../sample/weeks.csv"
const sample_requests: Str = embed "../sample/requests.csv"
const sample_report: Str = embed "../sample/report.txt"

// Runs a test's commands on a machine that has these two files.
fn with_files(weeks: Str, requests: Str, scene: fn()) {
  scenarios.run(main, autostart: false, files: [("weeks", weeks), ("requests", requests)], scene)
}

test "the sample, by each method" with scenarios {
  option = each("", " --method tree", " --method scan")
  with_files(sample_weeks, sample_requests, () => {
    expect run_command("place weeks requests{option}") == CommandResult { stdout: sample_report }
  })
}

test "empty lists print no tables" with scenarios {
  with_files("week,capacity\n", "juror,week\n", () => {
    expect run_command("place weeks requests")
      == CommandResult { stdout: "Placed jurors: 0\n\nUnplaced jurors: 0\n\nWeeks: 0\n" }
    expect run_command("update weeks requests --report") == run_command("place weeks requests")
  })
}

test "a name can't add a row or control the terminal, and the largest week prints" with scenarios {
  with_files("week,capacity\n", "juror,week\n\"a\n\u{1b}b\",9223372036854775807\n", () => {
    expect run_command("place weeks requests").stdout
      .contains("\n9223372036854775807  a\u{fffd}\u{fffd}b\n")
  })
}

// These names are three times as long once they're cleaned, which is the most that the report has
// room for.
test "names that are nothing but control characters are all printed" with scenarios {
  (week, weeks) = (each(1, 2), "week,capacity\n1,100\n")
  requests =
    "juror,week\n" + List.filled_by(70, n => "{"\u{1}".repeat(n * 9 + 1)},{week}\n").join("")
  with_files(weeks, requests, () => {
    expect run_command("place weeks requests") == plain_result(weeks, requests)
  })
}

// Small numbers make jurors compete for the same weeks.
type FewSeats = Int where 0 <= it <= 3
type NearWeek = Int where 1 <= it <= 8

test "the whole report matches a model" (capacities: List<FewSeats>, asked_weeks: List<NearWeek>)
    with scenarios {
  var weeks = "week,capacity\n", requests = "juror,week\n"
  var given = List<Int>(), placed = List<Text>(), unplaced = List<Text>(), fills = List<Text>()
  for turn, asked in asked_weeks {
    requests.add("J{turn},{asked}\n")
    var week: Int = asked
    while week <= capacities.size and given.count(other => other == week) == capacities[week - 1] {
      week += 1
    }

    if week > capacities.size {
      unplaced.push("{asked} J{turn}")
    } else {
      given.push(week)
      placed.push("{asked} {week} J{turn}")
    }
  }

  for at, capacity in capacities {
    weeks.add("{at + 1},{capacity}\n")
    filled = given.count(week => week == at + 1)
    fills.push("{at + 1} {capacity} {filled} {capacity - filled}")
  }

  expected = model_section("Placed jurors", "Asked Given Juror", placed)
    + "\n"
    + model_section("Unplaced jurors", "Asked Juror", unplaced)
    + "\n"
    + model_section("Weeks", "Week Capacity Filled Spare", fills)
  with_files(weeks, requests, () => {
    output = run_command("place weeks requests").stdout
    expect output.lines().map(line => line.words().list().join(" "))
      == expected.lines().map(line => Text(line))
  })
}

fn model_section(title: Str, headings: Str, rows: [Text]) -> Text {
  "{title}: {rows.size}\n" + if rows.is_empty() { "" } else { "{headings}\n{rows.join("\n")}\n" }
}

test "made-up files get the plain version's report or refusal" (seed: u32) with scenarios {
  (weeks, requests) = (made_up.weeks_file(Int(seed) + 1), made_up.requests_file(seed))
  with_files(weeks, requests, () => {
    expect run_command("place weeks requests") == plain_result(weeks, requests)
  })
}

test "a garbled calendar is refused at its first mistake" (seed: u32) with scenarios {
  garbled = made_up.garble(made_up.weeks_file(seed), seed)
  mistake = garbled.first_mistake(text => { _ = plain.read_capacities(text) })
  with_files("", sample_requests, () => {
    write_file("weeks", garbled.bytes)
    expect run_command("place weeks requests") == refusal("weeks: {mistake}")
  })
}

fn plain_result(weeks: Str, requests: Str) -> CommandResult {
  capacities = plain.read_capacities(weeks) catch e { return refusal("weeks: {e}") }
  rows = plain.read_requests(requests) catch e { return refusal("requests: {e}") }
  CommandResult { stdout: plain.report(capacities, rows) }
}

// Long notes spread a few jurors over three of the pieces that a large file is read in.
fn large_requests(prefix: Str, count: Int) -> Text {
  note = "x".repeat(100_000)
  "juror,week,note\n" + List.filled_by(count, n => "{prefix}{n},{n % 3 + 1},{note}\n").join("")
}

test "each method carries the seats that are left from one piece to the next" with scenarios {
  requests = large_requests("J", 12)
  with_files(sample_weeks, requests, () => {
    expect run_command("place weeks requests --method {each("tree", "scan")}")
      == plain_result(sample_weeks, requests)
  })
}

fn large_weeks(seats: Int, count: Int) -> Text {
  note = "x".repeat(100_000)
  "week,capacity,note\n" + List.filled_by(count, n => "{n + 1},{seats},{note}\n").join("")
}

// Writes a file at this many seconds after 1970. If it `keeps_time`, its time is then put back, as
// `cp -p` does.
fn overwrite(path: Str, text: Str, second: Int, keeps_time: Bool) {
  main_host().edit_disk(disk => {
    disk.time = second * 1_000_000_000
    disk.write_file(path, text)
    if not keeps_time { return }
    long_ago = system.FileTime.from_seconds(0)
    with Fs, Disk, FileInfo, FileControl = edit disk {
      file_details.set_times(system.any_path(path), long_ago, long_ago)
    }
  })
}

test "a file that changes while it's read is taken as it was, or as it is" with scenarios {
  set_time_limit(120s)
  (weeks, requests) = (large_weeks(1, 12), large_requests("J", 12))
  (count, keeps_time) = (each(7, 12, 13), each(false, true))
  (path, new_weeks, new_requests) = each(
    ("weeks", large_weeks(2, count), requests),
    ("requests", weeks, large_requests("K", count)),
  )

  operation = each(1..=30)
  with_files("", "", () => {
    overwrite("weeks", weeks, 1, keeps_time)
    overwrite("requests", requests, 1, keeps_time)
    (outcome, change) = sim.pause_at_file_operation(
      operation,
      1m,
      () => run_command("place weeks requests"),
      _ => overwrite(path, if path == "weeks" { new_weeks } else { new_requests }, 2, keeps_time),
    )

    if operation == 30 { expect change is none }  // So no operation was left out.
    expect outcome == plain_result(weeks, requests)
      or outcome == plain_result(new_weeks, new_requests)
  })
}

test "a bad file is named, and nothing is placed" with scenarios {
  with_files(sample_weeks, "juror,week\nAna,1\nAna,2\n", () => {
    expect run_command("place weeks requests")
      == refusal("requests: line 3: this juror already has a request, on line 2")
    expect run_command("place requests weeks")
      == refusal("requests: line 1: the header needs a column named capacity")
    expect run_command("place weeks absent") == refusal("absent: no such file or folder")
  })
}

test "a blank juror is refused, and so is a file that isn't UTF-8" with scenarios {
  blank = each(" ", "\u{a0}", "\u{200e}")
  with_files(sample_weeks, "juror,week\nAna,1\n{blank},2\n", () => {
    expect run_command("place weeks requests") == refusal("requests: line 3: the juror is blank")

    count = each(1, 12)
    write_file("requests", concat([large_requests("J", count), "Jos", [0xe9], ",1,\n"]))
    expect run_command("place weeks requests")
      == refusal("requests: line {count + 2}: the text isn't UTF-8")
  })
}

fn refusal(message: Str) -> CommandResult {
  CommandResult { exit_code: 2, stderr: "deferrals: {message}\n" }
}

test "a reader that goes away ends the tool with 141" with scenarios {
  with_files(sample_weeks, sample_requests, () => {
    process = start_command("place weeks requests")
    process.close_output()
    expect process.wait_for_exit(1m) == 141
  })
}

test "the bench refuses a length or a load that's out of range" with scenarios {
  option = each("--weeks 0", "--weeks 1000000001", "--load 0", "--load 100001")
  with_files("", "", () => {
    outcome = run_command("bench {option}")
    expect outcome.exit_code == 2 and outcome.stdout == ""
  })
}

// The real methods are proved to agree, so the bench is given a tree with one of these faults.
type Fault = loses_last_juror | miscounts_a_week

fn faulty_make(fault: Fault, method: Method, capacities: [Seats], requests: [Week]) -> Schedule {
  var made = schedule.make(method, capacities, requests)
  if method is :scan { return made }
  match fault {
    :loses_last_juror => _ = made.placements.pop()
    :miscounts_a_week => made.spare[capacities.size - 1] += 1
  }

  made
}

test "the bench exits with 1 and prints no times if the versions differ" with scenarios {
  fault = each(Fault.all)
  scenarios.run(
    () => run((method, capacities, requests) => faulty_make(fault, method, capacities, requests)),
    autostart: false,
    () => {
      expect run_command("bench --weeks 52 --load 90") == CommandResult {
        exit_code: 1,
        stderr: "deferrals: the tree and the scan differ on 52 weeks at 90%\n",
      }
    },
  )
}

// Runs `update` by each method, on a calendar with these capacities.
fn expect_update(capacities: [Seats], list: Str, options: Str, expected: CommandResult) {
  weeks = List.filled_by(capacities.size, week => "{week + 1},{capacities[week]}\n").join("")
  with_files("week,capacity\n{weeks}", list, () => {
    for method in ["", "--method tree", "--method scan"] {
      expect run_command("update weeks requests {options} {method}") == expected
    }
  })
}

fn printed(lines: [Str]) -> CommandResult { CommandResult { stdout: lines.join("\n") + "\n" } }

fn with_reminder(take outcome: CommandResult) -> CommandResult {
  CommandResult {
    ..outcome,
    stderr: "deferrals: --from was left out, so no week was taken to be over\n",
  }
}

test "a first update adds the two columns, and keeps the addresses" with scenarios {
  expect_update(
    [2, 0, 1, 1],
    "juror,week,address\n\"Diaz, Ana\",1,4 Elm St\nBo,2,\"9 Oak Rd, Apt 2\"\nCy,1,\n"
      + "Dee,1,7 Mill Ln\nEli,4,1 High St\n",
    "",
    printed([
      "juror,week,address,given,outcome",
      "\"Diaz, Ana\",1,4 Elm St,1,new",
      "Bo,2,\"9 Oak Rd, Apt 2\",3,new",
      "Cy,1,,1,new",
      "Dee,1,7 Mill Ln,4,new",
      "Eli,4,1 High St,,unplaced",
    ]),
  )
}

test "jurors who've been told keep their weeks" with scenarios {
  expect_update(
    [2, 1, 1],
    "juror,week,given,outcome\nAna,2,,unplaced\nBo,1,2,new\nCy,1,3,moved\nDee,1,,\n",
    "",
    with_reminder(printed([
      "juror,week,given,outcome", "Ana,2,,unplaced", "Bo,1,2,kept", "Cy,1,3,kept", "Dee,1,1,new",
    ])),
  )
}

test "a juror whose booking is lost is moved or dropped" with scenarios {
  expect_update(
    [1, 1, 2, 1],
    "juror,week,given\nAna,3,\nBo,1,2\nCy,1,2\nDee,2,2\nEli,2,5\nFay,4,4\n",
    "",
    with_reminder(printed([
      "juror,week,given,outcome",
      "Ana,3,3,new",
      "Bo,1,2,kept",
      "Cy,1,1,moved",
      "Dee,2,3,moved",
      "Eli,2,,dropped",
      "Fay,4,4,kept",
    ])),
  )
}

const midyear_list = "juror,week,given\nAna,3,1\nBo,1,1\nCy,1,\nDee,2,3\nEli,1,3\nFay,5,4\nGus,2,\n"

test "--from closes the weeks that are over to all but their bookings" with scenarios {
  expect_update([1, 3, 1, 2, 2], midyear_list, "--from 3", printed([
    "juror,week,given,outcome",
    "Ana,3,4,moved",
    "Bo,1,1,kept",
    "Cy,1,4,new",
    "Dee,2,3,kept",
    "Eli,1,5,moved",
    "Fay,5,5,moved",
    "Gus,2,,unplaced",
  ]))
}

test "--report shows the weeks that were asked for, and counts bookings in the fill"
    with scenarios {
  expect_update([1, 3, 1, 2, 2], midyear_list, "--from 3 --report", printed([
    "Placed jurors: 6",
    "Asked  Given  Juror",
    "    3      4  Ana",
    "    1      1  Bo",
    "    1      4  Cy",
    "    2      3  Dee",
    "    1      5  Eli",
    "    5      5  Fay",
    "",
    "Unplaced jurors: 1",
    "Asked  Juror",
    "    2  Gus",
    "",
    "Weeks: 5",
    "Week  Capacity  Filled  Spare",
    "   1         1       1      0",
    "   2         3       0      3",
    "   3         1       1      0",
    "   4         2       2      0",
    "   5         2       2      0",
  ]))
}

const early_list = "juror,week\nAna,1\nBo,1\nCy,1\nDee,2\nEli,1\n"

test "--hold keeps seats back, and a week with no more than that offers none" with scenarios {
  expect_update([3, 1, 0, 2], early_list, "--hold 1", printed([
    "juror,week,given,outcome",
    "Ana,1,1,new",
    "Bo,1,1,new",
    "Cy,1,4,new",
    "Dee,2,,unplaced",
    "Eli,1,,unplaced",
  ]))
}

test "--report shows whole capacities, and counts empty held seats as spare" with scenarios {
  expect_update([3, 1, 0, 2], early_list, "--hold 1 --report", printed([
    "Placed jurors: 3",
    "Asked  Given  Juror",
    "    1      1  Ana",
    "    1      1  Bo",
    "    1      4  Cy",
    "",
    "Unplaced jurors: 2",
    "Asked  Juror",
    "    2  Dee",
    "    1  Eli",
    "",
    "Weeks: 4",
    "Week  Capacity  Filled  Spare",
    "   1         3       2      1",
    "   2         1       0      1",
    "   3         0       0      0",
    "   4         2       1      1",
  ]))
}

test "without the hold, its seats go to whoever is waiting, in the list's order" with scenarios {
  expect_update(
    [3, 1, 0, 2],
    "juror,week,given,outcome\nAna,1,1,new\nBo,1,1,new\nCy,1,4,new\nDee,2,,unplaced\n"
      + "Eli,1,,unplaced\nFay,1,,\n",
    each("--hold 0", ""),
    with_reminder(printed([
      "juror,week,given,outcome",
      "Ana,1,1,kept",
      "Bo,1,1,kept",
      "Cy,1,4,kept",
      "Dee,2,2,new",
      "Eli,1,1,new",
      "Fay,1,4,new",
    ])),
  )
}

test "bookings use up the seats on offer" with scenarios {
  expect_update(
    [4, 4, 3],
    "juror,week,given\nAna,1,\nBo,1,\nCy,1,1\nDee,2,2\nEli,1,\n",
    "--hold 2",
    with_reminder(printed([
      "juror,week,given,outcome",
      "Ana,1,1,new",
      "Bo,1,2,new",
      "Cy,1,1,kept",
      "Dee,2,2,kept",
      "Eli,1,3,new",
    ])),
  )
}

test "--hold works with --from, and on jurors who have to move" with scenarios {
  expect_update(
    [5, 2, 0, 3],
    "juror,week,given\nAna,1,1\nBo,1,\nCy,2,3\nDee,4,1\nEli,3,3\n",
    "--from 2 --hold 1",
    printed([
      "juror,week,given,outcome",
      "Ana,1,1,kept",
      "Bo,1,2,new",
      "Cy,2,4,moved",
      "Dee,4,4,moved",
      "Eli,3,,dropped",
    ]),
  )
}

test "the largest hold leaves no seat on offer" with scenarios {
  expect_update([3, 20], "juror,week\nAna,1\nBo,2\n", "--hold 9223372036854775807", printed([
    "juror,week,given,outcome", "Ana,1,,unplaced", "Bo,2,,unplaced",
  ]))
}

test "a late request keeps its held seat when the hold is back, and after it's served"
    with scenarios {
  expect_update(
    [2, 2],
    "juror,week,given,outcome\nAna,1,1,kept\nLate,1,1,new\nBo,1,,\n",
    "--hold 1 --from {each(1, 2)}",
    printed(["juror,week,given,outcome", "Ana,1,1,kept", "Late,1,1,kept", "Bo,1,2,new"]),
  )
}

test "a hold has to be a whole number from 0, and only update takes one" with scenarios {
  command = each(
    "update weeks requests --hold {each("-1", "1.5", "some", "9223372036854775808", "")}",
    "place weeks requests --hold 0",
    "bench --hold 0",
  )

  with_files("week,capacity\n1,3\n", "juror,week\nAna,1\n", () => {
    outcome = run_command(command)
    expect outcome.exit_code == 2 and outcome.stdout == "" and outcome.stderr.contains("hold")
  })
}

test "with no bookings, --report gives place's report or refusal" (seed: u32) with scenarios {
  (weeks, requests) = (made_up.weeks_file(Int(seed) + 1), made_up.requests_file(seed))
  with_files(weeks, requests, () => {
    expect run_command("update weeks requests --report") == plain_result(weeks, requests)
  })
}

test "made-up lists get the plain version's update, and a second one moves nobody" (seed: u32)
    with scenarios {
  capacities = List.filled_by(seed % 13, week => Seats((week + seed / 13) % 4))
  (list, from, hold) = (made_up.list_file(seed), each(1, 3, 14), each(0, 1, 2))
  options = if hold == 0 { "--from {from}" } else { "--from {from} --hold {hold}" }
  expected = plain.update(capacities, list, from, hold) catch mistake {
    expect_update(
      capacities,
      list,
      "{options} {each("", "--report")}",
      refusal("requests: {mistake}"),
    )
    return
  }

  again = plain.update(capacities, expected.list, from, hold)
  expect again.report == expected.report
  (input, option, stdout) = each(
    (list, "", expected.list),
    (list, "--report", expected.report),
    (expected.list, "", again.list),
    (expected.list, "--report", expected.report),
  )

  expect_update(capacities, input, "{options} {option}", CommandResult { stdout })
}

test "a spreadsheet's export comes back as plain CSV, with its own cells" with scenarios {
  expect_update(
    [1, 2],
    "\u{feff}Outcome, Note ,GIVEN,Juror,week\r\nanything,\"said \"\"no\"\"\nthen yes\", 02 ,\"Zoë\",01"
      + "\r\n\r\n,\"  plain \",  ,Bo\tChen , 1\r\n",
    "",
    with_reminder(printed([
      "Outcome,Note,GIVEN,Juror,week",
      "kept,\"said \"\"no\"\"\nthen yes\",2,Zoë,01",
      "new,plain,1,Bo\tChen,1",
    ])),
  )
}

test "U+FEFF is quoted only where it would be a byte order mark" with scenarios {
  rest = "juror,week,given,outcome\n\u{feff}a,\u{feff}Ana,1,1,kept\n"
  expected = "\"\u{feff}given\",{rest}"
  expect_update(
    [1],
    each("\u{feff}\u{feff}given,{rest}", expected),
    "",
    with_reminder(CommandResult { stdout: expected }),
  )
}

test "an empty list keeps its header, and a missing column goes last" with scenarios {
  expect_update([], "juror,given,week", "--from 9223372036854775807", printed([
    "juror,given,week,outcome",
  ]))
}

test "an update is refused if a juror served in a week with no seat for them" with scenarios {
  expect_update(
    [1, 5],
    "juror,week,given\nAna,1,1\nBo,1,1\nAna,2,\n",
    "--from 2",
    refusal(
      "requests: line 3: this juror's given week is over, but the calendar has no seat for them in it"
    ),
  )
}

test "a bad booking is refused by update, and ignored by place" with scenarios {
  (weeks, list) = ("week,capacity\n1,1\n2,5\n", "juror,week,given\nAna,1,1\nBo,1,\nCy,1,soon\n")
  with_files(weeks, list, () => {
    expect run_command("update weeks requests") == refusal(
      "requests: line 4: the given week must be empty or a whole number from 1 to {Int.max_value()}"
    )
    expect run_command("place weeks requests")
      == plain_result(weeks, "juror,week\nAna,1\nBo,1\nCy,1\n")
  })
}

test "a list that's overwritten while it's read is updated as it was, or as it is" with scenarios {
  (before, after) = (large_requests("J", 12), large_requests("K", 12))
  operation = each(1..=30)
  with_files("week,capacity\n1,5\n", "", () => {
    overwrite("requests", before, 1, true)
    (outcome, change) = sim.pause_at_file_operation(
      operation,
      1m,
      () => run_command("update weeks requests --report"),
      _ => overwrite("requests", after, 2, true),
    )

    if operation == 30 { expect change is none }  // So no operation was left out.
    expect [before, after].any(list => outcome == plain_result("week,capacity\n1,5\n", list))
  })
}

test "update refuses a bad option or a missing file" with scenarios {
  option = each("--from 0", "--from -1", "--from 1.5", "--from soon", "--from", "--method guess")
  with_files(sample_weeks, sample_requests, () => {
    outcome = run_command("update weeks requests {option}")
    expect outcome.exit_code == 2 and outcome.stdout == ""
    expect run_command("update weeks absent") == refusal("absent: no such file or folder")
  })
}

const three_weeks = "week,capacity\n1,1\n2,1\n3,1\n"

fn joined_rows(file: Str, line: Int) -> CommandResult {
  refusal("{file}: line {line}: a stray quote may have joined rows, starting with this one")
}

test "two ditto marks can't hide a juror" with scenarios {
  list = "juror,week,address,given\nAna,1,4 Elm St,3\nBo,1,\",2\nCy,1,\",1\nDee,1,7 Mill Ln,\n"
  command = each("update weeks requests --from 1", "place weeks requests")
  with_files(three_weeks, list, () => { expect run_command(command) == joined_rows("requests", 3) })
}

test "two stray quotes can't hide several jurors and a blank line" with scenarios {
  list = "juror,week,address\nAna,1,4 Elm St\nBo,1,9 Oak Rd\nCy,1,\"2 Ash Ct\nDee,2,7 Mill Ln\n\n"
    + "Eli,3,1 High St\"\nFay,1,\n"
  with_files(three_weeks, list, () => {
    expect run_command("place weeks requests") == joined_rows("requests", 4)
  })
}

test "two ditto marks can't hide a week" with scenarios {
  with_files("week,capacity,note\n1,1,\n2,1,\"\n3,1,\"\n", "juror,week\nAna,3\n", () => {
    expect run_command("{each("place", "update")} weeks requests") == joined_rows("weeks", 3)
  })
}

test "an address of several lines is one cell, and Given name is an ordinary column"
    with scenarios {
  (diaz, chen) = (
    "Diaz,1,Ana,\"4 Elm St\nApt 2, Springfield, IL, 62704\"",
    "Chen,1,Bo,\"9 Oak Rd, Rear\nFlat B, 14, Mill Ln, Dover\"",
  )

  expect_update([1, 1, 1], "juror,week,Given name,address\n{diaz}\n{chen}\n", "", printed([
    "juror,week,Given name,address,given,outcome",
    "{diaz},1,new",
    "{chen},2,new",
  ]))
}

test "no pair of stray quotes hides a row, in either file or for either command" (seed: u32)
    with scenarios {
  joined = made_up.joined_file(seed)
  with_files(three_weeks, "juror,week\n", () => {
    for file in ["requests", "weeks"] {
      write_file(file, joined.text)
      for command in ["place", "update", "update --report"] {
        expect run_command("{command} weeks requests") == joined_rows(file, joined.line)
      }
    }
  })
}

test "the two added columns can make a cell look like joined rows to the next update"
    with scenarios {
  row = "Ana,1,\"4 Elm St, Rear, Dover\nFlat B, 14, Mill Ln\""
  updated = printed(["juror,week,address,given,outcome", "{row},1,new"])
  expect_update([1], "juror,week,address\n{row}\n", "", updated)
  expect_update([1], updated.stdout, "--from 1", joined_rows("requests", 2))
}

fn misspelled_given(line: Int, column: Int) -> CommandResult {
  refusal(
    "requests: line {line}: the heading of column {column} looks like given but isn't, so "
      + "retype it if the column has the bookings, or else rename it"
  )
}

test "a no-break space after given can't lose the bookings" with scenarios {
  expect_update([1, 1, 1], "juror,week,given\u{a0}\nAna,1,3\nBo,1,1\n", "", misspelled_given(1, 3))
}

// Spells a word in a mix of cases, with characters from `others` here and there.
fn disguised(word: Str, others: [Char], seed: Int) -> Text {
  var rng = random.new(seed), pieces = List<Text>()
  for letter in word.chars {
    pieces.push(["{letter}", "{letter}".upper_ascii()][rng.below(2)])
  }

  for other in others { pieces.insert(rng.below(pieces.size + 1), "{other}") }
  pieces.join("")
}

type NonLetter = Char where not (it is 'a'..='z' | 'A'..='Z')

test "however given is spelled, its booking is kept or the list is refused" (
  others: List<NonLetter>,
  seed: u32,
) with scenarios {
  heading = disguised("given", others.map(other => Char(other)), seed)
  column = each(0..3)
  var headings: List<Text> = ["juror", "week"], cells: List<Text> = ["Ana", "1"]
  headings.insert(column, "\"{heading.replace("\"", "\"\"")}\"")
  cells.insert(column, "3")

  with_files(three_weeks, "\n{headings.join(",")}\n{cells.join(",")}\n", () => {
    outcome = run_command("update weeks requests --from 1 --report")
    if heading.trim().lower_ascii() == "given" {
      expect outcome.stdout.contains("\n    1      3  Ana\n")
    } else {
      expect outcome == misspelled_given(2, column + 1)
    }

    expect run_command("place weeks requests") == plain_result(three_weeks, "juror,week\nAna,1\n")
  })
}

fn outcome_without_given(line: Int) -> CommandResult {
  refusal(
    "requests: line {line}: the header has outcome but not given, so restore the given column, "
      + "or else rename the outcome column"
  )
}

test "a court's own outcome column isn't overwritten" with scenarios {
  expect_update([1, 1, 1], "juror,week,Outcome\nAna,1,denied\n", "", outcome_without_given(1))
}

test "renaming a printed list's given column can't lose the bookings" with scenarios {
  expect_update(
    [1, 1, 1],
    "juror,week,Given week,outcome\nAna,1,3,kept\nBo,1,1,new\n",
    "--from 1 {each("", "--report")}",
    outcome_without_given(1),
  )
}

test "place ignores an outcome column, and a heading that's nearly given" with scenarios {
  with_files(three_weeks, "juror,week,Given:,Outcome\nAna,1,3,denied\n", () => {
    expect run_command("place weeks requests") == printed([
      "Placed jurors: 1",
      "Asked  Given  Juror",
      "    1      1  Ana",
      "",
      "Unplaced jurors: 0",
      "",
      "Weeks: 3",
      "Week  Capacity  Filled  Spare",
      "   1         1       1      0",
      "   2         1       0      1",
      "   3         1       0      1",
    ])
  })
}

test "whatever a printed list's given is renamed to, its booking is kept or the list is refused" (
  heading: Text,
) with scenarios {
  list = "juror,week,\"{heading.replace("\"", "\"\"")}\",outcome\nAna,1,3,new\n"
  with_files(three_weeks, list, () => {
    outcome = run_command("update weeks requests --from 1")
    if heading.trim().lower_ascii() == "given" {
      expect outcome.stdout.ends_with("\nAna,1,3,kept\n")
    } else {
      expect outcome.exit_code == 2 and outcome.stdout == "" and outcome.stderr.contains("line 1")
    }
  })
}

test "forgetting --from on a list with a booking brings a reminder" with scenarios {
  list = "juror,week,given,outcome\nAna,1,3,new\nBo,1,,\n"
  updated = printed(["juror,week,given,outcome", "Ana,1,3,kept", "Bo,1,1,new"])
  expect_update([1, 1, 1], list, "", with_reminder(updated))
  expect_update([1, 1, 1], list, "--from 1", updated)
}

test "leaving out --from adds only the reminder, and just if the run succeeds on a booking" (
  rows: List<(NearWeek, NearWeek?)>,
  is_spoiled: Bool,
) with scenarios {
  var list = "juror,week,given\n"
  for turn, (asked, given) in rows {
    list.add("J{turn},{asked},{given.map(week => "{week}") else ""}\n")
  }

  if is_spoiled { list.add("Late,soon,\n") }
  has_booking = rows.any(row => row.1 is not none)
  with_files(three_weeks, list, () => {
    for option in ["", "--report", "--hold 1"] {
      named = run_command("update weeks requests {option} --from 1")
      expect if is_spoiled { named.exit_code == 2 } else { named.stderr == "" }
      expect run_command("update weeks requests {option}")
        == if has_booking and not is_spoiled { with_reminder(named) } else { named }
    }
  })
}

test "a week far past the horizon widens only the table of unplaced jurors" with scenarios {
  requests = "juror,week\nAna,2\nBo,1\nCy,3\nDee,1\nEli,2\nFay,100000\n"
  with_files("week,capacity\n1,1\n2,0\n3,1\n4,2\n", requests, () => {
    expect run_command("place weeks requests --method scan") == printed([
      "Placed jurors: 4",
      "Asked  Given  Juror",
      "    2      3  Ana",
      "    1      1  Bo",
      "    3      4  Cy",
      "    1      4  Dee",
      "",
      "Unplaced jurors: 2",
      " Asked  Juror",
      "     2  Eli",
      "100000  Fay",
      "",
      "Weeks: 4",
      "Week  Capacity  Filled  Spare",
      "   1         1       1      0",
      "   2         0       0      0",
      "   3         1       1      0",
      "   4         2       2      0",
    ])
  })
}

test "a week is read as a number, and a juror as text" with scenarios {
  with_files("week,capacity\n1,5\n", "juror,week\n007,1\n7,+1\nBo\tChen,01\n", () => {
    expect run_command("place weeks requests") == printed([
      "Placed jurors: 3",
      "Asked  Given  Juror",
      "    1      1  007",
      "    1      1  7",
      "    1      1  Bo\u{fffd}Chen",
      "",
      "Unplaced jurors: 0",
      "",
      "Weeks: 1",
      "Week  Capacity  Filled  Spare",
      "   1         5       3      2",
    ])
  })
}

test "a repeat's line numbers count blank lines, and each line of a cell" with scenarios {
  requests = "juror,week,note\nBo,1,\"two\nlines\"\n\nAna,1,\n\" Ana \",soon,\n"
  with_files("week,capacity\n1,5\n", requests, () => {
    expect run_command("place weeks requests")
      == refusal("requests: line 6: this juror already has a request, on line 5")
  })
}

test "a juror whose booking is lost is dropped, though a held seat is empty" with scenarios {
  expect_update(
    [2, 2],
    "juror,week,given,outcome\nAna,1,,\nBo,1,1,kept\nLate,1,1,new\nCy,1,1,\n",
    "--from 1 --hold 1",
    printed([
      "juror,week,given,outcome", "Ana,1,2,new", "Bo,1,1,kept", "Late,1,1,kept", "Cy,1,,dropped",
    ]),
  )
}

test "a heading that's nearly given is reported ahead of outcome without given" with scenarios {
  expect_update([1], "\njuror,outcome,week,Given:\nAna,new,1,1\n", "", misspelled_given(2, 4))
}

test "given stays in its own column, and a formula comes back as it is" with scenarios {
  expect_update(
    [1, 1, 1],
    "juror,given,week,note\nAna,1,3,=1+1\nBo,,1,\n",
    "",
    with_reminder(printed(["juror,given,week,note,outcome", "Ana,3,3,=1+1,moved", "Bo,1,1,,new"])),
  )
}
