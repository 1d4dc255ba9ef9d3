// Runs `place` and `update` on files that they both have to refuse, or to read with care.
import file_details
import sim
import system
import server/scenarios { CommandResult, main_host, run_command, write_file }
import ../made_up
import ../main {
  expect_update, large_requests, plain_result, printed, refusal, sample_requests, sample_weeks,
  three_weeks, with_files, with_list,
}
import ../plain

// Mistakes in a file.

test "a bad file is named, and nothing is placed" with scenarios {
  with_files(sample_weeks, "juror,week\nAna,1\nAna,2\n", () => {
    expect run_command("place weeks requests")
      == refusal("requests: line 3: this juror already has a request, on line 2")
    expect run_command("place requests weeks")
      == refusal("requests: line 1: the header needs a column named capacity")
    expect run_command("place weeks absent") == refusal("absent: no such file or folder")
  })
}

test "a blank juror is refused, and so is a file that isn't UTF-8" with scenarios {
  blank = each(" ", "\u{a0}", "\u{200e}")
  with_files(sample_weeks, "juror,week\nAna,1\n{blank},2\n", () => {
    expect run_command("place weeks requests") == refusal("requests: line 3: the juror is blank")

    count = each(1, 12)
    write_file("requests", concat([large_requests("J", count), "Jos", [0xe9], ",1,\n"]))
    expect run_command("place weeks requests")
      == refusal("requests: line {count + 2}: the text isn't UTF-8")
  })
}

test "a repeat's line numbers count blank lines, and each line of a cell" with scenarios {
  requests = "juror,week,note\nBo,1,\"two\nlines\"\n\nAna,1,\n\" Ana \",soon,\n"
  with_files("week,capacity\n1,5\n", requests, () => {
    expect run_command("place weeks requests")
      == refusal("requests: line 6: this juror already has a request, on line 5")
  })
}

test "a garbled calendar is refused at its first mistake" (seed: u32) with scenarios {
  garbled = made_up.garble(made_up.weeks_file(seed), seed)
  mistake = garbled.first_mistake(text => { _ = plain.read_capacities(text) })
  with_files("", sample_requests, () => {
    write_file("weeks", garbled.bytes)
    expect run_command("place weeks requests") == refusal("weeks: {mistake}")
  })
}

// Stray quotes.

fn joined_rows(file: Str, line: Int) -> CommandResult {
  refusal("{file}: line {line}: a stray quote may have joined rows, starting with this one")
}

test "two ditto marks can't hide a juror" with scenarios {
  list = "juror,week,address,given\nAna,1,4 Elm St,3\nBo,1,\",2\nCy,1,\",1\nDee,1,7 Mill Ln,\n"
  command = each("update weeks list --from 1", "place weeks list")
  with_list(three_weeks, list, () => { expect run_command(command) == joined_rows("list", 3) })
}

test "two stray quotes can't hide several jurors and a blank line" with scenarios {
  list = "juror,week,address\nAna,1,4 Elm St\nBo,1,9 Oak Rd\nCy,1,\"2 Ash Ct\nDee,2,7 Mill Ln\n\n"
    + "Eli,3,1 High St\"\nFay,1,\n"
  with_list(three_weeks, list, () => {
    expect run_command("place weeks list") == joined_rows("list", 4)
  })
}

test "two ditto marks can't hide a week" with scenarios {
  with_list("week,capacity,note\n1,1,\n2,1,\"\n3,1,\"\n", "juror,week\nAna,3\n", () => {
    expect run_command("{each("place", "update")} weeks list") == joined_rows("weeks", 3)
  })
}

test "no pair of stray quotes hides a row, in either file or for either command" (seed: u32)
    with scenarios {
  joined = made_up.joined_file(seed)
  with_list(three_weeks, "juror,week\n", () => {
    for file in ["list", "weeks"] {
      write_file(file, joined.text)
      for command in ["place", "update", "update --report"] {
        expect run_command("{command} weeks list") == joined_rows(file, joined.line)
      }
    }
  })
}

test "an address of several lines is one cell, and Given name is an ordinary column"
    with scenarios {
  (diaz, chen) = (
    "Diaz,1,Ana,\"4 Elm St\nApt 2, Springfield, IL, 62704\"",
    "Chen,1,Bo,\"9 Oak Rd, Rear\nFlat B, 14, Mill Ln, Dover\"",
  )

  expect_update([1, 1, 1], "juror,week,Given name,address\n{diaz}\n{chen}\n", "", printed([
    "juror,week,Given name,address,given,outcome",
    "{diaz},1,new",
    "{chen},2,new",
  ]))
}

test "the two added columns can make a cell look like joined rows to the next update"
    with scenarios {
  row = "Ana,1,\"4 Elm St, Rear, Dover\nFlat B, 14, Mill Ln\""
  updated = printed(["juror,week,address,given,outcome", "{row},1,new"])
  expect_update([1], "juror,week,address\n{row}\n", "", updated)
  expect_update([1], updated.stdout, "--from 1", joined_rows("list", 2))
}

// A file that changes while it's read.

fn large_weeks(seats: Int, count: Int) -> Text {
  note = "x".repeat(100_000)
  "week,capacity,note\n" + List.filled_by(count, n => "{n + 1},{seats},{note}\n").join("")
}

// Writes a file at this many seconds after 1970. If it `keeps_time`, its time is then put back, as
// `cp -p` does.
fn overwrite(path: Str, text: Str, second: Int, keeps_time: Bool) {
  main_host().edit_disk(disk => {
    disk.time = second * 1_000_000_000
    disk.write_file(path, text)
    if not keeps_time { return }
    long_ago = system.FileTime.from_seconds(0)
    with Fs, Disk, FileInfo, FileControl = edit disk {
      file_details.set_times(system.any_path(path), long_ago, long_ago)
    }
  })
}

data Files { weeks: Text, jurors: Text }

// Overwrites the file that differs at each point in the command's run, and expects the report for
// the files as they were, or as they are.
fn expect_old_or_new(command: Str, before: Files, after: Files, keeps_time: Bool) {
  (path, text) = if after.weeks != before.weeks {
    ("weeks", after.weeks)
  } else {
    ("jurors", after.jurors)
  }

  operation = each(1..=30)
  with_files("", "", () => {
    overwrite("weeks", before.weeks, 1, keeps_time)
    overwrite("jurors", before.jurors, 1, keeps_time)
    (outcome, change) = sim.pause_at_file_operation(
      operation,
      1m,
      () => run_command("{command} weeks jurors"),
      _ => overwrite(path, text, 2, keeps_time),
    )

    if operation == 30 { expect change is none }  // So no operation was left out.
    expect outcome == plain_result(before.weeks, before.jurors)
      or outcome == plain_result(after.weeks, after.jurors)
  })
}

test "a file that changes while it's read is taken as it was, or as it is" with scenarios {
  set_time_limit(120s)
  before = Files { weeks: large_weeks(1, 12), jurors: large_requests("J", 12) }
  count = each(7, 12, 13)
  after = each(
    Files { ..before, weeks: large_weeks(2, count) },
    Files { ..before, jurors: large_requests("K", count) },
  )

  expect_old_or_new("place", before, after, keeps_time: each(false, true))
}

test "a list that's overwritten while it's read is updated as it was, or as it is" with scenarios {
  before = Files { weeks: "week,capacity\n1,5\n", jurors: large_requests("J", 12) }
  after = Files { ..before, jurors: large_requests("K", 12) }
  expect_old_or_new("update --report", before, after, keeps_time: true)
}
