// What the tests in commands/ share. They run the real main on a simulated machine, and only this
// file can see it.
import server/scenarios { CommandResult, run_command }
import ./plain

pub const sample_weeks: Str = embed "../sample/weeks.csv"
pub const sample_requests: Str = embed "../sample/requests.csv"
pub const three_weeks = "week,capacity\n1,1\n2,1\n3,1\n"

// Runs a test's commands on a machine that has the files `weeks` and `requests`.
pub fn with_files(weeks: Str, requests: Str, scene: fn()) {
  scenarios.run(main, autostart: false, files: [("weeks", weeks), ("requests", requests)], scene)
}

// The same, with the files `weeks` and `list`, for a running list.
pub fn with_list(weeks: Str, list: Str, scene: fn()) {
  scenarios.run(main, autostart: false, files: [("weeks", weeks), ("list", list)], scene)
}

// Runs `update` by each method, on a calendar with these capacities.
pub fn expect_update(capacities: [Seats], list: Str, options: Str, expected: CommandResult) {
  weeks = List.filled_by(capacities.size, week => "{week + 1},{capacities[week]}\n").join("")
  with_list("week,capacity\n{weeks}", list, () => {
    for method in ["", "--method tree", "--method scan"] {
      expect run_command("update weeks list {options} {method}") == expected
    }
  })
}

// Runs a test's commands with this in place of `schedule.make` in the bench's check.
pub fn with_bench_checking(
  make_schedule: concurrent fn(Method, [Seats], [Week]) -> Schedule,
  scene: fn(),
) {
  scenarios.run(() => run(make_schedule), autostart: false, scene)
}

pub fn printed(lines: [Str]) -> CommandResult { CommandResult { stdout: lines.join("\n") + "\n" } }

pub fn refusal(message: Str) -> CommandResult {
  CommandResult { exit_code: 2, stderr: "deferrals: {message}\n" }
}

pub fn plain_result(weeks: Str, requests: Str) -> CommandResult {
  capacities = plain.read_capacities(weeks) catch e { return refusal("weeks: {e}") }
  rows = plain.read_requests(requests) catch e { return refusal("requests: {e}") }
  CommandResult { stdout: plain.report(capacities, rows) }
}

// Long notes spread a few jurors over three of the pieces that a large file is read in.
pub fn large_requests(prefix: Str, count: Int) -> Text {
  note = "x".repeat(100_000)
  "juror,week,note\n" + List.filled_by(count, n => "{prefix}{n},{n % 3 + 1},{note}\n").join("")
}
