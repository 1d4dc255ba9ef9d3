// Checks the tree against the plain scan on made-up calendars, and times both.
import random
import runtime
import unicode
import extra/timing
import ./calendar { Seats, Week }
import ./schedule { Method, Schedule }

// These ranges keep the number of jurors within what a list can hold.
pub type WeekCount = Int where 1 <= it <= 1_000_000_000
pub type LoadPercent = Int where 1 <= it <= 100_000

pub const default_lengths: List<WeekCount> = [52, 208, 832, 3328, 13_312]
pub const default_loads: List<LoadPercent> = [50, 90, 100, 120]

// A short calendar is timed on many lists of requests, with this many jurors in all, so that the
// processor can't learn one list's branches by heart.
const min_jurors_timed = 100_000

pub data Disagreement { week_count: Int, load: Int }
pub data TooLarge { week_count: Int, load: Int }

data Workload { capacities: List<Seats>, request_lists: List<List<Week>> }

// Returns a table with a row for each length at each load. `make_schedule` is `schedule.make`,
// except in the test that makes the two methods differ.
pub fn run(
  lengths: [WeekCount],
  loads: [LoadPercent],
  seed: Int,
  make_schedule: fn(Method, [Seats], [Week]) -> Schedule,
) -> Text {
  for load in loads {
    for week_count in lengths {
      if not fits_in_memory(week_count, load) { fail TooLarge { week_count, load } }
    }
  }

  var rows: List<List<Text>> = [["Weeks", "Load", "Jurors", "Scan", "Tree", "The tree is"]]
  for load in loads {
    for week_count in lengths {
      workload = Workload.new(week_count, load, seed)
      if not workload.methods_agree(make_schedule) { fail Disagreement { week_count, load } }

      (scan, tree) = workload.time()
      juror_count = workload.request_lists[0].size
      rows.push(
        [week_count.with_commas(), "{load}%", juror_count.with_commas()]
          + timing_cells(scan, tree, juror_count)
      )
    }
  }

  unicode.format_table(rows, [:right, :right, :right, :right, :right])
    + "\nTimes are per juror. Both versions gave the same placement on every calendar.\n"
}

// This goes by an estimate. `tasks.isolated` would be exact, but it adds a check to every loop,
// which makes the scan's times half as long again.
fn fits_in_memory(week_count: WeekCount, load: LoadPercent) -> Bool {
  // A week has under 19 seats on average. A juror is in three lists at once, and a week in five.
  juror_count = week_count * 19 * load / 100
  runtime.reserve(8 * (3 * juror_count + 5 * week_count), is_lasting: false) is not none
}

// The court is closed every 13th week, and seats 10 to 30 jurors in each of the others. There are
// `load` jurors for each 100 seats, and each asks for a week at random.
fn Workload.new(week_count: WeekCount, load: LoadPercent, seed: Int) -> Workload {
  var rng = random.new(seed)
  capacities =
    List.filled_by(week_count, week => Seats(if week % 13 == 12 { 0 } else { 10 + rng.below(21) }))
  juror_count = (capacities.sum() * load).ceil_div(100)
  request_lists = List.filled_by(min_jurors_timed.ceil_div(juror_count), _ => {
    List.filled_by(juror_count, _ => Week(rng.below(week_count)))
  })

  Workload { capacities, request_lists }
}

fn Workload.methods_agree(self, make_schedule: fn(Method, [Seats], [Week]) -> Schedule) -> Bool {
  @request_lists.all(requests => {
    make_schedule(:tree, @capacities, requests) == make_schedule(:scan, @capacities, requests)
  })
}

// Times the scan and then the tree, in turns. The tree's time includes building it.
fn Workload.time(self) -> (timing.Case, timing.Case) {
  inputs = timing.inputs(@request_lists)
  report = timing.run(timing.Options { time_per_case: 100ms, rounds: 20 }, (edit bench) => {
    bench.time("scan", inputs, requests => schedule.make(:scan, @capacities, requests))
    bench.time("tree", inputs, requests => schedule.make(:tree, @capacities, requests))
  })

  (report.cases[0], report.cases[1])
}

// Returns the scan's time, the tree's, and how they compare.
fn timing_cells(scan: timing.Case, tree: timing.Case, juror_count: Int) -> List<Text> {
  (scan_ns, tree_ns) = (time_per_juror(scan, juror_count), time_per_juror(tree, juror_count))
  [
    "{scan_ns.to_fixed(1)} ns",
    "{tree_ns.to_fixed(1)} ns",
    verdict(scan_ns, tree_ns, tree.compare(scan)),
  ]
}

// This is in nanoseconds, and is rounded as it's printed, so that the ratio is of what's shown.
fn time_per_juror(case: timing.Case, juror_count: Int) -> F64 {
  (10.0 * case.median() / F64(juror_count)).round() / 10.0
}

// The rounds decide only whether the difference is clear. Their own ratio is a median of ratios,
// which can be far from the ratio of the two times.
fn verdict(scan_ns: F64, tree_ns: F64, by_rounds: timing.Comparison) -> Text {
  if by_rounds is :too_short or scan_ns == 0.0 or tree_ns == 0.0 { return "too short to tell" }
  if scan_ns == tree_ns { return "not clear" }

  speedup = scan_ns / tree_ns
  by_times: timing.Comparison = match by_rounds {
    :faster(_) if tree_ns < scan_ns => :faster(speedup)
    :slower(_) if tree_ns > scan_ns => :slower(speedup)
    else => :inconclusive(speedup)
  }

  "{by_times}"
}
