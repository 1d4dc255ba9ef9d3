// The command line, and the messages and exit codes for what can go wrong.
import cli
import io
import system
import ./bench
import ./bookings
import ./calendar { Seats, Week }
import ./output
import ./problems { Invalid }
import ./repeats
import ./report
import ./requests
import ./roster_builder { RosterBuilder }
import ./running_list
import ./schedule { Method, Schedule }
import ./unchanged
import ./updated_list
import ./weeks_reader

// Places deferred jurors, each in the earliest week with room, from the week they asked for.
type Command =
  | place(weeks: cli.File, requests: cli.File, PlaceOptions)  // print a schedule for two CSV files
  | update(weeks: cli.File, list: cli.File, UpdateOptions)  // print a running list, up to date
  | bench(BenchOptions)  // check and time the tree against the scan

data PlaceOptions {
  method: Method = :tree,  // how to find a week with room
}

type WeekNumber = Int where it >= 1

data UpdateOptions {
  from: WeekNumber?,       // the first week that isn't over (default: 1)
  hold: Seats = 0,         // how many of each week's seats to hold back
  report: Bool,            // print the schedule as place does, and not the list
  method: Method = :tree,  // how to find a week with room
}

data BenchOptions {
  weeks: List<bench.WeekCount>,   // a calendar's length (default: several, up to 13,312)
  load: List<bench.LoadPercent>,  // jurors per 100 seats (default: 50, 90, 100 and 120)
  seed: Int = 1,                  // chooses the capacities and the requests
}

Command is cli.Cli
BenchOptions is cli.Cli
PlaceOptions is cli.Cli { method as "--method" }
UpdateOptions is cli.Cli { from as "--from N", hold as "--hold K", method as "--method" }

// The ways that a run can fail. Each one holds the message for the user.
type Failure = methods_differ(Text) | bad_input(Text) | write_failed(Text)

fn place(weeks_file: cli.File, requests_file: cli.File, method: Method) {
  claim before report.print(printed, _) {
    any weeks_reader.read_capacities(_) returned capacities { printed.capacities == capacities }
      and repeats.are_distinct(repeats.listing(printed.batches))
      and any requests.place_file(_, _, _) returned placed { identical(printed, placed.roster) }
  }

  capacities = read_file(weeks_file, path => weeks_reader.read_capacities(read_whole(path)))
  placed = read_file(requests_file, path => requests.place_file(path, method, capacities))
  filled = placed.filled()
  report.print(placed.into_roster(), filled) catch e { fail incomplete(e) }
}

fn update(weeks_file: cli.File, list_file: cli.File, options: UpdateOptions) {
  claim before bookings.update(method, capacities, _, from, hold) {
    method == options.method
      and from + 1 == (options.from else 1)
      and hold == options.hold
      and any weeks_reader.read_capacities(_) returned read { read == capacities }
  }

  claim before updated_list.print(list, placements) {
    repeats.are_distinct(list.batch.listing())
      and any bookings.update(_, _, entries, _, _) returned updated {
        entries == list.entries() and updated.placements == placements
      }
  }

  claim before updated_list.print_report(list, capacities, printed) {
    repeats.are_distinct(list.batch.listing())
      and any bookings.update(_, its_capacities, entries, _, _) returned updated {
        its_capacities == capacities and entries == list.entries() and updated == printed
      }
  }

  capacities = read_file(weeks_file, path => weeks_reader.read_capacities(read_whole(path)))
  (list, updated) = read_file(list_file, path => {
    running_list.update(
      read_whole(path),
      options.method,
      capacities,
      (options.from else 1) - 1,
      options.hold,
    )
  })

  needs_reminder = options.from is none and list.booked.any(week => week is not none)
  if options.report {
    updated_list.print_report(list, capacities, updated) catch e { fail incomplete(e) }
  } else {
    updated_list.print(list, updated.placements) catch e { fail incomplete(e) }
  }

  // This comes last, so that a run whose output is lost reports only that.
  if needs_reminder {
    Log.line("deferrals: --from was left out, so no week was taken to be over")
  }
}

fn run_bench(options: BenchOptions, make_schedule: fn(Method, [Seats], [Week]) -> Schedule) {
  lengths = if options.weeks.is_empty() { bench.default_lengths } else { options.weeks }
  loads = if options.load.is_empty() { bench.default_loads } else { options.load }
  results = bench.run(lengths, loads, options.seed, make_schedule) catch failure {
    fail match failure {
      bench.Disagreement(e) =>
        Failure.methods_differ("the tree and the scan differ on {e.week_count} weeks at {e.load}%")
      bench.TooLarge(e) =>
        Failure.bad_input("there isn't enough memory for {e.week_count} weeks at {e.load}%")
    }
  }

  output.write(results) catch e { fail incomplete(e) }
}

fn read_file<T: Owned>(file: cli.File, read: fn(Path) -> T fails io.Error | Invalid) -> T {
  read(file.path()) catch e {
    fail Failure.bad_input(match e {
      io.Error(error) => error.unquoted()
      Invalid(invalid) => "{file.text()}: {invalid}"
    })
  }
}

fn read_whole(path: Path) -> List<u8> { unchanged.read(path, _ => io.read(path)) }

fn incomplete(error: io.Error) -> Failure {
  :write_failed("the output is incomplete: {error.text()}")
}

// Prints the message on standard error, with any control characters escaped, and returns the code.
fn report_error(exit_code: u8, message: Str) -> u8 {
  io.report(exit_code, "deferrals: {system.unquoted_line(message)}")
}

fn main() -> u8 { run(schedule.make) }

// The bench checks that `make_schedule` gives the same answer by both methods. The real one is
// proved to, so it's a parameter here, to let a test pass a faulty one and see that check fail.
fn run(make_schedule: fn(Method, [Seats], [Week]) -> Schedule) -> u8 {
  // The methods print the same report, so no test could tell if the wrong one ran.
  claim before RosterBuilder.new(method, _) {
    any cli.read<Command>(_, _, _, _, _) returned :place(_, _, options) { options.method == method }
  }

  command = cli.read<Command>("deferrals") catch e { return cli.report(e) }
  {
    match command {
      :place(weeks_file, requests_file, options) => place(weeks_file, requests_file, options.method)
      :update(weeks_file, list_file, options) => update(weeks_file, list_file, options)
      :bench(options) => run_bench(options, make_schedule)
    }
  } catch failure {
    return match failure {
      :methods_differ(message) => report_error(1, message)
      :bad_input(message) => report_error(2, message)
      :write_failed(message) => report_error(3, message)
    }
  }

  0
}
