// The command line. This is the only module that reads files or prints.
import cli
import io
import system
import ./input
import ./report
import ./schedule { Method }

// Places deferred jurors, each in the earliest week with room, from the week they asked for.
type Command =
  // place the jurors, and print each week's fill
  | place(weeks: cli.File, requests: cli.File, PlaceOptions)

data PlaceOptions {
  method: Method = :tree,  // how to find a week with room
}

Command is cli.Cli
PlaceOptions is cli.Cli { method as "--method" }

// The ways that a run can fail. Each one holds the message for the user.
type Failure = bad_input(Text) | write_failed(Text)

fn place(weeks_file: cli.File, requests_file: cli.File, method: Method) {
  capacities = read_file(weeks_file, input.read_capacities)
  requests = read_file(requests_file, input.read_requests)
  print(report.text(capacities, requests, schedule.make(method, capacities, requests.weeks)))
}

fn read_file<T: Owned>(file: cli.File, parse: fn(Str) -> T fails input.Invalid) -> T {
  text = io.read_text(file.path()) catch e { fail Failure.bad_input(e.unquoted()) }
  parse(text) catch invalid { fail Failure.bad_input("{file.text()}: {invalid}") }
}

fn print(text: Str) {
  io.with_stdout(add => add(text)) catch e {
    fail Failure.write_failed("the output is incomplete: {e.text()}")
  }
}

// Prints the message on standard error, with any control characters escaped, and returns the code.
fn report_error(exit_code: u8, message: Str) -> u8 {
  io.report(exit_code, "deferrals: {system.unquoted_line(message)}")
}

fn main() -> u8 {
  command = cli.read<Command>("deferrals") catch e { return cli.report(e) }
  {
    match command {
      :place(weeks, requests, options) => place(weeks, requests, options.method)
    }
  } catch failure {
    return match failure {
      :bad_input(message) => report_error(2, message)
      :write_failed(message) => report_error(3, message)
    }
  }

  0
}
