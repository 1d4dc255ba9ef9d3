// Runs `bench` where it fails. test/bench.sh runs it with a real clock.
import server/scenarios { CommandResult, run_command }
import ../calendar { Seats, Week }
import ../main { with_bench_checking, with_files }
import ../schedule { Method, Schedule }

test "the bench refuses a length or a load that's out of range" with scenarios {
  option = each("--weeks 0", "--weeks 1000000001", "--load 0", "--load 100001")
  with_files("", "", () => {
    outcome = run_command("bench {option}")
    expect outcome.exit_code == 2 and outcome.stdout == ""
  })
}

// The real methods are proved to agree, so the bench is given a tree with one of these faults.
type Fault = loses_last_juror | miscounts_a_week

fn faulty_make(fault: Fault, method: Method, capacities: [Seats], requests: [Week]) -> Schedule {
  var made = schedule.make(method, capacities, requests)
  if method is :scan { return made }
  match fault {
    :loses_last_juror => _ = made.placements.pop()
    :miscounts_a_week => made.spare[capacities.size - 1] += 1
  }

  made
}

test "the bench exits with 1 and prints no times if the versions differ" with scenarios {
  fault = each(Fault.all)
  with_bench_checking(
    (method, capacities, requests) => faulty_make(fault, method, capacities, requests),
    () => {
      expect run_command("bench --weeks 52 --load 90") == CommandResult {
        exit_code: 1,
        stderr: "deferrals: the tree and the scan differ on 52 weeks at 90%\n",
      }
    },
  )
}
