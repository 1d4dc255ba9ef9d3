test "a workload has the length and the load that were asked for" {
  workload = Workload.new(26, 120, 1)
  expect workload.capacities.size == 26
  for week, capacity in workload.capacities {
    expect if week is 12 | 25 { capacity == 0 } else { 10 <= capacity <= 30 }
  }

  seats = workload.capacities.sum()
  for requests in workload.request_lists {
    expect requests.size == (seats * 6).ceil_div(5) and requests.all(week => week < 26)
  }
}

test "the seed decides the workload" {
  expect Workload.new(52, 90, 7) == Workload.new(52, 90, 7)
  expect Workload.new(52, 90, 7) != Workload.new(52, 90, 8)
}

test "the smallest workload still has a juror" {
  expect Workload.new(1, 1, 1).request_lists[0] == [0]
}

test "the versions have to agree on every list of requests" {
  workload = Workload { capacities: [1, 1, 1], request_lists: [[0], [1], [2]] }
  spoiled = each(0..3)
  expect workload.methods_agree(schedule.make)
  expect not workload.methods_agree((method, capacities, requests) => {
    is_faulty = method is :tree and requests[0] == spoiled
    schedule.make(method, if is_faulty { [0, 0, 0] } else { capacities }, requests)
  })
}

test "a time is the median round's, shared among the jurors" {
  expect cells_for([900.0, 10.0, 50.0], [7.0, 21.0, 20.0], 20)[..2] == ["2.5 ns", "1.0 ns"]
}

fn cells_for(scan_rounds: [F64], tree_rounds: [F64], juror_count: Int = 1) -> List<Text> {
  timing_cells(
    timing.Case { name: "scan", samples_ns: scan_rounds },
    timing.Case { name: "tree", samples_ns: tree_rounds },
    juror_count,
  )
}

// Returns 21 rounds, which go through these three times in turn.
fn rounds(times: [F64; 3]) -> List<F64> { List.filled_by(21, round => times[round % 3]) }

test "the ratio is that of the row's times, even if the machine's speed varied" {
  expect cells_for(rounds([527.6, 383.2, 600.0]), rounds([7.0, 7.5, 12.0]))
    == ["527.6 ns", "7.5 ns", "70.35x faster"]
}

test "a steady difference is clear, either way" {
  expect cells_for(rounds([1.24; 3]), rounds([3.16; 3])) == ["1.2 ns", "3.2 ns", "2.67x slower"]
  expect cells_for(rounds([3.16; 3]), rounds([1.24; 3])) == ["3.2 ns", "1.2 ns", "2.67x faster"]
}

test "a difference isn't clear if the rounds point the other way, or the times look the same" {
  usually_slower = List.filled(11, 100.0) + List.filled(10, 1000.0)
  usually_faster = List.filled(10, 90.0) + List.filled(11, 900.0)
  expect cells_for(usually_slower, usually_faster)[2] == "not clear (9.00x slower)"
  expect cells_for(usually_faster, usually_slower)[2] == "not clear (9.00x faster)"
  expect cells_for(rounds([1.04; 3]), rounds([0.96; 3])) == ["1.0 ns", "1.0 ns", "not clear"]
}

test "a row never contradicts itself" (seed: u32) {
  var rng = random.new(seed)
  for _ in 0..50 {
    // The machine is slow for about half the rounds, and now and then for just one version's turn.
    (scan_ns, tree_ns) = (F64(1 + rng.below(1000)), F64(1 + rng.below(1000)))
    var scan_rounds = List<F64>(), tree_rounds = List<F64>()
    for _ in 0..20 {
      slowdown = [1.0, 3.0][rng.below(2)]
      scan_rounds.push(scan_ns * if rng.below(10) == 0 { 3.0 } else { slowdown })
      tree_rounds.push(tree_ns * if rng.below(10) == 0 { 3.0 } else { slowdown })
    }

    expect_consistent(cells_for(scan_rounds, tree_rounds, 10.pow(rng.below(5))))
  }
}

// Reads a row's cells as a person would.
fn expect_consistent(cells: [Text]) {
  (scan, tree) = (leading_number(cells[0], ' '), leading_number(cells[1], ' '))
  if cells[2] is "not clear" | "too short to tell" { return }
  verdict = cells[2].trim_prefix("not clear (").trim_suffix(")")
  expect scan != tree and verdict.ends_with(if tree < scan { "x faster" } else { "x slower" })
  expect (leading_number(verdict, 'x') - max(scan, tree) / min(scan, tree)).abs() < 0.00501
}

fn leading_number(text: Str, end: Ascii) -> F64 {
  text.cut(end).0.to_float() else panic("it starts with a number")
}
