// Lays out the report for people to read, a batch at a time on all cores, and prints it.
part report/layout, report/rows, report/weeks, proofs/report

import cores
import io
import masks
import parallel
import ./batch { Batch }
import ./calendar { Seats, Week, fill, weeks_after }
import ./columns { NarrowWidth, Width, cell, fits, gap }
import ./digits { aligned, group_size, word_starts_with }
import ./jurors { Group, Jurors, padding }
import ./output
import ./packed { Packed }
import ./printable
import ./roster { Roster }

// This covers the longest row, apart from its juror's tail, and what's overwritten after it.
const row_room = 128

// A batch that's waiting for a core to lay it out.
type Job { batch: Batch, waits: Packed, layout: Layout }
  claim @layout.has_room_for(@batch, @waits)

fn Job.lay_out(self) -> Rows { lay_out_jurors(@batch, @waits, @layout) }

// `filled` has the number of jurors in each week.
pub fn print(take roster: Roster, filled: [Int]) {
  proved require are_fills(roster.capacities, filled)
  proved require every week, count in filled { count == fill(roster.placements(), week) }

  claim before print_placed(jobs) {
    jobs.size == roster.batches.size and every number, job in jobs {
      identical(job.batch, roster.batches[number])
        and weeks_after(job.layout.week_count, job.batch.asked.numbers, job.waits.numbers)
          == roster.placements_in(number)
    }
  }

  claim before print_unplaced(batches) {
    any print_placed(_) returned rows { rows == batches }
  }

  claim before print_weeks(its_capacities, its_filled) {
    its_capacities == roster.capacities
      and every week, count in its_filled { count == fill(roster.placements(), week) }
  }

  claim before title(name, count, _) {
    if name == "Placed jurors" {
      count == roster.placements().count(placed => placed is not none)
    } else {
      name != "Unplaced jurors" or count == roster.placements().count(placed => placed is none)
    }
  }

  claim if succeeds {
    print_placed.calls.size == 1 and print_unplaced.calls.size == 1 and print_weeks.calls.size == 1
  }

  capacities = copy roster.capacities
  placed_count = filled.sum()
  unplaced_count = roster.size() - placed_count
  proof fills_add_up(roster.placements(), filled)
  proof count_same(
    roster.placements(),
    placed => placed is some(week) and week < filled.size,
    placed => placed is not none,
  )
  layout = Layout.of(roster, filled)

  placed_headings = "{"Asked".pad_start(layout.asked)}  {"Given".pad_start(layout.given)}  Juror"
  output.write(title("Placed jurors", placed_count, placed_headings))
  unplaced_rows = print_placed(make_jobs(roster, layout))

  unplaced_headings = "{"Asked".pad_start(layout.unplaced_asked)}  Juror"
  output.write("\n" + title("Unplaced jurors", unplaced_count, unplaced_headings))
  print_unplaced(unplaced_rows)

  print_weeks(capacities, filled)
}

fn make_jobs(take roster: Roster, layout: Layout) -> Deque<Job> {
  proved require layout.is_for(roster)

  claim result.size == roster.batches.size
  claim every number, job in result {
    identical(job.batch, roster.batches[number])
      and identical(job.waits, roster.waits[number])
      and job.layout == layout
  }

  var jobs = Deque<Job>()
  for number, (batch, waits) in take roster.into_batches() {
    invariant jobs.size == number

    jobs.push_back(Job { batch, waits, layout })
  }

  jobs
}

// Returns the unplaced jurors' rows, which come later. Each batch is freed once it's laid out,
// which makes room for them.
fn print_placed(take jobs: Deque<Job>) -> List<List<u8>> {
  // The prover can't follow the order of writes from several cores, so that's left to the tests.
  claim if succeeds {
    output.write.calls.size == jobs.size
      and every job in jobs { output.write(job.lay_out().placed) returned _ }
  }

  claim if succeeds {
    result.size == jobs.size
      and every number, job in jobs { result[number] == job.lay_out().unplaced }
  }

  // For a single batch, starting the other cores would take longer than the work.
  if jobs.size == 1 {
    rows = jobs[0].lay_out()
    output.write(rows.placed)
    return [rows.unplaced]
  }

  (all_unplaced, _) = cores.fold_stream(
    jobs,
    (edit left) => left.pop_front(),
    :in_order,
    List<List<u8>>(),
    (take job) => job.lay_out(),
    (edit unplaced, take rows) => {
      output.write(rows.placed)
      unplaced.push(take rows.unplaced)
    },
  )

  all_unplaced
}

fn print_unplaced(batches: [List<u8>]) {
  claim if succeeds { io.printed() == batches.flat_map(rows => rows) }

  for rows in batches { output.write(rows) }
}

fn title(name: Str, row_count: Int, headings: Str) -> Text {
  claim result.starts_with("{name}: {row_count}\n")

  if row_count == 0 { "{name}: 0\n" } else { "{name}: {row_count}\n{headings}\n" }
}
