// How `place` places jurors. It takes them a batch at a time as the file is read, and carries the
// seats that are left from one batch to the next. `bench` and `update` use schedule.stet instead.
import ./batch { Batch }
import ./calendar { Seats, Week, fill, is_schedule, weeks_after }
import ./packed { Packed }
import ./roster { Roster }
import ./scan
import ./schedule { Method }
import ./skip { Seating }

type Placer = tree(Seating) | scan(spare: List<Seats>)

// A roster of the jurors so far, with the seats that are left for those to come.
pub type RosterBuilder { pub readonly roster: Roster, placer: Placer }
  claim is_schedule(
    @roster.capacities,
    @roster.requests(),
    @roster.placements(),
    @placer.all_spare(),
  )

spec fn Placer.all_spare(self) -> [Seats] {
  match self {
    :tree(seating) => seating.all_spare()
    :scan(spare) => spare
  }
}

pub proof fn keeps_the_rules(builder: RosterBuilder) {
  claim calendar.keeps_the_rules(
    builder.roster.capacities,
    builder.roster.requests(),
    builder.roster.placements(),
  )
}

// Neither the method nor the way that the requests are cut into batches makes a difference.
pub proof fn methods_agree(builder: RosterBuilder, other: RosterBuilder) {
  require builder.roster.capacities == other.roster.capacities,
    builder.roster.requests() == other.roster.requests()

  claim builder.roster.placements() == other.roster.placements()

  calendar.one_schedule(
    builder.roster.capacities,
    builder.roster.requests(),
    builder.roster.placements(),
    builder.placer.all_spare(),
    other.roster.placements(),
    other.placer.all_spare(),
  )
}

pub fn RosterBuilder.new(method: Method, capacities: [Seats]) -> RosterBuilder {
  claim result.roster.capacities == capacities and result.roster.batches.is_empty()
  claim (result.placer is :tree(_)) == (method is :tree)
  claim never panics
  claim terminates

  placer = match method {
    :tree => Placer.tree(Seating.new(capacities))
    :scan => Placer.scan(copy capacities)
  }

  RosterBuilder { roster: Roster.new(capacities), placer }
}

// Places the batch's jurors, after those of the batches before it.
pub fn RosterBuilder.add(edit self, take batch: Batch) {
  claim @roster.capacities == old @roster.capacities
  claim identical(@roster.batches, old @roster.batches + [batch])
  claim (old @roster).placements().is_prefix_of(@roster.placements())
  claim never panics
  claim terminates

  spec before = @roster
  spec (requests, left) = (@roster.requests(), @placer.all_spare())
  waits = @placer.place(batch.asked)
  proof calendar.schedules_join(
    @roster.capacities,
    requests,
    before.placements(),
    left,
    batch.asked.numbers,
    weeks_after(@roster.capacities.size, batch.asked.numbers, waits.numbers),
    @placer.all_spare(),
  )
  @roster.add(batch, waits)
}

// Returns how long each juror waits.
fn Placer.place(edit self, asked: Packed) -> Packed {
  claim result.size == asked.size
  claim is_schedule(
    (old self).all_spare(),
    asked.numbers,
    weeks_after((old self).all_spare().size, asked.numbers, result.numbers),
    @all_spare(),
  )
  claim never panics
  claim terminates

  var waits = List.filled(asked.size, 0)
  match edit self {
    :tree(seating) => skip.place_packed(edit seating, asked, edit waits)
    :scan(spare) => place_by_scan(edit spare, asked, edit waits)
  }

  Packed.of(waits)
}

fn place_by_scan(edit spare: [Seats], asked: Packed, edit waits: [Int]) {
  require waits.size == asked.size

  claim every wait in waits { wait >= 0 }
  claim is_schedule(old spare, asked.numbers, weeks_after(spare.size, asked.numbers, waits), spare)
  claim never panics
  claim terminates

  weeks = List.filled_by(asked.size, row => Week(asked.at(row)))
  var placements = List<Week?>.filled(weeks.size, none)
  scan.place_all(edit spare, weeks, edit placements)
  for row, edit wait in waits {
    wait = calendar.wait_for(spare.size, weeks[row], placements[row])
  }

  prove placements == weeks_after(spare.size, asked.numbers, waits)
}

// Returns the number of jurors who are placed in each week.
pub fn RosterBuilder.filled(self) -> List<Int> {
  claim result.size == @roster.capacities.size
  claim every week, count in result { count == fill(@roster.placements(), week) }
  claim never panics
  claim terminates

  List.filled_by(
    @roster.capacities.size,
    week => @roster.capacities[week] - match @placer {
      :tree(seating) => seating.spare(week)
      :scan(spare) => spare[week]
    },
  )
}

pub fn RosterBuilder.into_roster(take self) -> Roster {
  claim identical(result, @roster)

  take @roster
}
