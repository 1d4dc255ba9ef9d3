# Deferred Week Placement Bench

`deferrals` is a command for jury administrators. Each juror who has been granted a deferral asks to
serve no earlier than some week, and each week has only so many seats. In the order of their
requests, the program gives each juror the earliest week with room, on or after the week they asked
for. It has three commands:

- `place` prints a schedule for a list of requests.
- `update` keeps a running list up to date, without moving jurors who've been told their weeks.
- `bench` times the program's two versions of the search for a week. The plain one scans week by
  week, and the fast one uses a tree to skip full weeks.

## Placing jurors

You need two CSV files. [sample/weeks.csv](sample/weeks.csv) has the number of seats in each week:

    week,capacity
    1,2
    2,0
    3,1
    4,3
    5,1

[sample/requests.csv](sample/requests.csv) has the week that each juror asked for, in the order that
they asked:

    juror,week
    Ana Diaz,1
    Bo Chen,2
    Cy Okafor,1
    Dee Novak,1
    Eli Stone,5
    Fay Moss,5
    Gus Hale,9

From the top of the project, build the program and run it on those files:

    stet build -o tmp/deferrals
    tmp/deferrals place sample/weeks.csv sample/requests.csv

It prints this report:

    Placed jurors: 5
    Asked  Given  Juror
        1      1  Ana Diaz
        2      3  Bo Chen
        1      1  Cy Okafor
        1      4  Dee Novak
        5      5  Eli Stone

    Unplaced jurors: 2
    Asked  Juror
        5  Fay Moss
        9  Gus Hale

    Weeks: 5
    Week  Capacity  Filled  Spare
       1         2       2      0
       2         0       0      0
       3         1       1      0
       4         3       1      2
       5         1       1      0

Bo Chen waits for week 3, because week 2 is closed. Dee Novak's turn comes after weeks 1 and 3 have
filled, so she gets week 4. Fay Moss finds the last week full, and Gus Hale asked for a week past
the horizon, which is the end of the calendar, so neither is placed.

`place` and `update` use the tree, unless you add `--method scan`. The answer is the same either
way.

## Updating a running list

Once jurors have been told their weeks, use `update`. It prints the list as CSV with each juror's
week, ready for a mailing and to be next time's list.

    tmp/deferrals update sample/weeks.csv sample/requests.csv > tmp/list.csv

tmp/list.csv now has:

    juror,week,given,outcome
    Ana Diaz,1,1,new
    Bo Chen,2,3,new
    Cy Okafor,1,1,new
    Dee Novak,1,4,new
    Eli Stone,5,5,new
    Fay Moss,5,,unplaced
    Gus Hale,9,,unplaced

`given` is the juror's booking, which is the week that they've been told. Add a row for a new
request, delete one to excuse a juror, and raise `week` to defer someone again. Say that two weeks
have passed, Eli Stone is excused, and Hal Reed asks for week 1. `--from 3` says that week 3 is the
first that isn't over.

    grep -v 'Eli Stone' tmp/list.csv > tmp/edited.csv
    echo 'Hal Reed,1,,' >> tmp/edited.csv
    tmp/deferrals update sample/weeks.csv tmp/edited.csv --from 3

Fay Moss gets the seat that came free, and everyone who had a week keeps it:

    juror,week,given,outcome
    Ana Diaz,1,1,kept
    Bo Chen,2,3,kept
    Cy Okafor,1,1,kept
    Dee Novak,1,4,kept
    Fay Moss,5,5,new
    Gus Hale,9,,unplaced
    Hal Reed,1,4,new

`update` never writes a file. Don't redirect it to the list that it reads, which the shell would
empty. With `--report` it prints the schedule in the form of `place`'s report instead, with the
standing bookings counted in each week's fill.

`outcome` is never read, and tells only of this run, so write to the jurors whose weeks changed
before you update the list again.

| `outcome` | Had a booking | Has now |
|-|-|-|
| `kept` | Yes | The same week |
| `moved` | Yes | Another week |
| `dropped` | Yes | No week |
| `new` | No | A week |
| `unplaced` | No | No week |

### How the weeks are decided

1. Bookings come first, down the whole list. One that's before the juror's `week` lapses. Any other
   stands if it's within the horizon, and the bookings that stand above it haven't filled that week.
   It stands even if an earlier week has room.
2. A booking that doesn't fit is lost. But if it's before the `--from` week, that juror has already
   served, so the list is refused with that line's number.
3. Everyone without a standing booking then takes a turn, in the list's order. Each gets the
   earliest week with room that's at or after both their `week` and `--from`, or is left without
   one.

`--from` is 1 by default. If you leave it out and any row has a week under `given`, a run that
succeeds writes one line to standard error, to say that no week was taken to be over. Its output and
exit code are the same as with `--from 1`, which brings no such line. The program doesn't know the
date, so it can't catch a `--from` that's too low, or a missing one when the list has no bookings
yet.

### Holding seats for late requests

`--hold K` holds back K of each week's seats from the jurors who take turns, and is 0 by default. A
week of 20 with `--hold 3` has 17 on offer, less those already taken, and a week of K seats or fewer
offers none. A juror who finds no seat on offer goes on to the next week, or is left without one.

    tmp/deferrals update sample/weeks.csv sample/requests.csv --hold 1 > tmp/list.csv
    echo 'Hal Reed,1,,' >> tmp/list.csv
    tmp/deferrals update sample/weeks.csv tmp/list.csv --from 1 > tmp/next.csv

- The hold isn't remembered. To seat late requests, add their rows and update with a smaller K, or
  without the option.
- Anyone else who's waiting may get those seats too, in the list's order. Above, Dee Novak had no
  week, so she gets the seat that was held in week 1, and Hal Reed gets the one in week 3. To give a
  late request the first pick, put its row at the top.
- A hold never takes a booking away. Bookings stand up to the week's whole capacity, so a late
  request keeps its seat when you go back to the usual K.
- In the report, Capacity is the number in the weeks file, and an empty held seat counts as Spare.

## Timing the two versions

    tmp/deferrals bench
    tmp/deferrals bench --weeks 520 --weeks 5200 --load 110 --seed 7

This makes up calendars of each length and load (jurors per 100 seats), checks that both versions
give the same placement, and times them. The tree's time includes building it. The default run takes
about 5 seconds, and these are some of its rows, with the time per juror:

     Weeks  Load   Jurors      Scan    Tree  The tree is
        52   50%      476    1.0 ns  2.8 ns  2.80x slower
    13,312   50%  122,466    1.6 ns  2.3 ns  1.44x slower
        52  100%      952    5.6 ns  3.5 ns  1.60x faster
    13,312  100%  244,931    9.9 ns  3.3 ns  3.00x faster
        52  120%    1,143    7.3 ns  3.7 ns  1.97x faster
    13,312  120%  293,918  319.9 ns  3.4 ns  94.09x faster

Each time is the median of 20 rounds, and the ratio is the row's larger time over its smaller, as
they're printed. A row says `not clear` if its times are the same or the rounds don't bear the
difference out, and `too short to tell` if a time is too small to measure.

The scan wins when there are few full weeks to skip. Above 100% load its total time grows with the
square of the length, so 100,000 weeks at 120% take about 45 seconds to bench. The bench needs about
500 bytes of memory for each week at 100% load, and refuses a calendar that wouldn't fit in the
machine's memory, or in `STET_MEMORY` if that's set. It doesn't allow for what other programs use.

## What's proved

The compiler proves the following for every input, starting from the options, rows and numbers as
the program read them. Reading those correctly is only tested, and so is that a good file gets as
far as being printed. Every proof assumes that memory doesn't run out.

### The court's rules, in `place` and `bench`

These hold with either version, any capacities and any requests:

- No week receives more jurors than its capacity.
- No juror is placed before the week they asked for, or past the horizon.
- Each juror goes to the earliest week, at or after their request, that had room when their turn
  came, and is unplaced only if there was none.
- Nobody waits or is turned away while a seat that they could have had stays empty.
- A week's fill is the number of jurors who were placed in it.
- Both versions give the same placement, and placing always finishes without a crash.
- `place` asks for the version that `--method` names.

### The report

These hold in any run of `place` that doesn't crash:

- A report is printed only if no juror is listed twice. A juror is refused as a repeat only if they
  are one, and it's the first repeat that's reported.
- Each juror gets one row, in the placed table if they were placed and in the unplaced one if not.
  It has the week they asked for, any week they were given, and their own name, either exactly or
  cleaned for display.
- All those rows are printed, and the unplaced jurors come out in the list's order. That the placed
  ones do is only tested.
- The counts for those two tables' titles are the numbers of placed and unplaced jurors.
- The table of weeks has each week's number, capacity, fill and spare seats, once and in order.

### `update`

These hold with either version, any capacities, any requests and bookings, and any `--from` and
`--hold`:

- A juror keeps the week that they've been told if their booking stands, and only then. Whether it
  stands doesn't depend on the hold.
- Everyone else gets the earliest week open to them with a seat on offer, after all the standing
  bookings and the turns above them, and is left without one only if there was none. With a hold of
  0, every empty seat is on offer.
- Nobody is handed a held seat: a week that gains a juror ends with at least K seats empty.
- No week is over capacity, nobody is before their `week` or past the horizon, and nobody is sent to
  a week that's over. A week's fill is the number of jurors who have it.
- Placing fails if a juror has already served in a week that has no seat for them. Otherwise it
  always finishes without a crash.
- Both versions give the same weeks, and it asks for the one that `--method` names.
- Placing the result again, unedited and with the same capacities and `--from`, never fails, and
  never moves or drops a juror who has a week. Unless the hold is smaller, it gives nobody else a
  week either. That the printed list is read back correctly is only tested, and in rare cases the
  rule on [stray quotes](#stray-quotes) refuses it.

These hold in any run that doesn't crash:

- No list is printed if a juror is listed twice.
- The list is printed with its headings, and then each row once and in order, with its own cells. If
  no `given` column was found, no cell at all is overwritten. That rests on a check, made in every
  run, that such a list has no `outcome`.
- A row's `given` and `outcome` come from that juror's own booking and week. That `given` shows the
  right number, and that `outcome` is the right one of the five, is only tested.
- A cell is quoted if it has a comma, a quote or a line break, or is a first heading that starts
  with U+FEFF, and not otherwise.
- `--report` gets these same weeks, and what's proved above of `place`'s tables holds for it too.

### Memory

In both versions, the loop that gives the jurors their turns neither allocates nor frees memory,
once the calendar, the tree and the list for the answers are built. The code around that loop does
allocate, so no command as a whole is free of allocation.

## What's only tested

- **The options.** Tests cover reading them, such as the numbers after `--from` and `--hold`, and
  the reminder when `--from` is left out.
- **Reading the files.** Tests cover finding each row's cells and line number, turning them into
  weeks and capacities, refusing stray quotes and other mistakes, and passing each row on once and
  in order. In `update` they also cover finding the two extra columns, refusing a heading that's
  nearly `given`, reading the bookings, and which mistake is reported first.
- **Printing the jurors.** Tests cover the order of the placed jurors, the titles and headings (with
  those that `update` adds), that a column is no wider than it needs to be, and which names are
  cleaned, and how. In `update` they also cover the number in `given` and the choice of `outcome`.
- **Crashes outside placing.** Reading, the search for repeats and printing aren't proved never to
  crash. Their indexes and sums are checked as they run, so a slip there stops the program.
- **The rest.** Tests cover noticing a file that changes while it's read, the exit codes, the speed,
  and the bench's calendars, times and ratios. The bench's check is tested with a faulty tree.

The whole report, or the refusal, is compared with that of a plain version of the program on
generated files. It's also compared with a simple model's, and with known answers for 500,000
jurors, and for 10 million by each method. The updated list and its report are compared with a plain
version's too, and with known answers for a million jurors, with and without a hold.

## The fine print

### The files

- The weeks file has the columns `week` and `capacity`. Its weeks go 1, 2, 3 and so on, and the last
  is the planning horizon. Give a closed week a capacity of 0.
- The requests have the columns `juror` and `week`. A juror is any name or number, and may appear
  only once.
- A running list may also have the columns `given` and `outcome`, which `place` ignores. `update`
  adds them at the end if both are missing, and adds `outcome` if it alone is. Every other cell
  comes back as it was read, less the spaces around it.
- Columns may be in any order and their names in any case. Other columns have no effect on the
  weeks.
- The first mistake in either file stops the run, with its line number, and nothing is placed.

### What the program can't catch

- **Names that only look alike are two jurors,** and both get seats. That's so of `Ana` with and
  without a no-break space after it, of the two ways to encode `é`, and of `007` and `7`.
- **A list or a weeks file that's cut short can pass for a whole one.** The jurors after the cut are
  gone, as if they were excused, and a last row that's cut from `Ana,1,12` to `Ana,1,1` reads as a
  booking in week 1. If weeks are missing, the jurors who were booked in them are moved or dropped,
  and a later update with the whole file doesn't undo a move.
- **The updated list's cells aren't cleaned, as the report's names are.** An escape code in a name
  reaches the terminal, and a cell such as `=1+1` comes back as it is, for a spreadsheet to run.
- **A file that changes while it's read can be missed.** The change is seen by the file's size and
  times, including the one that `cp -p` can't put back. It's missed if it leaves them all as they
  were, as a write that's already under way can, or one within the same tick of the disk's clock.
  The answer may then mix old rows with new ones, so don't save a file during a run.

### Lists that `update` refuses

A list with no `given` column has no bookings, so `update` refuses one that seems to have had some,
or that would lose a column.

- **A heading that's nearly `given`.** With no `given` column, a heading is refused if it spells
  `given`, in any case, once all but the letters A to Z are left out. `Given:` does, and so does
  `given` with a no-break space. The message has the header's line and the column's number, from 1.
  This can't catch a heading with other letters, such as `Given week` or `givn`, or with a letter
  from another alphabet in place of one of its own. Those are ordinary columns, as `Given name` is.
- **`outcome` without `given`.** Either `given` was renamed or removed, so restore it, or `outcome`
  is the court's own column, so rename that. This can't catch a list that has lost both columns,
  whose jurors are all placed afresh. Nor can it catch a court's own `outcome` in a list that has
  `given`, where it's overwritten.

### Stray quotes

Two stray quotes, such as ditto marks, make one cell of all that's between them, which would hide
jurors or weeks. So `place` and `update` refuse a row in either file if it has a quoted cell with a
line break, and with that cell's two outer quotes read as plain text, it would be two or more rows,
each with the header's number of cells and a whole number from 1 under `week`. Blank lines are
skipped. The message gives the row's first line. Other cells may still have several lines.

- It can't catch a pair of quotes if one of the rows that they join has a mistake of its own: too
  few cells or too many, a bad `week`, or `""` or a lone CR in a cell's text. Nor can it catch a
  pair that starts in the header.
- It can't tell stray quotes from a real cell whose lines happen to look like rows. Put such a cell
  on one line. Rarely, a cell only looks like that once `update` has added its two columns.

### Exit codes

| Code | Meaning |
|-|-|
| 0 | The run succeeded, even if some jurors are unplaced. |
| 1 | The bench found that the two versions differ. |
| 2 | An option or a file is bad, or the bench is too large. |
| 3 | The output couldn't be written. |
| 141 | The reader of a pipe went away, as `head` does. There's no message. |

### Time and memory

`place` takes about 0.12 seconds and 145 MB for ten million jurors over 104,000 weeks (a 200 MB
file) on four cores, with the 300 MB report going to a file. On one core it takes 0.35 seconds. Set
`STET_CORES` to use fewer. Three things cost more:

- Requests that come through a pipe are held in memory whole.
- A part of the file with blank lines, mixed line endings, spaces outside a cell's quotes, or a
  quote or a line break inside a cell is read by a slower parser. A file that's like that throughout
  takes about eight times as long.
- Jurors who start with the same number and a space, as `2027 1` and `2027 2` do, are checked for
  repeats by their whole names. Ten million of them take about nine times as long, and 870 MB.

`update` holds the whole list in memory. A million rows with names and addresses (a 50 MB file) take
about 0.6 seconds and 400 MB. With 22 columns (160 MB) they take 2 seconds and 1.9 GB.

## Finding your way in the code

`stet prove` checks the proofs, and `stet test --scripts` runs the tests. [NOTES.md](NOTES.md) has
the rules that must always hold. The commands start in src/main.stet, and go through these modules
of src/:

| Command | Reads with | Places with | Prints with |
|-|-|-|-|
| `place` | weeks_reader, requests | roster_builder | report |
| `update` | weeks_reader, running_list | bookings, then schedule | updated_list, report |
| `bench` | Nothing | schedule | bench |

The court's rules are `keeps_the_rules` in calendar.stet, and the claims in bookings.stet add those
of `update`. The two versions are scan.stet and skip.stet, whose loops have the claims about memory.
Each module's tests are beside it, src/commands/ tests whole commands, src/plain.tests has the plain
version that they're compared with, and the scripts in test/ run the built program on large files.
