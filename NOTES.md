# Notes

## Open questions
- Should a list that `update` printed be spared the rule on stray quotes? Adding `given` and
  `outcome` changes the header's number of cells, so a cell that passed can be refused next time.
  Under `juror,week,address`, that happens to `4 Elm St, Rear, Dover` with `Flat B, 14, Mill Ln` on a
  second line. Today it's refused, since the same text could come from stray quotes.

## Rules that must always hold
1. No week receives more jurors than its capacity.
2. No juror is placed before the week they asked for.
3. Each juror who takes a turn goes to the earliest week open to them: one at or after their request
   that had room when their turn came. In `place` everyone takes a turn. In `update` it's everyone
   without a standing booking, once all the standing bookings have their seats, and no week before
   `--from` is open. With `--hold K`, a week has room for a turn only while more than K of its seats
   are empty, so nobody is handed a held seat.
4. A juror is left without a week only if there was no such week.
5. The fill that's reported for a week is the number of jurors who were placed in it, with those
   whose bookings stand. Its capacity is the weeks file's, and an empty held seat is spare.
6. The tree and the plain scan give the same placement for every input.
7. Each juror is listed once in the report, under their own name and beside their own weeks.
8. A booking that stands is never changed. It stands if it's from the juror's `week` on and within
   the horizon, and the bookings that stand above it haven't filled that week. That goes by the
   week's whole capacity, whatever `--hold` is.
9. Updating the printed list, with the same weeks and `--from`, never moves or drops a juror who has
   a week. Unless `--hold` is smaller than it was, it gives nobody else a week either.
10. Each juror comes back once in the updated list, in order, with their own cells.

## Other rules
- A request for a week past the horizon is valid, and its juror is listed as unplaced.
- The first mistake in either file stops the run, with its line number, and nothing is placed. Text
  that isn't UTF-8 is such a mistake, and so is a booking before `--from` that doesn't fit.
- Of several mistakes in one row, stray quotes that join rows are reported first, then the wrong
  number of cells, a blank or repeated juror, a bad `week`, and last the booking.
- If a list has both a heading that's nearly `given` and `outcome` without `given`, it's the heading
  that's reported, and of several such headings, the first.
- In the rule on stray quotes, a number counts as a week if `week` would accept it. Doubled quotes
  inside the cell are still read as CSV, so `""` is an empty cell, and `a ""b""` isn't part of a row.
- A file that changes while it's read is read again, and is refused if it changes five times running.
- Columns may be in any order and their names in any case. Other columns, blank lines and spaces
  around a cell are ignored, inside its quotes or outside them. A line is blank if it has only
  spaces, or one empty cell. A row of commas isn't blank.
- Two jurors are the same only if their cells match exactly, apart from those spaces.
- A juror whose cell has only white space of any kind, or marks of text direction, is refused as blank.
- The spaces around a cell include tabs and line breaks, so the updated list leaves those out too.
- For the reminder about `--from`, any week under `given` is a booking, even one that doesn't stand.
- `--hold` goes up to 9,223,372,036,854,775,807, as a capacity does, so it can hold any week whole.
- In the report, a control character in a juror's name is printed as U+FFFD, and a mark of text
  direction is left out.
- A bench calendar is closed every 13th week and has 10 to 30 seats in each other week. Its requests
  are spread evenly at random over its weeks.
- The bench takes lengths up to 1,000,000,000 weeks and loads up to 100,000%. Before it times
  anything, it refuses any that would need more than about nine tenths of the memory.
