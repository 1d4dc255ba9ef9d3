# Notes

## Rules that must always hold
1. No week receives more jurors than its capacity.
2. No juror is placed before the week they asked for.
3. Each juror who takes a turn goes to the earliest week that's open to them and has room when their
   turn comes, and is left without a week only if there's none. In `place` everyone takes a turn. In
   `update` it's everyone without a standing booking, once all the standing bookings have their
   seats. There no week before `--from` is open, and with `--hold K` a week has room only while more
   than K of its seats are empty, so nobody is handed a held seat.
4. A booking that stands is never changed. It stands if it's from the juror's `week` on and within
   the horizon, and the bookings that stand above it haven't filled that week's whole capacity.
5. Updating the printed list, with the same weeks and `--from`, never moves or drops a juror who has
   a week. Unless `--hold` is smaller than it was, it gives nobody else a week either.
6. The tree and the plain scan give the same placement for every input.
7. Each juror is printed once, beside their own weeks. The report has their own name, and the
   updated list has their own cells, in the order that the rows were read.
8. The fill that's reported for a week is the number of jurors who have that week, and the rest of
   its capacity is reported as spare.

## Other rules
- Text that isn't UTF-8 is a mistake on its own line, and so is a booking before `--from` that
  doesn't fit. Either is reported only if no earlier line has a mistake.
- Of several mistakes in one row, stray quotes that join rows are reported first, then the wrong
  number of cells, a blank or repeated juror, a bad `week`, and last the booking. In a header, the
  first heading that's nearly `given` is reported ahead of `outcome` without `given`.
- In the rule on stray quotes, a number counts as a week if `week` would accept it, and `""` counts
  as an empty cell.
- A file that changes while it's read is read again, and is refused if it changes five times running.
- Spaces, tabs and line breaks around a cell are no part of it, inside its quotes or outside them.
  Two jurors are the same only if what's left matches exactly.
- A line is skipped as blank if it has only spaces, or one empty cell. A row of commas isn't blank.
- A juror whose cell has only white space of any kind, or marks of text direction, is refused as blank.
- `--hold` goes up to 9,223,372,036,854,775,807, as a capacity does, so it can hold any week whole.
- In the report, a control character in a juror's name is printed as U+FFFD, and a mark of text
  direction is left out.
- A bench calendar is closed every 13th week and has 10 to 30 seats in each other week. Its requests
  are spread evenly at random over its weeks.
- The bench takes lengths up to 1,000,000,000 weeks and loads up to 100,000%. Before it times
  anything, it refuses any that would need more than about nine tenths of the memory.
