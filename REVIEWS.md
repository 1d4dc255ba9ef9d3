# Reviews

## 2027-01-07, at 6e993c1

**No bug found.** The built program was tried on:

- 8,000 small generated cases and 262 large ones (up to 120,000 jurors and 262,145 weeks), against a
  model written for this review. They covered `place`, `update`, `--report`, `--from`, `--hold`, both
  methods, a second update through a pipe, odd quoting and line endings, and the line of a mistake.
- 15,000 garbled files, on which `place` and `update --report` gave the same report or refusal, and
  every Unicode character in a name.
- Weeks, capacities, bookings and options at their limits, and empty files and calendars.
- A million rows that have cells of several lines, all ask for one week, are given twice or have a
  stray quote; 16,384 columns; and 20 MB names. With the tree, none took over 2 seconds.
- Links, pipes, a full disk, a list cut at every byte, and a list replaced or overwritten in use.
- The bench at its smallest length, its largest load and the edge of `STET_MEMORY`.

### For the owner to decide

Each of these is as documented, and exits with 0 and no warning. The worst comes first.

1. **A `given` heading that's slightly off loses every booking.** With one seat in each of three
   weeks, take the rows `Ana,1,3` and `Bo,1,1` under `juror,week,given`, with a no-break space after
   `given`. Ana is given week 1 and Bo week 2, both as `new`, in a second `given` column. Should a
   heading that only looks like `given` be refused?
2. **A list that's cut short can pass for a whole one.** Jurors after a cut at a row's end are gone,
   as if excused. If `given` is the last column, `Ana,1,12` cut to `Ana,1,1` comes back as `kept` in
   week 1, so nobody tells her. Should `update` warn when the last row has no line break?
3. **A list that's being overwritten can be read as part old and part new.** A write that's already
   under way doesn't change the file's times again, so it's missed. When a million rows were
   overwritten by one write as `update` started, 2 runs in 60 printed a mix, one with 375,860 old
   jurors and 624,140 new ones. A file replaced by renaming was always read whole. Is it enough to
   tell clerks not to save a list during a run?
4. **A juror can be dropped while held seats stay empty, and the next update hides it.** With
   capacities 0 and 3, `Ana,1,1` and `--hold 3`, Ana is `dropped`. Updating that list makes her
   `unplaced`, with no sign that she was ever told week 1. Should a lost booking stay marked?
5. **Names that look alike get a seat each,** as `Ana` does with and without a no-break space after
   it. The owner has already settled this one.

## 2027-01-07, a second review, at 2ee4cd9

**No bug found.** The code is the same as above, so this looked elsewhere. It was tried on:

- 100 years of weekly updates, each output read back as the next list, against a model. Between
  updates, rows were added, excused, deferred, rebooked and sorted, and capacities and holds changed.
- 30,000 small files and 6,000 large ones, about a third of them broken, against a CSV parser written
  for this review. The large ones had odd rows and mistakes right where `place` cuts a file in pieces.
- 29 kinds of awkward file, such as UTF-16, CR endings, two lists joined, 30 million blank lines and
  a million columns. None took over 2 seconds. A 4.5 GB `place` and a 2.3 GB `update` were right too.
- Pipes that stall for over five minutes at either end, named pipes, a terminal, a non-blocking or
  closed output, signals, a deleted file, limits on files, and other values of `STET_CORES`.
- Misspelled and repeated options, swapped files, the README's examples of `place` and `--hold`, and
  the bench's extreme seeds and peak memory.

### For the owner to decide

These are new. Each follows the documented rules, and exits with 0 and no warning. The worst comes
first. The examples have one seat in each of three weeks.

1. **Two ditto marks swallow a juror.** Under `juror,week,given,address`, type the rows `Bo,1,2,"`,
   `Cy,1,1,"` and `Dee,1,,7 Mill Ln`. That's valid CSV, in which Cy's row is part of Bo's address.
   So Cy is gone from the list, and Dee is given Cy's seat in week 1. `place` loses a juror in the
   same way. One stray quote is refused, but such a pair isn't. Should a cell of several lines draw
   a warning if one of them looks like a row?
2. **Forgetting `--from` books jurors into weeks that are over, for good.** Update `Ana,1` with
   `--from 3`, add `Bo,1,,` and update without the option. Bo is `new` in week 1. Running that list
   with `--from 3` calls him `kept`, as if he'd served. Should `--from` be required once a list has
   bookings?
3. **A weeks file that's cut short, or an old one, takes bookings away.** With week 3's row missing,
   `Ana,1,3` is `moved` to week 1, and updating that list with the whole file keeps her there. Should
   `update` say on standard error how many jurors it moved or dropped?
4. **A court's own `outcome` column is overwritten.** Under `juror,week,Outcome`, `Ana,1,denied`
   comes back as `Ana,1,new,1`. Should a cell there be refused unless it's empty or one of the five?
5. **`place` ignores a running list's bookings.** Given `Ana,1,3` under `juror,week,given`, its report
   shows her in week 1, in just the form of `update --report`. Should it refuse a `given` column?
6. **The updated list isn't cleaned, as the report is.** An escape code in a name reaches the
   terminal, and a cell such as `=1+1` comes back as it is, for a spreadsheet to run. Can any of a
   list's text come from the jurors themselves?
