# Reviews

## 2027-01-07, at 6e993c1

**No bug found.** The built program was tried on:

- 8,000 small generated cases and 262 large ones (up to 120,000 jurors and 262,145 weeks), against a
  model written for this review. They covered `place`, `update`, `--report`, `--from`, `--hold`, both
  methods, a second update through a pipe, odd quoting and line endings, and the line of a mistake.
- 15,000 garbled files, on which `place` and `update --report` gave the same report or refusal, and
  every Unicode character in a name.
- Weeks, capacities, bookings and options at their limits, and empty files and calendars.
- A million rows that have cells of several lines, all ask for one week, are given twice or have a
  stray quote; 16,384 columns; and 20 MB names. With the tree, none took over 2 seconds.
- Links, pipes, a full disk, a list cut at every byte, and a list replaced or overwritten in use.
- The bench at its smallest length, its largest load and the edge of `STET_MEMORY`.

### For the owner to decide

Each of these is as documented, and exits with 0 and no warning. The worst comes first.

1. **A `given` heading that's slightly off loses every booking.** With one seat in each of three
   weeks, take the rows `Ana,1,3` and `Bo,1,1` under `juror,week,given`, with a no-break space after
   `given`. Ana is given week 1 and Bo week 2, both as `new`, in a second `given` column. Should a
   heading that only looks like `given` be refused?
2. **A list that's cut short can pass for a whole one.** Jurors after a cut at a row's end are gone,
   as if excused. If `given` is the last column, `Ana,1,12` cut to `Ana,1,1` comes back as `kept` in
   week 1, so nobody tells her. Should `update` warn when the last row has no line break?
3. **A list that's being overwritten can be read as part old and part new.** A write that's already
   under way doesn't change the file's times again, so it's missed. When a million rows were
   overwritten by one write as `update` started, 2 runs in 60 printed a mix, one with 375,860 old
   jurors and 624,140 new ones. A file replaced by renaming was always read whole. Is it enough to
   tell clerks not to save a list during a run?
4. **A juror can be dropped while held seats stay empty, and the next update hides it.** With
   capacities 0 and 3, `Ana,1,1` and `--hold 3`, Ana is `dropped`. Updating that list makes her
   `unplaced`, with no sign that she was ever told week 1. Should a lost booking stay marked?
5. **Names that look alike get a seat each,** as `Ana` does with and without a no-break space after
   it. The owner has already settled this one.
