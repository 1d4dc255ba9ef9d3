# Notes

## Open questions
- **Does "in order of request" mean the order in which the requests were made?** The program takes
  it so, and goes down the list as it's given. It doesn't sort by the week asked for.
- **May a juror ask twice?** The spec doesn't say. The program refuses such a list, since placing
  both requests would give one person two seats, and dropping either would be a guess.
- **Are two names that only look alike one juror?** The program takes them as two, and seats both.
  That's so of `Ana` with and without a no-break space or an invisible mark after it, of the two ways
  to encode `é`, and of `007` and `7`. The alternative is to refuse them as repeats, which would also
  refuse any two real jurors who differ only in that way.

## Rules that must always hold
1. No week receives more jurors than its capacity.
2. No juror is placed before the week they asked for.
3. Each juror goes to the earliest week, at or after their request, that had room when their turn
   came.
4. A juror is reported as unplaced only if there was no such week.
5. The fill that's reported for a week is the number of jurors who were placed in it.
6. The tree and the plain scan give the same placement for every input.
7. Each juror is listed once in the report, under their own name and beside their own weeks.

## Other rules
- A request for a week past the horizon is valid, and its juror is listed as unplaced.
- The first mistake in either file stops the run, with its line number, and nothing is placed. Text
  that isn't UTF-8 is such a mistake.
- A file that changes while it's read is read again, and is refused if it changes five times running.
- Columns may be in any order and their names in any case. Other columns, blank lines and spaces
  around a cell are ignored, inside its quotes or outside them. A line is blank if it has only
  spaces, or one empty cell. A row of commas isn't blank.
- Two jurors are the same only if their cells match exactly, apart from those spaces.
- A juror whose cell has only white space of any kind, or marks of text direction, is refused as blank.
- A control character in a juror's name is printed as U+FFFD, and a mark of text direction is left out.
- A bench calendar is closed every 13th week and has 10 to 30 seats in each other week. Its requests
  are spread evenly at random over its weeks.
- The bench takes lengths up to 1,000,000,000 weeks and loads up to 100,000%. Before it times
  anything, it refuses any that would need more than about nine tenths of the memory.
