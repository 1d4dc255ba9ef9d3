# Notes

## Open questions
- **Does "in order of request" mean the order in which the requests were made?** The program takes
  it so, and goes down the list as it's given. It doesn't sort by the week asked for.
- **May a juror ask twice?** The spec doesn't say. The program refuses such a list, since placing
  both requests would give one person two seats, and dropping either would be a guess.

## Rules that must always hold
1. No week receives more jurors than its capacity.
2. No juror is placed before the week they asked for.
3. Each juror goes to the earliest week, at or after their request, that had room when their turn
   came.
4. A juror is reported as unplaced only if there was no such week.
5. The fill that's reported for a week is the number of jurors who were placed in it.
6. The tree and the plain scan give the same placement for every input.
