# Deferred Week Placement Bench

`deferrals` places deferred jurors in future service weeks. In the order of their requests, each
goes to the earliest week with room, on or after the week they asked for. It has a plain version
that scans week by week, and a fast one that skips full weeks with a tree of 64-bit words.

    stet build -o tmp/deferrals

## Placing jurors

    tmp/deferrals place sample/weeks.csv sample/requests.csv

This prints the placed jurors, the unplaced ones and each week's fill, as in
[sample/report.txt](sample/report.txt). It uses the tree, unless you add `--method scan`.

- The first file has the columns `week` and `capacity`. Its weeks go 1, 2, 3 and so on, and the last
  is the planning horizon. Give a closed week a capacity of 0.
- The second has the columns `juror` and `week`, in the order that the requests were made. A juror
  is any name or number, and may appear only once.

Five million jurors over 200,000 weeks take about 3 seconds and 1.2 GB, nearly all of it for
reading and printing.

## Timing the two versions

    tmp/deferrals bench
    tmp/deferrals bench --weeks 520 --weeks 5200 --load 110 --seed 7

This makes up calendars of each length and load (jurors per 100 seats), checks that both versions
give the same placement, and times them. The tree's time includes building it. The default run
takes about 6 seconds, and these are some of its rows, with the time per juror:

     Weeks  Load   Jurors      Scan    Tree  The tree is
        52   50%      476    4.2 ns  5.2 ns  1.25x slower
    13,312   50%  122,466    5.2 ns  5.9 ns  1.14x slower
        52  100%      952    8.3 ns  4.4 ns  1.88x faster
    13,312  100%  244,931   16.0 ns  5.8 ns  2.76x faster
        52  120%    1,143   11.6 ns  4.8 ns  2.39x faster
    13,312  120%  293,918  536.0 ns  5.9 ns  76.36x faster

The scan wins when there are few full weeks to skip. Above 100% load its total time grows with the
square of the length, so 100,000 weeks at 120% take over a minute to bench. The bench needs about
500 bytes of memory for each week at 100% load.

## Exit codes

0 for success, even if some jurors are unplaced; 1 if the bench finds that the versions differ; 2
for a bad option or file; and 3 if the output couldn't be written.

## What's proved

For any list of capacities and any list of requests, with either version (src/schedule.stet):

- No week receives more jurors than its capacity, and its spare seats are just those not given out.
- No juror is placed before the week they asked for, or past the horizon.
- Each juror goes to the earliest week, at or after their request, that had room when their turn
  came, and is unplaced only if there was none.
- Nobody waits or is turned away while a seat that they could have had stays empty.
- Both versions give the same placement, and always finish without a crash, given enough memory.

Once the calendar, the tree and the list for the answers are built, placing jurors neither allocates
nor frees memory (src/scan.stet and src/skip.stet).

## What's only tested

Reading the files, numbering the weeks from 1, matching placements to names in the report, the
bench and the speed. The whole report is compared with a simple model's on generated files, and
with a known answer for 500,000 jurors.
