#!/bin/sh
# Places half a million jurors with the built program, $PROGRAM, in a calendar that's long enough to
# give the tree four levels. Everyone asks for week 1, which would take the plain scan minutes.
set -eu
. "$(dirname "$0")/helpers.sh"

awk 'BEGIN { print "week,capacity"; for (w = 1; w <= 400000; w++) print w "," (w % 2 ? 0 : 2) }' > weeks.csv
awk 'BEGIN { print "juror,week"; for (j = 1; j <= 500000; j++) print "J" j ",1" }' > requests.csv
"$PROGRAM" place weeks.csv requests.csv > report

# The even weeks take two jurors each, in order, and the last 100,000 jurors are left over.
awk 'BEGIN {
  print "Placed jurors: 400000\nAsked Given Juror"
  for (j = 1; j <= 400000; j++) print 1, j + j % 2, "J" j
  print "\nUnplaced jurors: 100000\nAsked Juror"
  for (j = 400001; j <= 500000; j++) print 1, "J" j
  print "\nWeeks: 400000\nWeek Capacity Filled Spare"
  for (w = 1; w <= 400000; w++) print w, (w % 2 ? "0 0 0" : "2 2 0")
}' > expected
awk '{ $1 = $1; print }' report | cmp - expected

# A report that can't be written is an error, whichever core was writing it.
expect_full_disk "$PROGRAM" place weeks.csv requests.csv

# A pipe can't be read in pieces at once, and has to give the same report.
cat requests.csv | "$PROGRAM" place weeks.csv /dev/stdin | cmp - report

# Adds rows to the requests, and expects them to be refused with this message.
refuses() {
  cat requests.csv - > longer.csv
  expect_refusal "longer.csv: $1" "$PROGRAM" place weeks.csv longer.csv
}

# A repeat is found across pieces, and its lines count a cell that runs over many of them. One of the
# cell's lines isn't a row, or the cell would be the mistake.
awk 'BEGIN { printf "\""; for (n = 1; n < 300000; n++) print "J7,1"; print "J7\n\",1\nJ7,2" }' |
  refuses 'line 800003: this juror already has a request, on line 8'

# Stray quotes are found however many pieces apart they are.
awk 'BEGIN { printf "\""; for (n = 0; n < 300000; n++) print "J7,1"; print "\",1\nJ7,2" }' |
  refuses 'line 500002: a stray quote may have joined rows, starting with this one'
