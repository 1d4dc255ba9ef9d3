#!/bin/sh
# Runs the built program, $PROGRAM, on a busy court's year repeated 2,000 times: 104,000 weeks and
# 10 million requests. Every byte of the report is compared with what awk works out.
set -eu

LC_ALL=C awk 'BEGIN {
  srand(1); weeks = 104000; jurors = 10000000
  split("Müller, Ana|Diaz, José|Okafor, Cy|Nguyễn, Li|Kowalski, Christopher", names, "|")
  split("1 22 35", popular, " ")

  print "week,capacity" > "weeks.csv"
  for (w = 1; w <= weeks; w++) {
    spare[w] = capacity[w] = w % 13 ? 50 + int(rand() * 101) : 0
    print w "," capacity[w] > "weeks.csv"
    later[w] = w + 1
  }

  spare[weeks + 1] = 1
  print "juror,week" > "requests.csv"
  for (j = 0; j < jurors; j++) {
    asked = rand() < 0.4 ? int(rand() * 2000) * 52 + popular[1 + int(rand() * 3)] : 1 + int(rand() * weeks)
    cell = juror = 100000000 + j * 556230589 % 900000000
    if (rand() < 0.3) { juror = juror " " names[1 + int(rand() * 5)]; cell = "\"" juror "\"" }
    print cell "," asked > "requests.csv"

    # `later` leads from a full week to a later one, with only full weeks between them.
    for (given = asked; !spare[given]; given = later[given]) {}
    for (w = asked; w < given; w = following) { following = later[w]; later[w] = given }
    if (given > weeks) { unplaced++; printf "%6d  %s\n", asked, juror > "unplaced" }
    else { spare[given]--; printf "%6d  %6d  %s\n", asked, given, juror > "placed" }
  }

  printf "Placed jurors: %d\n Asked   Given  Juror\n", jurors - unplaced > "placed_title"
  printf "\nUnplaced jurors: %d\n Asked  Juror\n", unplaced > "unplaced_title"
  printf "\nWeeks: %d\n  Week  Capacity  Filled  Spare\n", weeks > "fills"
  for (w = 1; w <= weeks; w++) {
    printf "%6d  %8d  %6d  %5d\n", w, capacity[w], capacity[w] - spare[w], spare[w] > "fills"
  }
}'

"$PROGRAM" place weeks.csv requests.csv > report
cat placed_title placed unplaced_title unplaced fills | cmp - report

# The scan has to carry the seats that are left through the same 400 batches.
"$PROGRAM" place weeks.csv requests.csv --method scan | cmp - report
