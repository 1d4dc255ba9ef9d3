#!/bin/sh
# Updates a list of a million jurors with the built program, $PROGRAM, in which some bookings stand,
# some lapse and some are lost. Every byte of the list is compared with what awk works out, both
# with no seats held back and with some.
set -eu
. "$(dirname "$0")/helpers.sh"

for hold in 0 6; do
  options="--from 100 --hold $hold"
  LC_ALL=C awk -v hold="$hold" 'BEGIN {
    srand(1); weeks = 10400; jurors = 1000000; from = 100

    print "week,capacity" > "weeks.csv"
    for (w = 1; w <= weeks; w++) {
      spare[w] = w % 13 ? 50 + int(rand() * 101) : 0
      print w "," spare[w] > "weeks.csv"
      later[w] = w + 1
    }

    print "juror,week,address,given" > "list.csv"
    for (j = 1; j <= jurors; j++) {
      asked[j] = 1 + int(rand() * weeks)
      told = asked[j] - 1 + int(rand() * 10)
      if (rand() < 0.3 || told < 1 || (told < from && !spare[told])) told = ""
      printf "J%d,%d,\"%d Oak Rd, Apt 2\",%s\n", j, asked[j], j, told > "list.csv"
      had[j] = told != ""
      if (had[j] && told >= asked[j] && spare[told]) { spare[told]--; kept[j] = told }
    }

    print "juror,week,address,given,outcome" > "expected"
    spare[weeks + 1] = hold + 1
    for (j = 1; j <= jurors; j++) {
      if (j in kept) { given = kept[j]; outcome = "kept" } else {
        # `later` leads from a week to a later one, and no week between them has a seat on offer.
        first = asked[j] < from ? from : asked[j]
        for (given = first; spare[given] <= hold; given = later[given]) {}
        for (w = first; w < given; w = following) { following = later[w]; later[w] = given }
        if (given > weeks) { given = ""; outcome = had[j] ? "dropped" : "unplaced" }
        else { spare[given]--; outcome = had[j] ? "moved" : "new" }
      }

      printf "J%d,%d,\"%d Oak Rd, Apt 2\",%s,%s\n", j, asked[j], j, given, outcome > "expected"
    }
  }'

  # It takes under a second, so this allows for a slow, busy machine.
  timeout 20 "$PROGRAM" update weeks.csv list.csv $options > updated.csv
  cmp expected updated.csv
  "$PROGRAM" update weeks.csv list.csv $options --method scan | cmp expected -

  # A second update, through a pipe, changes only the outcomes.
  awk -F, -v OFS=, 'NR > 1 { $NF = $(NF - 1) == "" ? "unplaced" : "kept" } { print }' \
    expected > settled
  cat updated.csv | "$PROGRAM" update weeks.csv /dev/stdin $options | cmp settled -

  # The report has the same weeks, and each week's fill counts them.
  "$PROGRAM" update weeks.csv list.csv $options --report > report
  awk -F, 'FNR == 1 { next }
    NR == FNR { capacity[++weeks] = $2; next }
    $5 == "" { unplaced[++count] = $2 " " $1; next }
    { print $2, $5, $1; filled[$5]++ }
    END {
      for (n = 1; n <= count; n++) print unplaced[n]
      for (w = 1; w <= weeks; w++) print w, capacity[w], filled[w] + 0, capacity[w] - filled[w]
    }' weeks.csv expected > rows
  awk '$1 ~ /^[0-9]/ { $1 = $1; print }' report | cmp rows -
done

# Without --from, the bookings bring one reminder, and the list is as it is with --from 1.
"$PROGRAM" update weeks.csv list.csv --from 1 > expected 2> error
test ! -s error
"$PROGRAM" update weeks.csv list.csv > updated.csv 2> error
cmp expected updated.csv
echo 'deferrals: --from was left out, so no week was taken to be over' | cmp - error

# A list that can't be written is an error, and brings no reminder.
expect_full_disk "$PROGRAM" update weeks.csv list.csv
expect_full_disk "$PROGRAM" update weeks.csv list.csv --report

# A mistake in the last row stops the whole list from being printed.
echo "J7,1,," >> list.csv
expect_refusal 'list.csv: line 1000002: this juror already has a request, on line 8' \
  "$PROGRAM" update weeks.csv list.csv
