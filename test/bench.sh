#!/bin/sh
# Runs the bench in the built program, $PROGRAM, where the clock is real.
set -eu
. "$(dirname "$0")/helpers.sh"

"$PROGRAM" bench --weeks 52 --weeks 5000 --load 50 --load 120 > report

printf '52 50%%\n5,000 50%%\n52 120%%\n5,000 120%%\n' > expected
awk '$2 ~ /%$/ { print $1, $2 }' report | diff expected -
grep -q 'Both versions gave the same placement' report

# On the long, overloaded calendar the tree wins by about 40 times, so a busy machine won't hide it.
awk '$1 == "5,000" && $2 == "120%" { exit !($6 > 0 && $4 > 5 * $6) }' report || { cat report; exit 1; }
awk '$1 == "5,000" && $2 == "120%" { exit $9 != "faster" }' report || { cat report; exit 1; }

# Each ratio is its row's larger time over its smaller, and says which way that goes.
awk '$2 ~ /%$/ && match($0, /[0-9.]+x /) {
  gap = substr($0, RSTART, RLENGTH - 2) - ($4 > $6 ? $4 / $6 : $6 / $4)
  if (gap > 0.00501 || gap < -0.00501 || ($4 > $6) != /faster/) exit 1
}' report || { cat report; exit 1; }

# Another seed gives other capacities, and so another number of jurors.
"$PROGRAM" bench --weeks 5000 --load 50 --seed 2 > reseeded
jurors() { awk '$1 == "5,000" && $2 == "50%" { print $3 }' "$1"; }
test "$(jurors reseeded)" != "$(jurors report)"

# Times that can't be written are an error.
expect_full_disk "$PROGRAM" bench --weeks 52 --load 50

# A calendar that's too large for memory is refused, before the system has to kill something. This
# one needs about 250 MB.
expect_refusal "there isn't enough memory for 1000000 weeks at 50%" \
  env STET_MEMORY=100M "$PROGRAM" bench --weeks 1000000 --load 50
