#!/bin/sh
# Runs the built program, $PROGRAM, on many samples and on a plan of many rounds.
set -eu
. "$(dirname "$0")/helpers.sh"

# These lie within 5% of a line, whose plan takes 9 rounds.
awk -v header=$header 'BEGIN {
  print header
  for (i = 0; i < 20000; i++) {
    throttle = i % 100
    noise = 0.95 + (i * 37 % 101) / 1000
    print throttle "," 5000 + i "," int(4000 * (100 - throttle) * noise)
  }
}' > many.csv
"$PROGRAM" many.csv --memory 16GiB --bandwidth 10000 --downtime 300ms > out
grep -qx 'Reachable in 9 rounds.' out

# This link carries a million pages a second.
machine="--memory 1TiB --bandwidth 32768"

# The link is only a millionth faster than the dirtying, so each round gains a little.
printf '%s\n0,32768,999999\n99,32768,999999\n' $header > slow.csv
expect_exit 1 "$PROGRAM" slow.csv $machine --downtime 1ms --max-rounds 1000000
test "$(grep -c ' 999,999 .* ms$' out)" = 1000000

# The model is the same here, but at the plan's 0% the samples gain nothing in any of its rounds.
printf '%s\n0,32768,1000001\n99,32768,999997\n' $header > stalled.csv
"$PROGRAM" stalled.csv $machine --downtime 100s --max-rounds 1000000 > out
grep -qx 'Reachable in 99.,... rounds.' out
tail -n 1 out | grep -q '^Warning: on straight lines between the samples'

# All of those rounds go on one line with --brief, and the warning is kept.
"$PROGRAM" stalled.csv $machine --downtime 100s --max-rounds 1000000 --brief > line 2> err
awk 'BEGIN { printf "reachable" } $2 ~ /^[0-9]+%$/ { printf " %d", $2 } END { print "" }' out \
  | cmp - line
grep '^Warning: ' out | cmp - err

# The search for a cap goes through plans that are as long, for a deadline and for a suggestion.
"$PROGRAM" stalled.csv $machine --downtime 100s --max-rounds 1000000 --deadline 100000h > out
grep -qx 'Reachable in 99.,... rounds.' out

printf '%s\n0,32768,999999\n99,32768,10000\n' $header > sloping.csv
expect_exit 1 "$PROGRAM" sloping.csv $machine --downtime 100s --max-rounds 900000 --max-throttle 0
grep -qx 'It would be reachable with --max-throttle 1.' out

# The model ignores the sample at 100%, so the closest plan has one round. On straight lines, each
# round at 99% gains a millionth, and it takes nearly a million of them to fit the budget.
printf '%s\n0,32768,2000000\n50,32768,2000000\n75,32768,2000000\n98,32768,1999998\n100,32768,0\n' \
  $header > cliff.csv
plan_cliff() {
  expect_exit 1 "$PROGRAM" cliff.csv $machine --max-step 99 --brief "$@"
  grep -qx 'unreachable 99' out
}

plan_cliff --downtime 100s --max-rounds 1000000
grep -qx 'Warning: on straight lines between the samples, the pause fits the budget.' err
plan_cliff --downtime 100s --max-rounds 900000
test ! -s err

# The count ends once it stalls, however many rounds are allowed.
plan_cliff --downtime 1ms --max-rounds 9223372036854775807
test ! -s err
