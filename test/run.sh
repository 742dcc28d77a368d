#!/bin/sh
# Tests the output and exit codes of the built program, $PROGRAM. It runs in an empty folder.
set -eu
. "$(dirname "$0")/helpers.sh"

cat > samples.csv <<END
$header
0,10000,400000
50,10000,200000
99,10000,4000
END
job="--memory 16GiB --bandwidth 10000 --downtime 300ms"

expect_exit 0 "$PROGRAM" samples.csv $job
expect_text out 'Reachable in 9 rounds.'

expect_exit 1 "$PROGRAM" - $job --max-rounds 8 < samples.csv
expect_text out 'The closest plan has 8 rounds.'

expect_exit 2 "$PROGRAM" missing $job
expect_text err 'no such file or folder'

printf '\377\n' > binary
expect_exit 2 "$PROGRAM" binary $job
expect_text err "aren't UTF-8"

# A plan that was lost mustn't look like a verdict.
if [ -w /dev/full ]; then
  for rounds in 8 30; do
    expect_exit 3 sh -c '"$@" > /dev/full' sh "$PROGRAM" samples.csv $job --max-rounds $rounds
    expect_text err 'the output is incomplete'
    expect_exit 3 sh -c '"$@" > /dev/full' sh "$PROGRAM" samples.csv $job --max-rounds $rounds --brief
    expect_text err 'the output is incomplete'
  done

  # Nor may a line go out without its warning, which here is about the bandwidth.
  expect_exit 3 sh -c '"$@" 2> /dev/full' sh "$PROGRAM" samples.csv $job --bandwidth 20000 --brief
  test ! -s out

  # With no warning to give, standard error isn't needed.
  expect_exit 0 sh -c '"$@" 2> /dev/full' sh "$PROGRAM" samples.csv $job --brief
  expect_text out 'reachable 10 20 30 40 50 60 70 80 90'
fi

# A pipe that nobody reads gives the same code, whether the warning or the line meets it first.
mkfifo pipe
exec 3<> pipe 4> pipe 3<&-
for brief in "" --brief; do
  expect_exit 141 sh -c '"$@" >&4 2>&4' sh "$PROGRAM" samples.csv $job --bandwidth 20000 $brief
done

expect_exit 0 "$PROGRAM" --help
expect_text out usage
