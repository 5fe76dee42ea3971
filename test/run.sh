#!/bin/sh
# Tests the built program, $PROGRAM, on the example. It runs in an empty folder.
set -eu
examples=$(dirname "$0")/../examples

"$PROGRAM" "$examples/flights.csv" "$examples/rules.json" > out
grep -q '^9 of 10 flights covered' out

code=0
"$PROGRAM" missing.csv "$examples/rules.json" 2> err || code=$?
test "$code" = 2
grep -q 'no such file or folder' err

if [ -w /dev/full ]; then
  code=0
  "$PROGRAM" "$examples/flights.csv" "$examples/rules.json" > /dev/full 2> err || code=$?
  test "$code" = 3
fi

# A pipe whose reader has gone, as after `| head`.
mkfifo pipe
exec 3<> pipe 4> pipe 3<&-
code=0
"$PROGRAM" "$examples/flights.csv" "$examples/rules.json" >&4 2> err || code=$?
test "$code" = 141
test ! -s err

# A plan that nobody saw isn't saved.
mkdir plans
echo old > plans/plan.csv
code=0
"$PROGRAM" "$examples/flights.csv" "$examples/rules.json" --save plans/plan.csv >&4 2> err || code=$?
test "$code" = 3
grep -q "wasn't saved" err
test "$(cat plans/plan.csv)" = old
test "$(ls -A plans)" = plan.csv

"$PROGRAM" --help | grep -q usage
