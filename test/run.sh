#!/bin/sh
# Runs the built program, $PROGRAM, on the example. It starts in an empty folder.
set -eu
cp "$(dirname "$0")"/../example/* .

"$PROGRAM" book.json > out
grep -qxF 'Crossed over (3)' out
grep -qxF 'Left behind (3)' out

# Several runs at once give each of the example's three instructions just once between them.
runs=
for run in 1 2 3 4; do
  "$PROGRAM" book.json events.jsonl --save > "out$run" &
  runs="$runs $!"
done
for run in $runs; do wait "$run"; done
test "$(cat out1 out2 out3 out4 | grep -cE 'SHIP|REFUND')" = 3

# If the report is lost, the book still has the three instructions, and no later run repeats them.
cp "$(dirname "$0")"/../example/book.json lost.json
status=0
"$PROGRAM" lost.json events.jsonl --save > /dev/full 2> err || status=$?
test "$status" = 3
cmp lost.json book.json
"$PROGRAM" lost.json events.jsonl --save > out
test "$(grep -cE 'SHIP|REFUND' out)" = 0
