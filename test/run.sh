#!/bin/sh
# Runs the built program, $PROGRAM, on the example. It starts in an empty folder.
set -eu
cp "$(dirname "$0")"/../example/* .

"$PROGRAM" book.json > out
grep -qxF 'Crossed over (3)' out
grep -qxF 'Left behind (3)' out
