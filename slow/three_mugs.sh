#!/bin/sh
# Tries every history of a larger order, which leaves about 110,000 different records. Run it in an
# empty folder, with the built program's path in PROGRAM.
set -eu
"$(dirname "$0")"/../test/every_history.py 3
"$(dirname "$0")"/../test/every_answer.py 3
