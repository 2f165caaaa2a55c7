#!/bin/sh
# Tests the output and exit codes of the built program, $PROGRAM. It runs in an empty folder.
set -eu

mkdir -p data/ledger
"$PROGRAM" totals --data data > out
printf 'species,stems,volume\n,0,0.000\n' | diff - out

"$PROGRAM" --help | grep -q usage
