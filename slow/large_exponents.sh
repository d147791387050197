#!/bin/sh
# Tries the built program, $PROGRAM, on large exponents. It takes several minutes, and should be run
# in an empty folder.
set -eu

for exponent in 86243 110503 132049 216091 756839; do
  test "$("$PROGRAM" $exponent --save-every 1h 2>&1)" = "M$exponent prime residue 0000000000000000"
done

# A whole test of the largest known prime would take months. But its residue is full after 27 steps,
# and no later square should fail its check.
timeout -s TERM 60 "$PROGRAM" 136279841 --factor-bits 0 --save-every 1h 2> log || test $? -eq 124
test "$(wc -l < log)" -eq 1
test "$(sed 's/^mersenne: saved at M136279841, step \([0-9]*\) .*/\1/' log)" -gt 40
