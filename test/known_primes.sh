#!/bin/sh
# The built program has to find just the Mersenne primes that are on record.
set -eu

"$PROGRAM" 2 5000 > out
test "$(wc -l < out)" -eq 4999
primes=$(awk '$2 == "prime" { printf "%s ", substr($1, 2) }' out)
test "$primes" = "2 3 5 7 13 17 19 31 61 89 107 127 521 607 1279 2203 2281 3217 4253 4423 "

test "$("$PROGRAM" 23209 2>&1)" = "M23209 prime residue 0000000000000000"
