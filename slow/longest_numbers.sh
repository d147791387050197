#!/bin/sh
# Tries the sizes of transform that test/long_numbers.stet leaves out, up to the largest exponent.
# It takes about a quarter of an hour, and 8 GB.
set -eu

cd "$(dirname "$0")/.."
stet build test/long_numbers.stet -o tmp/long_numbers
tmp/long_numbers rest
