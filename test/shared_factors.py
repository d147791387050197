#!/usr/bin/env python3
"""Has several cores search for factors, which `stet test` only does in order."""
import itertools

import program


def smallest_factor(exponent):
    candidates = itertools.count(2 * exponent + 1, 2 * exponent)
    return next(number for number in candidates if pow(2, exponent, number) == 1)


# Each of these has two factors past k = 65,536, where cores begin to share the search. Most have
# both in one stretch, and the last two need the wide arithmetic.
factors = {
    exponent: smallest_factor(exponent)
    for exponent in [100_787, 102_931, 136_284_703, 4_294_958_071, 4_294_960_759]
}

# This one is at k = 167,564,124, after several slices and stretches that are sieved by every prime.
# Trying every k up to there takes too long to repeat here.
factors[136_279_249] = 45_671_025_956_125_753

for (exponent, factor), cores in itertools.product(factors.items(), [1, 3, 4]):
    assert pow(2, exponent, factor) == 1
    result = program.run(str(exponent), cores=cores, timeout=60)
    assert result == (f"M{exponent} composite factor {factor}\n", ""), (cores, result)
