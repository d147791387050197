#!/usr/bin/env python3
"""Takes steps on numbers that are shared among cores, which `stet test` only does in order."""
import re

import program


def run_past(exponent, step, cores):
    """Returns what the run says, once it has saved this step or a later one and been stopped."""
    run = program.start(f"{exponent} --factor-bits 0 --save-every 0s", cores)
    lines = []
    while not lines or step_in(lines[-1]) < step:
        lines.append(run.stderr.readline())
    return lines + program.stop(run).splitlines(keepends=True)


# A failed check gives another kind of line.
def step_in(line):
    assert re.fullmatch(r"mersenne: \w+ at M\d+, step \d+ of \d+\n", line), line
    return program.steps_in(line)[0]


# These have 8 and 64 columns, and their residues are full within 24 steps.
for exponent in [400_009, 13_466_917]:
    first = run_past(exponent, 64, cores=4)
    saved = max(map(step_in, first))
    second = run_past(exponent, saved + 32, cores=3)
    assert second[0].startswith("mersenne: resuming") and step_in(second[0]) == saved
    assert max(map(step_in, second)) >= saved + 32
