#!/usr/bin/env python3
"""Takes steps on numbers that are shared among cores, which `stet test` only does in order."""
import os
import re
import signal
import subprocess


def run_past(exponent, step, cores):
    """Returns what the run says, once it has saved this step or a later one and been stopped."""
    command = [os.environ["PROGRAM"], str(exponent), "--factor-bits", "0", "--save-every", "0s"]
    command += ["--checkpoints", "long_numbers"]
    environment = {**os.environ, "STET_CORES": str(cores)}
    run = subprocess.Popen(command, stderr=subprocess.PIPE, text=True, env=environment)
    try:
        lines = []
        while not lines or step_in(lines[-1]) < step:
            lines.append(run.stderr.readline())
        run.send_signal(signal.SIGTERM)
        lines += run.stderr.readlines()
        assert run.wait(timeout=60) == -signal.SIGTERM
        return lines
    finally:
        run.kill()


# A failed check gives another kind of line.
def step_in(line):
    found = re.fullmatch(r"mersenne: (saved|resuming) at M\d+, step (\d+) of \d+\n", line)
    assert found, line
    return int(found[2])


# These have 8 and 64 columns, and their residues are full within 24 steps.
for exponent in [400_009, 13_466_917]:
    first = run_past(exponent, 64, cores=4)
    saved = max(map(step_in, first))
    second = run_past(exponent, saved + 32, cores=3)
    assert second[0].startswith("mersenne: resuming") and step_in(second[0]) == saved
    assert max(map(step_in, second)) >= saved + 32
