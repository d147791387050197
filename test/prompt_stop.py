#!/usr/bin/env python3
"""A signal waits for the slice in hand, and no other. Simulated slices take no time to show it."""
import os
import pathlib
import time

import program

# On one core, a slice of this number has 32 steps, and takes most of a second.
EXPONENT = 32_582_657

# The report of a damaged file shows that the run has begun. Unlike a save or a line of output, it
# has no wait that would let a signal in.
os.mkdir("checkpoints")
pathlib.Path(f"checkpoints/M{EXPONENT}-{EXPONENT}-0bits.save").touch()

run = program.start(f"{EXPONENT} --factor-bits 0", cores=1)
assert "is damaged" in run.stderr.readline()
time.sleep(0.05)
said = program.stop(run)

# On a busy machine, the signal may come before the first slice.
assert "saved" in said and all(step <= 32 for step in program.steps_in(said)), said
