#!/usr/bin/env python3
"""A signal waits for the slice in hand, and no other. Simulated slices take no time to show it."""
import os
import pathlib
import re
import signal
import subprocess
import time

# On one core, a slice of this number has 32 steps, and takes most of a second.
EXPONENT = 32_582_657

# The report of a damaged file shows that the run has begun. Unlike a save or a line of output, it
# has no wait that would let a signal in.
os.mkdir("prompt_stop")
pathlib.Path(f"prompt_stop/M{EXPONENT}-{EXPONENT}-0bits.save").touch()

run = subprocess.Popen(
    [os.environ["PROGRAM"], str(EXPONENT), "--factor-bits", "0", "--checkpoints", "prompt_stop"],
    env={**os.environ, "STET_CORES": "1"},
    stderr=subprocess.PIPE,
    text=True,
)
try:
    assert "is damaged" in run.stderr.readline()
    time.sleep(0.05)
    run.send_signal(signal.SIGTERM)
    said = run.stderr.read()
    assert run.wait(timeout=60) == -signal.SIGTERM
finally:
    run.kill()

# On a busy machine, the signal may come before the first slice.
steps = [int(step) for step in re.findall(r"saved at M\d+, step (\d+)", said)]
assert "saved" in said and all(step <= 32 for step in steps), said
