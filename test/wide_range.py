#!/usr/bin/env python3
"""Times the built program on lines that need no work, since a simulated run takes no time.

Other scripts share the machine, so this counts the processor's time, and allows about three times
what README.md gives.
"""
import os
import subprocess


def start(arguments, **streams):
    command = [os.environ["PROGRAM"], *arguments.split(), "--checkpoints", "wide_range"]
    return subprocess.Popen(command, **streams)


def finish(arguments):
    """Returns the output, and the seconds that it took."""
    before = os.times()
    with start(arguments, stdout=subprocess.PIPE) as run:
        printed = run.stdout.read()
    assert run.returncode == 0
    return printed, sum(os.times()[2:4]) - sum(before[2:4])


def recorded_lines_come_quickly():
    arguments = "4000000000 4002000000 --factor-only --factor-bits 36 --results wide.txt"
    whole, _ = finish(arguments)
    again, seconds = finish(arguments)
    assert again == whole and seconds < 5, seconds


recorded_lines_come_quickly()
