#!/usr/bin/env python3
"""Times the built program on lines that need no work, since a simulated run takes no time.

Other scripts share the machine, so this counts the processor's time, and allows about five times
what README.md gives.
"""
import hashlib
import os
import pathlib
import random
import re
import subprocess
import time

import program


def seconds_of_ended_runs():
    return sum(os.times()[2:4])


def timed_run(arguments):
    """Returns the output, and the seconds that it took."""
    before = seconds_of_ended_runs()
    printed, _ = program.run(arguments)
    return printed, seconds_of_ended_runs() - before


def recorded_lines_come_quickly():
    arguments = "4000000000 4002000000 --factor-only --factor-bits 36 --results wide.txt"
    whole, _ = timed_run(arguments)
    again, seconds = timed_run(arguments)
    assert again == whole and seconds < 5, seconds


def seconds_used(run):
    fields = pathlib.Path(f"/proc/{run.pid}/stat").read_text().rpartition(")")[2].split()
    return (int(fields[11]) + int(fields[12])) / os.sysconf("SC_CLK_TCK")


def timed_stop(run):
    """Returns what the run said, and the seconds that it took after the signal."""
    before = seconds_of_ended_runs() + seconds_used(run)
    said = program.stop(run, timeout=600)
    return said, seconds_of_ended_runs() - before


def read_lines(run, count):
    """Returns a hash of about this many lines, which are some 30 bytes each."""
    digest = hashlib.sha1()
    for _ in range(count // 1000):
        digest.update(run.stdout.read(30_000).encode())
    return digest.digest()


def exponent_in(said):
    return int(re.search(r" M(\d+)", said)[1])


def saved_lines_come_quickly_and_signals_lose_none(first, lines, options):
    arguments = f"{first} {first + 20 * lines} --factor-only --factor-bits 34 {options}"
    run = program.start(arguments)
    whole = read_lines(run, lines)
    saved = timed_stop(run)[0].splitlines()[-1]

    # The signals come while it reads its files, replays them and prints.
    for delay in [random.Random(first).uniform(0.05, 0.2) * 2**doubling for doubling in range(4)]:
        run = program.start(arguments, stdout=subprocess.DEVNULL)
        time.sleep(delay)
        said, seconds = timed_stop(run)
        assert seconds < 3, (arguments, delay, seconds)
        assert all(line.split()[1] in ["resuming", "saved"] for line in said.splitlines()), said
        saved = max([saved, *said.splitlines()], key=exponent_in)

    run = program.start(arguments)
    assert read_lines(run, lines) == whole
    assert seconds_used(run) < 3 * lines / 1_000_000, arguments
    resuming = timed_stop(run)[0].splitlines()[0]

    # Composite exponents aren't saved, so it resumes after the last prime one.
    assert first + 0.9 * lines < exponent_in(saved) < exponent_in(resuming) + 400, (saved, resuming)


for digits, lines, options in [(9, 1, ""), (10, 1, "--results saved.txt"), (10, 6, "")]:
    drawn = random.Random(lines).randrange(4 * 10 ** (digits - 1), 41 * 10 ** (digits - 2))
    saved_lines_come_quickly_and_signals_lose_none(drawn, lines * 1_000_000, options)

recorded_lines_come_quickly()
