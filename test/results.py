#!/usr/bin/env python3
"""Tries the built program on a large results file, a shared one, and one that can't grow."""
import os
import pathlib
import resource
import subprocess
import time
import zlib


def record(line):
    return f"{line} {zlib.crc32(line.encode()):08X}\n"


def command(arguments):
    return [os.environ["PROGRAM"], *arguments.split(), "--checkpoints", "results_checkpoints"]


def run(arguments, **options):
    return subprocess.run(command(arguments), capture_output=True, text=True, **options)


def primes_between(low, high):
    is_left = bytearray([1]) * (high - low)
    for divisor in range(2, int(high**0.5) + 1):
        if all(divisor % smaller for smaller in range(2, int(divisor**0.5) + 1)):
            first = max(divisor * divisor, low + -low % divisor) - low
            is_left[first::divisor] = bytes(len(range(first, high - low, divisor)))
    return [low + offset for offset, left in enumerate(is_left) if left]


def a_million_records_take_seconds():
    # The largest exponents are the slowest to check.
    lines = [f"M{p} composite residue {p:016X}" for p in primes_between(2**32 - 23_000_000, 2**32)]
    assert len(lines) > 1_000_000
    pathlib.Path("million.txt").write_text("".join(map(record, lines)))
    began = time.monotonic()
    done = run("4294967291 --factor-bits 0 --results million.txt", check=True)
    assert (done.stdout, done.stderr) == (lines[-1] + "\n", "")
    assert time.monotonic() - began < 30


def runs_share_a_file():
    ranges = [(2, 60_000), (30_000, 90_000), (2, 90_000)]
    options = "--factor-only --factor-bits 24 --save-every 0s --results shared.txt"
    quiet = {"stdout": subprocess.DEVNULL, "stderr": subprocess.DEVNULL}
    runs = [subprocess.Popen(command(f"{low} {high} {options}"), **quiet) for low, high in ranges]
    assert [each.wait() for each in runs] == [0, 0, 0]

    expected = []
    for p in primes_between(2, 90_001):
        candidates = range(2 * p + 1, 2 ** min(24, (p + 1) // 2), 2 * p)
        factor = next((number for number in candidates if pow(2, p, number) == 1), None)
        found = f"composite factor {factor}" if factor else "no factor below 2^24"
        expected.append(record(f"M{p} {found}"))
    assert sorted(open("shared.txt")) == sorted(expected)


def a_failed_write_is_made_good():
    before = "#" * 3990 + "\n"
    path = pathlib.Path("limited.txt")
    path.write_text(before)
    arguments = "61 67 --results limited.txt"
    failed = run(arguments, preexec_fn=lambda: resource.setrlimit(resource.RLIMIT_FSIZE, (4000, 4000)))
    assert failed.returncode == 3 and "limited.txt" in failed.stderr, failed
    assert path.read_text() == before

    resumed = run(arguments, check=True)
    assert (resumed.stdout, resumed.stderr) == (failed.stdout, "mersenne: resuming after M67\n")
    assert path.read_text() == before + "".join(map(record, [
        "M61 no factor below 2^16",
        "M61 prime residue 0000000000000000",
        "M67 no factor below 2^16",
        "M67 composite residue 677D24EE8AE3B2C2",
    ]))


a_million_records_take_seconds()
runs_share_a_file()
a_failed_write_is_made_good()
