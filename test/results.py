#!/usr/bin/env python3
"""Tries the built program on large results files, pasted factors, a shared file and a full one."""
import pathlib
import resource
import subprocess
import time
import zlib
from signal import SIGKILL

import program


def record(line):
    return f"{line} {zlib.crc32(line.encode()):08X}\n"


def primes_between(low, high):
    is_left = bytearray([1]) * (high - low)
    for divisor in range(2, int(high**0.5) + 1):
        if all(divisor % smaller for smaller in range(2, int(divisor**0.5) + 1)):
            first = max(divisor * divisor, low + -low % divisor) - low
            is_left[first::divisor] = bytes(len(range(first, high - low, divisor)))
    return [low + offset for offset, left in enumerate(is_left) if left]


def a_million_records_take_seconds():
    # The largest exponents are the slowest to check.
    lines = [f"M{p} composite residue {p:016X}" for p in primes_between(2**32 - 23_000_000, 2**32)]
    assert len(lines) > 1_000_000
    pathlib.Path("million.txt").write_text("".join(map(record, lines)))
    began = time.monotonic()
    assert program.run("4294967291 --factor-bits 0 --results million.txt") == (lines[-1] + "\n", "")
    assert time.monotonic() - began < 30


def a_hundred_thousand_pasted_factors_take_seconds():
    # True factors of 128 bits are hard to come by, but each line is checked afresh.
    factors = {
        4293418523: 319062121300774581789324783965665833217,
        4294668431: 174537057917899315954530774886905323593,
    }
    assert all(pow(2, p, factor) == 1 and factor >> 127 == 1 for p, factor in factors.items())
    lines = [f"M{p} composite factor {factor}\n" for p, factor in factors.items()]
    mistyped = [f"M4293418523 composite factor {2**128 - less}\n" for less in range(1000)]
    pasted = "".join(mistyped + lines * 50_000)
    path = pathlib.Path("pasted.txt")
    path.write_text(pasted)
    began = time.monotonic()
    printed, said = program.run("4293418523 --results pasted.txt", timeout=60)
    assert time.monotonic() - began < 10
    assert printed == lines[0] and path.read_text() == pasted
    assert said.splitlines() == [
        f"mersenne: line {number} of pasted.txt is damaged, and won't be used"
        for number in range(1, 1001)
    ]


def a_pasted_factor_ends_a_stopped_test():
    arguments = "2944999 --factor-bits 0"
    first = program.start(f"{arguments} --save-every 0s")
    assert "saved at M2944999, step" in first.stderr.readline()
    program.stop(first, SIGKILL)

    line = "M2944999 composite factor 314584703073057080643101377\n"
    path = pathlib.Path("published.txt")
    path.write_text(line)
    resumed = program.run(f"{arguments} --results published.txt", timeout=60)
    assert resumed == (line, "mersenne: resuming after M2944999\n")
    assert path.read_text() == line


def runs_share_a_file():
    ranges = [(2, 60_000), (30_000, 90_000), (2, 90_000)]
    options = "--factor-only --factor-bits 24 --save-every 0s --results shared.txt"
    runs = [
        program.start(f"{low} {high} {options}", stdout=subprocess.DEVNULL) for low, high in ranges
    ]
    for run in runs:
        program.finish(run)

    expected = []
    for p in primes_between(2, 90_001):
        candidates = range(2 * p + 1, 2 ** min(24, (p + 1) // 2), 2 * p)
        factor = next((number for number in candidates if pow(2, p, number) == 1), None)
        found = f"composite factor {factor}" if factor else "no factor below 2^24"
        expected.append(record(f"M{p} {found}"))
    assert sorted(open("shared.txt")) == sorted(expected)


def a_failed_write_is_made_good():
    before = "#" * 3990 + "\n"
    path = pathlib.Path("limited.txt")
    path.write_text(before)
    arguments = "61 67 --results limited.txt"
    printed, said = program.run(
        arguments,
        exit_code=3,
        preexec_fn=lambda: resource.setrlimit(resource.RLIMIT_FSIZE, (4000, 4000)),
    )
    assert "limited.txt" in said, said
    assert path.read_text() == before

    assert program.run(arguments) == (printed, "mersenne: resuming after M67\n")
    assert path.read_text() == before + "".join(map(record, [
        "M61 no factor below 2^16",
        "M61 prime residue 0000000000000000",
        "M67 no factor below 2^16",
        "M67 composite residue 677D24EE8AE3B2C2",
    ]))


a_million_records_take_seconds()
a_hundred_thousand_pasted_factors_take_seconds()
a_pasted_factor_ends_a_stopped_test()
runs_share_a_file()
a_failed_write_is_made_good()
