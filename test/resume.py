#!/usr/bin/env python3
"""Stops the built program by each signal, and compares the resumed run with Python's integers."""
import os
import signal

import program

EXPONENT = 19991
ARGUMENTS = f"{EXPONENT} --factor-bits 0"


def expected_line():
    modulus, residue = 2**EXPONENT - 1, 4
    for _ in range(EXPONENT - 2):
        square = residue * residue
        residue = ((square & modulus) + (square >> EXPONENT) - 2) % modulus
    return f"M{EXPONENT} composite residue {residue % 2**64:016X}\n"


def full_pipe():
    reader, writer = os.pipe()
    os.set_blocking(writer, False)
    try:
        while True:
            os.write(writer, b"." * 4096)
    except BlockingIOError:
        os.set_blocking(writer, True)
        return reader, writer


def stop_after_three_saves(stopping_signal):
    # The run can't print its line, so it's still there however late the signal comes.
    reader, writer = full_pipe()
    run = program.start(f"{ARGUMENTS} --save-every 0s", stdout=writer)
    for _ in range(3):
        assert "saved" in run.stderr.readline()
    program.stop(run, stopping_signal)
    os.close(reader)
    os.close(writer)


expected = expected_line()
assert program.run(ARGUMENTS)[0] == expected
for stopping_signal in [signal.SIGINT, signal.SIGTERM, signal.SIGHUP, signal.SIGKILL]:
    stop_after_three_saves(stopping_signal)
    printed, said = program.run(ARGUMENTS)
    assert printed == expected
    assert said.startswith("mersenne: resuming"), said
    assert not [name for name in os.listdir("checkpoints") if not name.startswith(".")]
