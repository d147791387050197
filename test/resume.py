#!/usr/bin/env python3
"""Stops the built program by each signal, and compares the resumed run with Python's integers."""
import os
import signal
import subprocess

EXPONENT = 19991
COMMAND = [os.environ["PROGRAM"], str(EXPONENT), "--factor-bits", "0"]


def expected_line():
    modulus, residue = 2**EXPONENT - 1, 4
    for _ in range(EXPONENT - 2):
        square = residue * residue
        residue = ((square & modulus) + (square >> EXPONENT) - 2) % modulus
    return f"M{EXPONENT} composite residue {residue % 2**64:016X}\n"


def full_pipe():
    reader, writer = os.pipe()
    os.set_blocking(writer, False)
    try:
        while True:
            os.write(writer, b"." * 4096)
    except BlockingIOError:
        os.set_blocking(writer, True)
        return reader, writer


def stop_after_three_saves(stopping_signal):
    # The run can't print its line, so it's still there however late the signal comes.
    reader, writer = full_pipe()
    run = subprocess.Popen(COMMAND + ["--save-every", "0s"], stdout=writer, stderr=subprocess.PIPE)
    try:
        for _ in range(3):
            assert b"saved" in run.stderr.readline()
        run.send_signal(stopping_signal)
        assert run.wait(timeout=60) == -stopping_signal
    finally:
        run.kill()
        os.close(reader)
        os.close(writer)


# A program inherits the signals that are ignored, as they are under nohup or after a shell's &.
for inherited in [signal.SIGINT, signal.SIGHUP]:
    signal.signal(inherited, signal.SIG_DFL)

expected = expected_line()
assert subprocess.check_output(COMMAND, text=True) == expected
for stopping_signal in [signal.SIGINT, signal.SIGTERM, signal.SIGHUP, signal.SIGKILL]:
    stop_after_three_saves(stopping_signal)
    resumed = subprocess.run(COMMAND, capture_output=True, text=True, check=True)
    assert resumed.stdout == expected
    assert resumed.stderr.startswith("mersenne: resuming"), resumed.stderr
    assert not [name for name in os.listdir("checkpoints") if not name.startswith(".")]
