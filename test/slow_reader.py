#!/usr/bin/env python3
"""Stops the built program while it waits for a reader, which a simulated run never has to."""
import concurrent.futures
import contextlib
import itertools
import os
import pty
import random
import select
import signal
import socket
import subprocess
import tempfile
import time
import tty
from signal import SIGHUP, SIGINT, SIGKILL, SIGQUIT, SIGTERM


def a_slow_reader_gets_no_false_factor():
    command = [os.environ["PROGRAM"], "111000", "211000", "--factor-only", "--factor-bits", "32"]
    command += ["--checkpoints", "slow_reader"]
    environment = {**os.environ, "STET_CORES": "4"}
    whole = subprocess.check_output(command, env=environment)
    with subprocess.Popen(command, stdout=subprocess.PIPE, env=environment) as run:
        time.sleep(2)
        run.send_signal(signal.SIGTERM)
        assert run.wait(timeout=60) == -signal.SIGTERM
        printed = run.stdout.read()
    assert whole.startswith(printed) and printed.endswith(b"\n"), printed[-40:]


def terminal():
    reader, writer = pty.openpty()
    tty.setraw(writer)
    return reader, writer


def sockets():
    return [end.detach() for end in socket.socketpair()]


def read_rest(reader):
    rest = b""
    with contextlib.suppress(OSError):  # A terminal ends with an error.
        while chunk := os.read(reader, 65536):
            rest += chunk
    return rest


def stop_with_reader_behind(channel, signals, reads_on, seed):
    """The reader takes a little, and then nothing until the signals are sent or the run is over."""
    draw = random.Random(seed)
    first = draw.randrange(2, 10 ** draw.randrange(3, 9))
    folder = tempfile.mkdtemp(dir=".")
    command = [os.environ["PROGRAM"], str(first), str(first + 50_000), "--factor-only"]
    command += ["--factor-bits", "32", "--checkpoints", folder]
    whole = subprocess.check_output(command)

    reader, writer = channel()
    run = subprocess.Popen(command, stdout=writer, stderr=subprocess.PIPE)
    os.close(writer)
    try:
        select.select([reader], [], [], 60)
        printed = os.read(reader, draw.randrange(1, 10_000))
        for each in signals:
            time.sleep(0.3)
            run.send_signal(each)
        if not reads_on:
            run.wait(timeout=60)
        printed += read_rest(reader)
        said = run.communicate(timeout=60)[1]
    finally:
        run.kill()
        os.close(reader)

    case = (channel.__name__, signals, reads_on, seed, printed[-40:], said)
    assert whole.startswith(printed), case

    # A pipe only ever gets whole lines. Anything else gets a warning just if a line is cut.
    assert printed.endswith(b"\n") or channel is not os.pipe, case
    assert printed.endswith(b"\n") != (b"output was lost" in said), case
    if not reads_on:
        assert run.returncode == -signals[0], case
    if not reads_on and signals in SAVING:
        assert b"saved" in said and len(os.listdir(folder)) == 2, case


SAVING = [[SIGINT], [SIGTERM], [SIGHUP]]


def no_signal_leaves_a_cut_line_without_a_warning():
    channels = [os.pipe, terminal, sockets]
    cases = [
        *itertools.product(channels, [*SAVING, [SIGINT, SIGINT]], [False, True]),
        *itertools.product([os.pipe], [[SIGKILL], [SIGQUIT]], [False]),
    ]
    seeds = itertools.count()
    with concurrent.futures.ThreadPoolExecutor(4) as pool:
        list(pool.map(lambda seed, case: stop_with_reader_behind(*case, seed), seeds, cases * 2))


# A program inherits the signals that are ignored, as they are under nohup or after a shell's &.
for inherited in [SIGINT, SIGHUP, SIGQUIT]:
    signal.signal(inherited, signal.SIG_DFL)

no_signal_leaves_a_cut_line_without_a_warning()
a_slow_reader_gets_no_false_factor()
