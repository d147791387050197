#!/usr/bin/env python3
"""Stops the built program while it waits for a reader, which a simulated run never has to."""
import concurrent.futures
import contextlib
import itertools
import os
import pty
import random
import select
import socket
import tempfile
import time
import tty
from signal import SIGHUP, SIGINT, SIGKILL, SIGQUIT, SIGTERM

import program


def a_slow_reader_gets_no_false_factor():
    arguments = "111000 211000 --factor-only --factor-bits 32"
    whole, _ = program.run(arguments, cores=4)
    run = program.start(arguments, cores=4)
    time.sleep(2)
    program.stop(run)
    printed = run.stdout.read()
    assert whole.startswith(printed) and printed.endswith("\n"), printed[-40:]


def terminal():
    reader, writer = pty.openpty()
    tty.setraw(writer)
    return reader, writer


def sockets():
    return [end.detach() for end in socket.socketpair()]


def read_rest(reader):
    rest = b""
    with contextlib.suppress(OSError):  # A terminal ends with an error.
        while chunk := os.read(reader, 65536):
            rest += chunk
    return rest


def stop_with_reader_behind(channel, signals, reads_on, seed):
    """The reader takes a little, and then nothing until the signals are sent or the run is over."""
    draw = random.Random(seed)
    first = draw.randrange(2, 10 ** draw.randrange(3, 9))
    folder = tempfile.mkdtemp(dir=".")
    arguments = f"{first} {first + 50_000} --factor-only --factor-bits 32 --checkpoints {folder}"
    whole, _ = program.run(arguments)

    reader, writer = channel()
    run = program.start(arguments, stdout=writer)
    os.close(writer)
    select.select([reader], [], [], 60)
    beginning = os.read(reader, draw.randrange(1, 10_000))
    for each in signals:
        time.sleep(0.3)
        run.send_signal(each)
    if not reads_on:
        run.wait(timeout=60)
    printed = (beginning + read_rest(reader)).decode()
    said = run.communicate(timeout=60)[1]
    os.close(reader)

    case = (channel.__name__, signals, reads_on, seed, printed[-40:], said)
    assert whole.startswith(printed), case

    # A pipe only ever gets whole lines. Anything else gets a warning just if a line is cut.
    assert printed.endswith("\n") or channel is not os.pipe, case
    assert printed.endswith("\n") != ("output was lost" in said), case
    if not reads_on:
        assert run.returncode == -signals[0], case
    if not reads_on and signals in SAVING:
        assert "saved" in said and len(os.listdir(folder)) == 2, case


SAVING = [[SIGINT], [SIGTERM], [SIGHUP]]


def no_signal_leaves_a_cut_line_without_a_warning():
    channels = [os.pipe, terminal, sockets]
    cases = [
        *itertools.product(channels, [*SAVING, [SIGINT, SIGINT]], [False, True]),
        *itertools.product([os.pipe], [[SIGKILL], [SIGQUIT]], [False]),
    ]
    seeds = itertools.count()
    with concurrent.futures.ThreadPoolExecutor(4) as pool:
        list(pool.map(lambda seed, case: stop_with_reader_behind(*case, seed), seeds, cases * 2))


no_signal_leaves_a_cut_line_without_a_warning()
a_slow_reader_gets_no_false_factor()
