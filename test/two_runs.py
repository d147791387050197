#!/usr/bin/env python3
"""Has two runs of the built program save one checkpoint, with real locks and real signals."""
import os
import signal

import program
from program import steps_in


def start(folder):
    return program.start(f"1257787 --factor-bits 0 --save-every 0s --checkpoints {folder}")


def wait_for_save(run):
    while "saved at" not in (line := run.stderr.readline()):
        assert line
    return steps_in(line)[0]


def stop_at_once(*stopping):
    """Returns all that each has yet to say, even if it was suspended."""
    for run in stopping:
        run.send_signal(signal.SIGTERM)
        run.send_signal(signal.SIGCONT)
    return [program.wait_for_stop(run) for run in stopping]


def resumes_at(folder):
    run = start(folder)
    line = run.stderr.readline()
    program.stop(run, signal.SIGKILL)
    assert "resuming" in line, line
    return steps_in(line)[0]


def a_run_that_is_suspended_in_its_save_holds_nothing_up():
    forgotten = start("suspended")
    wait_for_save(forgotten)

    # A hidden file shows that a save is under way. On a quick disk, it may never be seen.
    for _ in range(100_000):
        if any(name.startswith(".") for name in os.listdir("suspended")):
            break
    forgotten.send_signal(signal.SIGSTOP)

    later = start("suspended")
    step = [wait_for_save(later) for _ in range(6)][-1]
    step = max([step, *steps_in(program.stop(later))])
    assert "further on" in stop_at_once(forgotten)[0]
    assert resumes_at("suspended") == step


def runs_that_are_stopped_at_once_keep_the_further_step(folder):
    pair = [start(folder), start(folder)]
    step = max([wait_for_save(pair[0]), *steps_in("".join(stop_at_once(*pair)))])
    assert resumes_at(folder) == step


a_run_that_is_suspended_in_its_save_holds_nothing_up()
for number in range(5):
    runs_that_are_stopped_at_once_keep_the_further_step(f"at_once_{number}")
