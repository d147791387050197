#!/usr/bin/env python3
"""Has two runs of the built program save one checkpoint, with real locks and real signals."""
import os
import re
import signal
import subprocess

COMMAND = [os.environ["PROGRAM"], "1257787", "--factor-bits", "0", "--save-every", "0s"]
runs = []


def start(folder):
    command = COMMAND + ["--checkpoints", folder]
    runs.append(subprocess.Popen(command, stderr=subprocess.PIPE, text=True))
    return runs[-1]


def steps_in(said):
    return [int(step) for step in re.findall(r"step (\d+)", said)]


def wait_for_save(run):
    while "saved at" not in (line := run.stderr.readline()):
        assert line
    return steps_in(line)[0]


def stop(*stopping):
    """Returns all that each has yet to say."""
    for run in stopping:
        run.send_signal(signal.SIGTERM)
        run.send_signal(signal.SIGCONT)
    return [run.stderr.read() for run in stopping]


def resumes_at(folder):
    run = start(folder)
    line = run.stderr.readline()
    run.kill()
    assert "resuming" in line, line
    return steps_in(line)[0]


def a_run_that_is_suspended_in_its_save_holds_nothing_up():
    forgotten = start("suspended")
    wait_for_save(forgotten)

    # A hidden file shows that a save is under way. On a quick disk, it may never be seen.
    for _ in range(100_000):
        if any(name.startswith(".") for name in os.listdir("suspended")):
            break
    forgotten.send_signal(signal.SIGSTOP)

    later = start("suspended")
    step = [wait_for_save(later) for _ in range(6)][-1]
    step = max([step, *steps_in(stop(later)[0])])
    assert "further on" in stop(forgotten)[0]
    assert resumes_at("suspended") == step


def runs_that_are_stopped_at_once_keep_the_further_step(folder):
    pair = [start(folder), start(folder)]
    step = max([wait_for_save(pair[0]), *steps_in("".join(stop(*pair)))])
    assert resumes_at(folder) == step


try:
    a_run_that_is_suspended_in_its_save_holds_nothing_up()
    for number in range(5):
        runs_that_are_stopped_at_once_keep_the_further_step(f"at_once_{number}")
finally:
    for each in runs:
        each.kill()
