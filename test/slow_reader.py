#!/usr/bin/env python3
"""Stops the built program while it waits for a reader, which a simulated run never has to."""
import os
import signal
import subprocess
import time


def a_slow_reader_gets_no_false_factor():
    command = [os.environ["PROGRAM"], "111000", "211000", "--factor-only", "--factor-bits", "32"]
    command += ["--checkpoints", "slow_reader"]
    environment = {**os.environ, "STET_CORES": "4"}
    whole = subprocess.check_output(command, env=environment)
    with subprocess.Popen(command, stdout=subprocess.PIPE, env=environment) as run:
        time.sleep(2)
        run.send_signal(signal.SIGTERM)
        assert run.wait(timeout=60) == -signal.SIGTERM
        printed = run.stdout.read()
    assert whole.startswith(printed) and printed.endswith(b"\n"), printed[-40:]


a_slow_reader_gets_no_false_factor()
