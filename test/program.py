"""Starts and stops the built program, for the scripts beside this."""
import atexit
import os
import re
import signal
import subprocess

# A program inherits the signals that are ignored, as they are under nohup or after a shell's &.
for inherited in [signal.SIGINT, signal.SIGHUP, signal.SIGQUIT]:
    signal.signal(inherited, signal.SIG_DFL)


def start(arguments, cores=None, stdout=subprocess.PIPE, **options):
    """Returns the process, whose standard error is a pipe. It's killed when the script ends."""
    environment = {**os.environ, "STET_CORES": str(cores)} if cores else None
    process = subprocess.Popen(
        [os.environ["PROGRAM"], *arguments.split()],
        env=environment,
        stdout=stdout,
        stderr=subprocess.PIPE,
        text=True,
        **options,
    )
    atexit.register(process.kill)
    return process


def finish(process, exit_code=0, timeout=None):
    """Returns what the process prints and what it says, once it has exited with this code."""
    printed, said = process.communicate(timeout=timeout)
    assert process.returncode == exit_code, (process, said)
    return printed, said


def run(arguments, exit_code=0, timeout=None, **options):
    return finish(start(arguments, **options), exit_code, timeout)


def stop(process, by=signal.SIGTERM, timeout=60):
    process.send_signal(by)
    return wait_for_stop(process, by, timeout)


def wait_for_stop(process, by=signal.SIGTERM, timeout=60):
    """Returns the rest of what the process said, once this signal has ended it."""
    exit_code = process.wait(timeout)
    said = process.stderr.read()
    assert exit_code == -by, (process, said)
    return said


def steps_in(said):
    """Returns the step that each report of a test's save or resumption gives."""
    return [int(step) for step in re.findall(r"(?:saved|resuming) at M\d+, step (\d+)", said)]
