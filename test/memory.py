#!/usr/bin/env python3
"""Checks how much memory the built program takes."""
import os
import subprocess

MIB = 1 << 20


def run(name, stdin=None):
    """Returns the exit code, the standard error and the peak of memory in bytes."""
    command = [os.environ["PROGRAM"], "-s", name]
    with subprocess.Popen(command, stdin=stdin, stdout=subprocess.DEVNULL, stderr=subprocess.PIPE) as process:
        error = process.stderr.read()
        _, status, usage = os.wait4(process.pid, 0)
    return os.waitstatus_to_exitcode(status), error, usage.ru_maxrss * 1024


def check_refused(name, stdin=None):
    code, error, peak = run(name, stdin)
    assert (code, error) == (2, b"fclog: not a counter log: it doesn't start with FCL1\n"), (code, error)
    assert peak < 64 * MIB, f"refusing {name} took {peak // MIB} MiB"


# The file is sparse, so it takes no room on the disk.
with open("zeros", "wb+") as zeros:
    zeros.truncate(2048 * MIB)
    check_refused("zeros")
    check_refused("-", zeros)
with subprocess.Popen(["cat", "zeros"], stdout=subprocess.PIPE) as cat:
    check_refused("-", cat.stdout)
os.remove("zeros")
