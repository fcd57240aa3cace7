#!/usr/bin/env python3
"""Checks how much memory the built program takes."""
import os
import subprocess

from program import HEADER, record, start

MIB = 1 << 20


def measure(name, stdin=None, options=()):
    """Returns the exit code, the standard error and the peak of memory in bytes."""
    with start("-s", name, *options, stdin=stdin, stdout=subprocess.DEVNULL) as process:
        error = process.stderr.read()
        _, status, usage = os.wait4(process.pid, 0)
    return os.waitstatus_to_exitcode(status), error, usage.ru_maxrss * 1024


def check_refused(name, stdin=None):
    code, error, peak = measure(name, stdin)
    assert (code, error) == (2, b"fclog: not a counter log: it doesn't start with FCL1\n"), (code, error)
    assert peak < 64 * MIB, f"refusing {name} took {peak // MIB} MiB"


# The file is sparse, so it takes no room on the disk.
with open("zeros", "wb+") as zeros:
    zeros.truncate(2048 * MIB)
    check_refused("zeros")
    check_refused("-", zeros)
with subprocess.Popen(["cat", "zeros"], stdout=subprocess.PIPE) as cat:
    check_refused("-", cat.stdout)
os.remove("zeros")

# Two of every three records are rejected, so the dropouts' lines are far larger than the log.
lost = record(0, float("nan"))
sweep = b"".join(record(t / 7, 1) + 2 * lost for t in range(1000))
with open("stops.fcl", "wb") as file:
    file.write(HEADER)
    for _ in range(5000):
        file.write(sweep)
for options, bytes_per_record in [((), 7), (["--refit"], 11)]:
    code, error, peak = measure("stops.fcl", options=options)
    assert code == 0 and peak < 15_000_000 * bytes_per_record + 32 * MIB, (options, error, peak // MIB)
