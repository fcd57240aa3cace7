#!/usr/bin/env python3
"""Runs a log of ten million records, and one of random bytes, through the built program."""
import os
import random
import struct
import subprocess

PROGRAM = os.environ["PROGRAM"]
HEADER = b"FCL1" + struct.pack("<II", 7, 10_000_000)


def run(body):
    """Returns the exit code, the summary and the report's last line."""
    with open("large.fcl", "wb") as file:
        file.write(HEADER + body)
    summary = subprocess.run([PROGRAM, "-s", "large.fcl"], capture_output=True, text=True)
    with subprocess.Popen([PROGRAM, "large.fcl"], stdout=subprocess.PIPE) as full:
        last = subprocess.check_output(["tail", "-n", "1"], stdin=full.stdout, text=True)
    assert full.returncode == summary.returncode
    return summary.returncode, summary.stdout, last.split()


def readings(t):
    """10,000 readings at one temperature, of which the counter loses the last."""
    ppm = 1e-4 * (t - 25) ** 3 - 0.27 * (t - 25) - (4 if 50 <= t < 51 else 0)
    return struct.pack("<eeH", ppm, t, 0) * 9_999 + struct.pack("<eeH", float("nan"), t, 0)


code, summary, last = run(b"".join(readings(-40 + step / 8) for step in range(1000)))
assert code == 0
assert "10,000,000 records: 9,999,000 kept, 1,000 rejected" in summary, summary
assert "\n1 activity dip " in summary and "dip 1: 50 to 50.875 C, 79,992 samples" in summary, summary
assert last == ["60000006", "84.875", "nan:7e00", "0000", "-", "rejected"], last

code, summary, last = run(random.Random(1).randbytes(6_000_005))
assert code == 1
assert "truncated tail: 5 bytes at offset 6000012" in summary
assert last[0] == "6000006", last

# Both groups of five are off a flat curve by a pattern that no cubic has any part in, so the
# deviations are the exact residuals. At -39 and -37 °C they're just the threshold.
pattern = [0.25, -1, 1.5, -1, 0.25]
soak = [struct.pack("<eeH", 8 * ppm, 60 + i / 32, 0) * 1_000_000 for i, ppm in enumerate(pattern)]
cold = [struct.pack("<eeH", ppm, -40 + i, 0) for i, ppm in enumerate(pattern)]
code, summary, last = run(b"".join(soak + cold))
assert code == 0
assert "\n6 activity dips " in summary and "dip 1: -38 to -38 C, 1 sample" in summary, summary
assert "\nno turnover\n" in summary, summary
