#!/usr/bin/env python3
"""Runs logs of millions of records, and one of random bytes, through the built program."""
import random
import struct
import subprocess
import time

from program import HEADER, record, run, start
from sweeps import at_cut


def report_on(body, *options):
    """Returns the exit code, the summary and the words of the full report's last line."""
    with open("large.fcl", "wb") as file:
        file.write(HEADER + body)
    summary = run("-s", "large.fcl", *options)
    with start("large.fcl", *options, stderr=None) as full:
        last = subprocess.check_output(["tail", "-n", "1"], stdin=full.stdout, text=True)
    assert full.returncode == summary.returncode
    return summary.returncode, summary.stdout, last.split()


def check_long_sweep():
    """10 million records, with one dip."""
    def readings(t):
        """10,000 readings at one temperature, of which the counter loses the last."""
        ppm = at_cut(t) - (4 if 50 <= t < 51 else 0)
        return record(t, ppm) * 9_999 + record(t, float("nan"))

    code, summary, last = report_on(b"".join(readings(-40 + step / 8) for step in range(1000)))
    assert code == 0
    assert "10,000,000 records: 9,999,000 kept, 1,000 rejected" in summary, summary
    assert "\n1 activity dip " in summary and "dip 1: 50 to 50.875 C, 79,992 samples" in summary, summary
    assert last == ["60000006", "84.875", "nan:7e00", "0000", "-", "rejected"], last


def check_random_bytes():
    code, summary, last = report_on(random.Random(1).randbytes(6_000_005))
    assert code == 1
    assert "truncated tail: 5 bytes at offset 6000012" in summary
    assert last[0] == "6000006", last


def check_threshold_beside_a_soak():
    """Both groups of five are off a flat curve by a pattern that no cubic has any part in, so the
    deviations are the exact residuals. At -39 and -37 °C they're just the threshold.
    """
    pattern = [0.25, -1, 1.5, -1, 0.25]
    soak = [record(60 + i / 32, 8 * ppm) * 1_000_000 for i, ppm in enumerate(pattern)]
    cold = [record(-40 + i, ppm) for i, ppm in enumerate(pattern)]
    code, summary, _ = report_on(b"".join(soak + cold))
    assert code == 0
    assert "\n6 activity dips " in summary and "dip 1: -38 to -38 C, 1 sample" in summary, summary
    assert "\nno turnover\n" in summary, summary


def check_refit_in_a_range():
    """20 million records, with a 40 ppm dip and a stray temperature."""
    rng = random.Random(1)

    def readings(t):
        ppm = at_cut(t) - (40 if 50 <= t < 52 else 0)
        return b"".join(record(t, ppm + rng.uniform(-0.3, 0.3)) for _ in range(20))

    temperatures = [struct.unpack("<e", struct.pack("<e", -40 + step / 160))[0] for step in range(20_000)]
    groups = [readings(t) for t in temperatures]
    body = b"".join(group * 50 for group in groups) + record(850, 1) * 1000
    subnormal = 50 * sum(0 < abs(ppm) < 2**-14 for ppm, *_ in struct.iter_unpack("<eeH", b"".join(groups)))
    dipped = 1000 * sum(50 <= t < 52 for t in temperatures)

    # The refit takes about 2 s. The limit allows for the listing, and a slow machine.
    started = time.monotonic()
    code, summary, last = report_on(body, "--refit", "--range", "-40:85")
    assert code == 0 and time.monotonic() - started < 60
    assert "range -40 to 85 C: 1,000 kept samples outside" in summary, summary
    assert f"refit: {20_000_000 - subnormal - dipped:,} samples used, {dipped:,} left out" in summary, summary
    assert f"threshold: {dipped:,} in dips, 0 elsewhere" in summary and "\n1 activity dip " in summary, summary
    assert "turnover at -5.00 C" in summary and "turnover at 55.00 C" in summary, summary
    assert last[1:] == ["850", "1", "0000", "-", "kept", "outside"], last


def check_refit_to_a_tiny_threshold():
    """The cut is halved a thousand times, which would take minutes if each round read the log."""
    body = b"".join(record(t, 4) * 100_000 for t in range(100)) + record(50, 900)
    result = run("-", "-s", "--refit", "-t", "1e-300", log=HEADER + body, timeout=30)
    assert result.returncode == 0 and "refit: 10,000,000 samples used, 1 left out" in result.stdout, result


def check_the_most_dips():
    """Every normal temperature is a dip by itself, on the other side of the curve from its neighbors."""
    patterns = [*range(0xFBFF, 0x83FF, -1), *range(0x400, 0x7C00)]
    body = b"".join(struct.pack("<eHH", 8 * (-1) ** i, bits, 0) for i, bits in enumerate(patterns)) * 100
    code, summary, _ = report_on(body)
    assert code == 0 and "\n61,440 activity dips " in summary, summary[:999]

    code, joined, last = report_on(body, "--join", "32", "-w", "131008")
    assert code == 0 and "dip 1: -65504 to 65504 C, 6,144,000 samples" in joined, joined[:999]
    assert "\n1 activity dip " in joined and last[-3:] == ["kept", "dip", "1"], last


check_long_sweep()
check_random_bytes()
check_threshold_beside_a_soak()
check_refit_in_a_range()
check_refit_to_a_tiny_threshold()
check_the_most_dips()
