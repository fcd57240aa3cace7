#!/usr/bin/env python3
"""Checks the built program against Python's own half floats and a fit in exact fractions."""
import random
import re
import struct
from fractions import Fraction

from drawn_logs import crowded
from least_squares import exact_fit, height
from model import has_fit, thresholds_around
from program import HEADER, run
from sweeps import at_cut


def number(bits):
    """The value of a pattern, or None if the spec rejects it."""
    exponent, fraction = bits >> 10 & 31, bits & 1023
    if exponent == 31 or (exponent == 0 and fraction):
        return None
    return Fraction(struct.unpack("<e", struct.pack("<H", bits))[0])


def pattern(x):
    return struct.unpack("<H", struct.pack("<e", x))[0]


def decode(records, *options):
    """Runs the program, checks each row against its record, and returns the summary and kept rows."""
    log = HEADER + b"".join(struct.pack("<HHH", *record) for record in records)
    result = run("-", *options, log=log)
    assert result.returncode == 0, result.stderr
    summary, table = result.stdout.split("status\n")
    rows = [line.split() for line in table.splitlines()]
    assert len(rows) == len(records)
    kept = []
    for i, (row, (deviation, temperature, flags)) in enumerate(zip(rows, records)):
        assert int(row[0]) == 12 + 6 * i and int(row[3], 16) == flags, row
        t, ppm = number(temperature), number(deviation)
        assert row[5] == ("rejected" if t is None or ppm is None else "kept"), row
        if row[5] == "kept":
            assert (Fraction(row[1]), Fraction(row[2])) == (t, ppm), row
            kept.append((t, ppm, Fraction(row[4]), " ".join(row[6:])))
    return summary, kept


def check_sweep(records):
    """Checks the fit and the dips, and returns how many dips there were."""
    summary, kept = decode(records)
    a = exact_fit([(t, ppm, 1) for t, ppm, *_ in kept])
    for k in range(4):
        assert re.search(rf"a{k} = +(\S+)", summary)[1] == f"{float(a[k]):.9e}", (k, summary)

    turnovers = [Fraction(t) - 25 for t in re.findall(r"turnover at (\S+)", summary)]
    assert len(turnovers) == (2 if a[2] ** 2 > 3 * a[1] * a[3] else 0)
    for x in turnovers:
        before, after = (a[1] + 2 * a[2] * y + 3 * a[3] * y * y for y in (x - 0.0051, x + 0.0051))
        assert before * after < 0, summary

    dips = re.findall(r"(dip \d+): (\S+) to (\S+) C, (\d+) sample", summary)
    squares = 0
    for t, ppm, shown, mark in kept:
        residual = ppm - height(a, t)
        squares += float(residual) ** 2
        assert abs(shown - residual) < 0.000051
        covering = [name for name, low, high, _ in dips if Fraction(low) <= t <= Fraction(high)]
        if abs(residual) > 1:
            assert [mark] == (covering or ["over"])
        else:
            assert not covering and not mark
    for name, _, _, count in dips:
        assert int(count) == sum(mark == name for *_, mark in kept)
    rms = float(re.search(r"rms (\S+)", summary)[1])
    assert abs(rms - (squares / len(kept)) ** 0.5) < 0.000051
    return len(dips)


def sweep(rng):
    """An AT cut with one dip, in an oven whose readings jitter, with a few lost samples."""
    start, depth = rng.uniform(-30, 70), rng.choice([-30, -4, 4])
    records = []
    for i in range(500):
        t = -40 + i / 4 + rng.gauss(0, 0.2)
        ppm = at_cut(t, inflection=26) + rng.gauss(0, 0.2)
        ppm += depth if start < t < start + 2 else 0
        lost = rng.choice([0x7E00, 0xFC00, 0x0001]) if rng.random() < 0.03 else None
        records.append((lost or pattern(ppm), pattern(t), rng.getrandbits(16)))
    return records


def check_edges(records):
    """Puts the threshold on each exact residual in turn, and then just under it."""
    _, kept = decode(records)
    a = exact_fit([(t, ppm, 1) for t, ppm, *_ in kept])
    for i, (t, ppm, *_) in enumerate(kept):
        at_edge, just_under = thresholds_around(ppm - height(a, t))
        assert not decode(records, "-t", repr(at_edge))[1][i][3], (records, i)
        if just_under:
            assert decode(records, "-t", repr(just_under))[1][i][3], (records, i)


def crowded_records(rng):
    """The records of a crowded log that has a fit."""
    while not has_fit(log := crowded(rng)):
        pass
    return [(pattern(ppm), pattern(t), 0) for t, ppm, _ in log]


# Every pattern, as a deviation and as a temperature.
decode([(bits, 0x4E40, bits) for bits in range(65536)] + [(0, bits, 0) for bits in range(65536)])

rng = random.Random(1)
for _ in range(8):
    assert check_sweep(sweep(rng)) >= 1

# A wild temperature is a normal float, so it's kept, and the fit has to stay accurate beside it.
assert check_sweep(sweep(rng) + [(pattern(1), pattern(65504), 0)]) >= 1

for _ in range(60):
    check_edges(crowded_records(rng))
check_edges(sweep(rng)[::16])
