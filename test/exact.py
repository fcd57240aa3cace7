#!/usr/bin/env python3
"""Checks whole summaries against a model in exact fractions, on logs where rounding would show.

A log here is a list of (temperature, deviation, repeats), all of which are kept.
"""
import math
import os
import random
import re
import struct
import subprocess
from collections import Counter, namedtuple
from decimal import Decimal
from fractions import Fraction
from itertools import groupby

from least_squares import exact_fit, height

HEADER = b"FCL1" + struct.pack("<II", 7, 10_000_000)
Sample = namedtuple("Sample", "t residual repeats offset")


def turnovers(a):
    if a[3] == 0:
        return [25 - a[1] / (2 * a[2])] if a[2] else []
    square = a[2] ** 2 - 3 * a[1] * a[3]
    if square <= 0:
        return []
    root = Fraction(math.isqrt(square.numerator * square.denominator << 800), square.denominator << 400)
    return sorted(25 + (sign * root - a[2]) / (3 * a[3]) for sign in (-1, 1))


def samples_of(log, a):
    offset = 12
    for t, ppm, repeats in log:
        yield Sample(t, ppm - height(a, t), repeats, offset)
        offset += 6 * repeats


def peak(samples):
    """The first of those that are farthest from the curve."""
    return max(samples, key=lambda sample: abs(sample.residual))


def spans_of(samples, threshold):
    def side(level):
        if any(abs(sample.residual) <= threshold for sample in level):
            return None
        return peak(level).residual > 0

    levels = [[s for s in samples if s.t == t] for t in sorted({s.t for s in samples})]
    return [sum(run, []) for key, run in groupby(levels, side) if key is not None]


def count(samples):
    return sum(sample.repeats for sample in samples)


def model(log, threshold):
    """Yields each line from the coefficients on: its text, and the exact number for each # in it."""
    a = exact_fit(log)
    samples = list(samples_of(log, a))
    for k in range(4):
        yield f"a{k} = {float(a[k]):.9e}",

    for t in turnovers(a):
        turn = "maximum" if a[2] + 3 * a[3] * (t - 25) < 0 else "minimum"
        is_swept = min(samples).t <= t <= max(samples).t
        where = "" if is_swept else ", outside the sweep"
        yield f"turnover at # C: {turn} of # ppm{where}", t, height(a, t)
    if not turnovers(a):
        yield "no turnover",

    rms = math.sqrt(sum(s.repeats * s.residual**2 for s in samples) / count(samples))
    largest = peak(samples)
    yield f"residuals: rms # ppm, largest # ppm at offset {largest.offset}", rms, largest.residual

    spans = spans_of(samples, threshold)
    dips = [span for span in spans if span[-1].t - span[0].t <= 5]
    yield rf"{len(dips)} activity dips? \(.*\)",
    names = [f"dip {n + 1}" for n in range(len(dips))] + ["too wide for a dip"] * len(spans)
    for name, span in zip(names, dips + [span for span in spans if span not in dips]):
        ends = " to ".join(f"{Decimal(float(sample.t)):f}" for sample in (span[0], span[-1]))
        top = peak(span)
        yield f"{name}: {ends} C, {count(span):,} samples?, peak # ppm at offset {top.offset}", top.residual

    in_dips = sum(map(count, dips))
    elsewhere = count(s for s in samples if abs(s.residual) > threshold) - in_dips
    yield f"samples past the threshold: {in_dips:,} in dips, {elsewhere:,} elsewhere",


def is_right(line, text, *numbers):
    """A number has to be right to its last digit, or to the 15 that a 64-bit float holds."""
    match = re.fullmatch(text.replace("+", r"\+").replace("#", r"(-?\d+\.\d+)"), line)
    return match and all(
        abs(Fraction(shown) - Fraction(exact))
        <= Fraction(1, 2 * 10 ** len(shown.split(".")[1])) + abs(exact) / 10**15
        for shown, exact in zip(match.groups(), numbers)
    )


def mistake(log, threshold):
    """Returns the first line of the summary that's wrong, if any is."""
    body = b"".join(struct.pack("<eeH", ppm, t, 0) * repeats for t, ppm, repeats in log)
    command = [os.environ["PROGRAM"], "-", "--summary", "--threshold", repr(threshold)]
    run = subprocess.run(command, input=HEADER + body, capture_output=True, check=True)
    lines = [" ".join(line.split()) for line in run.stdout.decode().splitlines()[4:] if line]
    expected = list(model(log, Fraction(threshold)))
    for line, wanted in zip(lines, expected):
        if not is_right(line, *wanted):
            return f"got {line!r}, and not {wanted[0]!r} with {[float(x) for x in wanted[1:]]}"
    assert len(lines) == len(expected), lines


def thresholds(log, rng):
    """The default, and one that's at a sample's exact residual, and one that's just under it."""
    size = abs(rng.choice(list(samples_of(log, exact_fit(log)))).residual)
    at_edge = float(size) if float(size) >= size > 0 else math.nextafter(float(size), math.inf)
    return [1.0, at_edge] + ([float(size) * (1 - 1e-15)] if size else [])


def any_float(rng, low=0x400, high=0x7BFF):
    return struct.unpack("<e", struct.pack("<H", rng.choice([0, 0x8000]) | rng.randint(low, high)))[0]


def ties(rng):
    """Pairs that are equally far above and below a bent curve."""
    pairs = [(20 + 2 * i, rng.randint(-40, 40) / 4, rng.choice([-2, -1, 1, 2])) for i in range(4)]
    return [(t, middle + sign * away, 1) for t, middle, away in pairs for sign in (1, -1)]


def turning_at_an_end(rng):
    """A parabola or a cubic whose slope is 0 at its first or last sample."""
    start, step, size = rng.randint(-40, 60), rng.choice([1, 5, 10]), rng.randint(4, 9)
    end, square, cube = rng.choice([0, size - 1]), rng.randint(-8, 8), rng.randint(-1, 1)
    return [(start + step * i, (square + cube * (i - end)) * (i - end) ** 2 / 8, 1) for i in range(size)]


def crowded(rng):
    """Floats that crowd together, or lie at the ends of their range."""
    ranges = [(0x400, 0x7BFF), (0x400, 0x404), (0x7BF8, 0x7BFF), (0x4E40, 0x4E44)]
    return [
        (any_float(rng, *rng.choice(ranges)), any_float(rng, *rng.choice(ranges)), 1)
        for _ in range(rng.randint(4, 8))
    ]


def stuck(rng):
    """An oven that hardly moves, and one stray record."""
    start = rng.choice([-40, 25, 80])
    log = [(start + i / 16, 3 + rng.randint(-3, 3) / 512, 1) for i in range(rng.randint(3, 5))]
    return log + [(any_float(rng), any_float(rng), 1)]


def soak(rng):
    """Millions of readings at nearly one temperature, and a few over the rest of the sweep."""
    start = rng.randint(33, 63)
    log = [(start + i / 32, ppm, 1_000_000) for i, ppm in enumerate([2, -8, 12, -8, 2])]
    return log + [(t, rng.randint(-2, 2), 1) for t in (-40, rng.randint(-30, 20), 85)]


rng = random.Random(1)
wrong = Counter()
for kind, draws in [(ties, 100), (turning_at_an_end, 100), (crowded, 200), (stuck, 100), (soak, 4)]:
    for _ in range(draws):
        rows = kind(rng)
        if len({t for t, _, _ in rows}) < 4:
            continue
        log = [(Fraction(t), Fraction(ppm), repeats) for t, ppm, repeats in rows]
        for threshold in thresholds(log, rng):
            if found := mistake(log, threshold):
                if not wrong[kind.__name__]:
                    print(f"{rows} at {threshold}: {found}")
                wrong[kind.__name__] += 1

assert not wrong, f"wrong summaries: {dict(wrong)}"
