#!/usr/bin/env python3
"""Checks whole summaries against a model in exact fractions, on logs where rounding would show.

A log here is a list of (temperature, deviation, repeats), all of which are kept.
"""
import math
import random
import re
import struct
from collections import Counter, namedtuple
from decimal import Decimal
from fractions import Fraction
from itertools import groupby

from least_squares import exact_fit, height
from program import HEADER, record, run
from sweeps import at_cut

Sample = namedtuple("Sample", "t residual repeats offset")


def turnovers(a):
    if a[3] == 0:
        return [25 - a[1] / (2 * a[2])] if a[2] else []
    square = a[2] ** 2 - 3 * a[1] * a[3]
    if square <= 0:
        return []
    root = Fraction(math.isqrt(square.numerator * square.denominator << 800), square.denominator << 400)
    return sorted(25 + (sign * root - a[2]) / (3 * a[3]) for sign in (-1, 1))


def distance(sample):
    """As NOTES.md says, residuals are compared as 64-bit floats."""
    return float(abs(sample.residual))


def is_in(ends, t):
    return ends is None or ends[0] <= t <= ends[1]


def refit(log, threshold):
    """The ticket's rounds, step by step. Returns the last curve, or None if they give up."""
    a, used, cut = exact_fit(log), list(range(len(log))), threshold
    while any(distance(sample) > cut for sample in samples_of(log, a)):
        cut *= 2
    while True:
        cut = max(cut / 2, threshold)
        taken = [i for i, sample in enumerate(samples_of(log, a)) if distance(sample) <= cut]
        rows = [log[i] for i in taken]
        if 2 * sum(n for *_, n in rows) < sum(n for *_, n in log) or len({t for t, *_ in rows}) < 4:
            return None
        if cut == threshold and taken == used:
            return a
        a, used = exact_fit(rows), taken


def samples_of(log, a, ends=None):
    offset = 12
    for t, ppm, repeats in log:
        if is_in(ends, t):
            yield Sample(t, ppm - height(a, t), repeats, offset)
        offset += 6 * repeats


def peak(samples):
    """The first of those that are farthest from the curve."""
    return max(samples, key=distance)


def spans_of(samples, threshold):
    def side(level):
        if any(distance(sample) <= threshold for sample in level):
            return None
        return peak(level).residual > 0

    levels = [[s for s in samples if s.t == t] for t in sorted({s.t for s in samples})]
    return [sum(run, []) for key, run in groupby(levels, side) if key is not None]


def joined(pieces, samples, threshold, gap):
    """The ticket's two conditions, and the rule that a dip covers only samples past the threshold."""
    dips = pieces[:1]
    for piece in pieces[1:]:
        both = dips[-1] + piece
        covered = [s for s in samples if both[0].t <= s.t <= both[-1].t]
        is_near = piece[0].t - dips[-1][-1].t <= gap and both[-1].t - both[0].t <= 5
        if is_near and all(distance(s) > threshold for s in covered):
            dips[-1] = both
        else:
            dips.append(piece)
    return dips


def count(samples):
    return sum(sample.repeats for sample in samples)


def exactly(t):
    return f"{Decimal(float(t)):f}"


def model(log, threshold, ends, refits, gap):
    """Yields each line after the count of records: its text, and the exact number for each # in it."""
    inside = [row for row in log if is_in(ends, row[0])]
    if ends:
        outside = sum(n for t, _, n in log if not is_in(ends, t))
        yield f"range {ends[0]} to {ends[1]} C: {outside:,} kept sample{'s' * (outside != 1)} outside",
    if len({t for t, *_ in inside}) < 4:
        yield "no fit: a cubic needs kept samples at four or more temperatures",
        return
    a = refit(inside, threshold) if refits else exact_fit(inside)
    if a is None:
        yield "no fit: too few samples lie near one curve",
        return

    samples = list(samples_of(log, a, ends))
    used = [s for s in samples if not refits or distance(s) <= threshold]
    yield f"fit from {exactly(min(used).t)} to {exactly(max(used).t)} C: .*",
    for k in range(4):
        yield f"a{k} = {float(a[k]):.9e}",

    for t in turnovers(a):
        turn = "maximum" if a[2] + 3 * a[3] * (t - 25) < 0 else "minimum"
        is_swept = min(used).t <= t <= max(used).t
        where = "" if is_swept else ", outside the sweep"
        yield f"turnover at # C: {turn} of # ppm{where}", t, height(a, t)
    if not turnovers(a):
        yield "no turnover",

    rms = math.sqrt(sum(s.repeats * s.residual**2 for s in used) / count(used))
    largest = peak(used)
    yield f"residuals: rms # ppm, largest # ppm at offset {largest.offset}", rms, largest.residual
    if refits:
        yield f"refit: {count(used):,} samples used, {count(samples) - count(used):,} left out",

    spans = spans_of(samples, threshold)
    dips = [span for span in spans if span[-1].t - span[0].t <= 5]
    too_wide = [span for span in spans if span not in dips]
    if gap is not None:
        dips = joined(dips, samples, threshold, gap)
    yield rf"{len(dips)} activity dips? \(.*\)",
    names = [f"dip {n + 1}" for n in range(len(dips))] + ["too wide for a dip"] * len(spans)
    for name, span in zip(names, dips + too_wide):
        extent = f"{exactly(span[0].t)} to {exactly(span[-1].t)}"
        top = peak(span)
        yield f"{name}: {extent} C, {count(span):,} samples?, peak # ppm at offset {top.offset}", top.residual

    in_dips = sum(map(count, dips))
    elsewhere = count(s for s in samples if distance(s) > threshold) - in_dips
    yield f"samples past the threshold: {in_dips:,} in dips, {elsewhere:,} elsewhere",


def is_right(line, text, *numbers):
    """A number has to be right to its last digit, or to the 15 that a 64-bit float holds."""
    match = re.fullmatch(text.replace("+", r"\+").replace("#", r"(-?\d+\.\d+)"), line)
    return match and all(
        abs(Fraction(shown) - Fraction(exact))
        <= Fraction(1, 2 * 10 ** len(shown.split(".")[1])) + abs(exact) / 10**15
        for shown, exact in zip(match.groups(), numbers)
    )


def mistake(log, threshold, ends=None, refits=False, gap=None):
    """Returns the first line of the summary that's wrong, if any is."""
    body = b"".join(record(t, ppm) * repeats for t, ppm, repeats in log)
    options = ["--summary", "--threshold", repr(threshold)]
    options += ["--refit"] * refits + (["--range", f"{ends[0]}:{ends[1]}"] if ends else [])
    options += ["--join", repr(gap)] if gap is not None else []
    result = run("-", *options, log=HEADER + body)
    lines = [" ".join(line.split()) for line in result.stdout.splitlines()[2:] if line]
    expected = list(model(log, Fraction(threshold), ends, refits, gap))
    assert result.returncode == (1 if expected[-1][0].startswith("no fit") else 0), (log, result)
    for line, wanted in zip(lines, expected):
        if not is_right(line, *wanted):
            return f"got {line!r}, and not {wanted[0]!r} with {[float(x) for x in wanted[1:]]}"
    assert len(lines) == len(expected), lines


def thresholds(log, rng):
    """The default, and one that's at a sample's exact residual, and one that's just under it."""
    size = abs(rng.choice(list(samples_of(log, exact_fit(log)))).residual)
    at_edge = float(size) if float(size) >= size > 0 else math.nextafter(float(size), math.inf)
    return [1.0, at_edge] + ([float(size) * (1 - 1e-15)] if size else [])


def any_float(rng, low=0x400, high=0x7BFF):
    return struct.unpack("<e", struct.pack("<H", rng.choice([0, 0x8000]) | rng.randint(low, high)))[0]


def ties(rng):
    """Pairs that are equally far above and below a bent curve."""
    pairs = [(20 + 2 * i, rng.randint(-40, 40) / 4, rng.choice([-2, -1, 1, 2])) for i in range(4)]
    return [(t, middle + sign * away, 1) for t, middle, away in pairs for sign in (1, -1)]


def turning_at_an_end(rng):
    """A parabola or a cubic whose slope is 0 at its first or last sample."""
    start, step, size = rng.randint(-40, 60), rng.choice([1, 5, 10]), rng.randint(4, 9)
    end, square, cube = rng.choice([0, size - 1]), rng.randint(-8, 8), rng.randint(-1, 1)
    return [(start + step * i, (square + cube * (i - end)) * (i - end) ** 2 / 8, 1) for i in range(size)]


def crowded(rng):
    """Floats that crowd together, or lie at the ends of their range."""
    ranges = [(0x400, 0x7BFF), (0x400, 0x404), (0x7BF8, 0x7BFF), (0x4E40, 0x4E44)]
    return [
        (any_float(rng, *rng.choice(ranges)), any_float(rng, *rng.choice(ranges)), 1)
        for _ in range(rng.randint(4, 8))
    ]


def stuck(rng):
    """An oven that hardly moves, and one stray record."""
    start = rng.choice([-40, 25, 80])
    log = [(start + i / 16, 3 + rng.randint(-3, 3) / 512, 1) for i in range(rng.randint(3, 5))]
    return log + [(any_float(rng), any_float(rng), 1)]


def soak(rng):
    """Millions of readings at nearly one temperature, and a few over the rest of the sweep."""
    start = rng.randint(33, 63)
    log = [(start + i / 32, ppm, 1_000_000) for i, ppm in enumerate([2, -8, 12, -8, 2])]
    return log + [(t, rng.randint(-2, 2), 1) for t in (-40, rng.randint(-30, 20), 85)]


def with_dips(rng):
    """A noisy AT cut with a few dips and glitches, and maybe a stray temperature."""
    starts = [(rng.uniform(-45, 85), rng.choice([-300, -20, -3, 2, 40])) for _ in range(rng.randint(0, 3))]
    noise, log = rng.choice([0.05, 0.5, 1.5]), []
    for t in sorted(rng.choices(range(-40, 86), k=rng.randint(5, 60))):
        ppm = at_cut(t) + rng.gauss(0, noise)
        ppm += sum(depth for start, depth in starts if start < t < start + 6)
        log.append((t, round(ppm * 4) / 4 if abs(ppm) < 512 else round(ppm), rng.choice([1, 1, 1, 3])))
    return log + [(850, 1, 1)] * (rng.random() < 0.3)


def far_pair(rng):
    """Crowded samples, and two far ones that disagree. Without those, the curve there is huge."""
    start, far = rng.choice([2**-14, 2**-7, 1]), any_float(rng, 0x6000)
    log = [(start * (1 + i / 1024), rng.randint(-3, 3) / 8, 1) for i in range(rng.randint(4, 8))]
    return log + [(far, rng.randint(9, 999), 1), (far, -rng.randint(9, 999), 1)]


def ragged(rng):
    """A flat sweep in any order, with a stretch that jumps about and is sometimes on the curve."""
    start = rng.randint(-30, 60)
    log = [(t, 0, 3) for t in range(-40, 86, 15)]
    log += [(start + rng.randint(0, 40) / 4, rng.choice([-6, -4, -4, 0, 4, 4, 6]), 1) for _ in range(14)]
    return rng.sample(log, len(log))


def runs(kind, log, rng):
    """The threshold, the range, whether to refit and the gap to join within, for each run on a log."""
    if kind is ragged:
        yield 1.0, None, False, rng.choice([0.0, 0.25, 1.0, 9.0])
        yield 1.0, rng.choice([None, (-25, 55)]), True, rng.choice([0.5, 2.0, 9.0])
        return
    yield from ((threshold,) for threshold in thresholds(log, rng))
    yield 1.0, None, True
    if kind is with_dips:
        ends = sorted(int(rng.choice(log)[0]) for _ in range(2))
        yield 1.0, ends, False
        yield rng.choice([0.375, 1.0, 3.0]), rng.choice([ends, (-40, 85)]), True


rng = random.Random(1)
wrong = Counter()
kinds = [(ties, 100), (turning_at_an_end, 100), (crowded, 200), (stuck, 100), (soak, 4)]
for kind, draws in kinds + [(with_dips, 60), (far_pair, 60), (ragged, 40)]:
    for _ in range(draws):
        rows = kind(rng)
        if len({t for t, _, _ in rows}) < 4:
            continue
        log = [(Fraction(t), Fraction(ppm), repeats) for t, ppm, repeats in rows]
        for options in runs(kind, log, rng):
            if found := mistake(log, *options):
                if not wrong[kind.__name__]:
                    print(f"{rows} with {options}: {found}")
                wrong[kind.__name__] += 1

assert not wrong, f"wrong summaries: {dict(wrong)}"
