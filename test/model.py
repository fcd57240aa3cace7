"""A slow model of the summary, in exact fractions, which follows README.md and NOTES.md.

A log here is a list of (temperature, deviation, repeats), all of which are kept.
"""
import math
from collections import namedtuple
from decimal import Decimal
from fractions import Fraction
from itertools import groupby

from least_squares import exact_fit, height

Sample = namedtuple("Sample", "t residual repeats offset")


def turnovers(a):
    if a[3] == 0:
        return [25 - a[1] / (2 * a[2])] if a[2] else []
    square = a[2] ** 2 - 3 * a[1] * a[3]
    if square <= 0:
        return []
    root = Fraction(math.isqrt(square.numerator * square.denominator << 800), square.denominator << 400)
    return sorted(25 + (sign * root - a[2]) / (3 * a[3]) for sign in (-1, 1))


def distance(sample):
    """As NOTES.md says, residuals are compared as 64-bit floats."""
    return float(abs(sample.residual))


def thresholds_around(residual):
    """The least threshold that an exact residual isn't past, and one just under it, unless it's 0."""
    size = abs(residual)
    at_edge = float(size) if float(size) >= size > 0 else math.nextafter(float(size), math.inf)
    return at_edge, float(size) * (1 - 1e-15) if size else None


def has_fit(log):
    return len({t for t, *_ in log}) >= 4


def is_in(ends, t):
    return ends is None or ends[0] <= t <= ends[1]


def refit(log, threshold):
    """The rounds that README.md gives for --refit. Returns the last curve, or None if they give up."""
    a, used, cut = exact_fit(log), list(range(len(log))), threshold
    while any(distance(sample) > cut for sample in samples_of(log, a)):
        cut *= 2
    while True:
        cut = max(cut / 2, threshold)
        taken = [i for i, sample in enumerate(samples_of(log, a)) if distance(sample) <= cut]
        rows = [log[i] for i in taken]
        if 2 * sum(n for *_, n in rows) < sum(n for *_, n in log) or not has_fit(rows):
            return None
        if cut == threshold and taken == used:
            return a
        a, used = exact_fit(rows), taken


def samples_of(log, a, ends=None):
    offset = 12
    for t, ppm, repeats in log:
        if is_in(ends, t):
            yield Sample(t, ppm - height(a, t), repeats, offset)
        offset += 6 * repeats


def peak(samples):
    """The first of those that are farthest from the curve."""
    return max(samples, key=distance)


def spans_of(samples, threshold):
    def side(level):
        if any(distance(sample) <= threshold for sample in level):
            return None
        return peak(level).residual > 0

    levels = [[s for s in samples if s.t == t] for t in sorted({s.t for s in samples})]
    return [sum(run, []) for key, run in groupby(levels, side) if key is not None]


def joined(pieces, samples, threshold, gap):
    """As README.md says for --join, a piece joins the dip before it if it's within the gap, the two
    are no wider than the limit, and every sample that they'd cover is past the threshold.
    """
    dips = pieces[:1]
    for piece in pieces[1:]:
        both = dips[-1] + piece
        covered = [s for s in samples if both[0].t <= s.t <= both[-1].t]
        is_near = piece[0].t - dips[-1][-1].t <= gap and both[-1].t - both[0].t <= 5
        if is_near and all(distance(s) > threshold for s in covered):
            dips[-1] = both
        else:
            dips.append(piece)
    return dips


def count(samples):
    return sum(sample.repeats for sample in samples)


def exactly(t):
    return f"{Decimal(float(t)):f}"


def summary(log, threshold, ends, refits, gap):
    """Yields each line after the count of records: its text, and the exact number for each # in it."""
    inside = [row for row in log if is_in(ends, row[0])]
    if ends:
        outside = sum(n for t, _, n in log if not is_in(ends, t))
        yield f"range {ends[0]} to {ends[1]} C: {outside:,} kept sample{'s' * (outside != 1)} outside",
    if not has_fit(inside):
        yield "no fit: a cubic needs kept samples at four or more temperatures",
        return
    a = refit(inside, threshold) if refits else exact_fit(inside)
    if a is None:
        yield "no fit: too few samples lie near one curve",
        return

    samples = list(samples_of(log, a, ends))
    used = [s for s in samples if not refits or distance(s) <= threshold]
    yield f"fit from {exactly(min(used).t)} to {exactly(max(used).t)} C: .*",
    for k in range(4):
        yield f"a{k} = {float(a[k]):.9e}",

    for t in turnovers(a):
        turn = "maximum" if a[2] + 3 * a[3] * (t - 25) < 0 else "minimum"
        is_swept = min(used).t <= t <= max(used).t
        where = "" if is_swept else ", outside the sweep"
        yield f"turnover at # C: {turn} of # ppm{where}", t, height(a, t)
    if not turnovers(a):
        yield "no turnover",

    rms = math.sqrt(sum(s.repeats * s.residual**2 for s in used) / count(used))
    largest = peak(used)
    yield f"residuals: rms # ppm, largest # ppm at offset {largest.offset}", rms, largest.residual
    if refits:
        yield f"refit: {count(used):,} samples used, {count(samples) - count(used):,} left out",

    spans = spans_of(samples, threshold)
    dips = [span for span in spans if span[-1].t - span[0].t <= 5]
    too_wide = [span for span in spans if span not in dips]
    if gap is not None:
        dips = joined(dips, samples, threshold, gap)
    yield rf"{len(dips)} activity dips? \(.*\)",
    names = [f"dip {n + 1}" for n in range(len(dips))] + ["too wide for a dip"] * len(spans)
    for name, span in zip(names, dips + too_wide):
        extent = f"{exactly(span[0].t)} to {exactly(span[-1].t)}"
        top = peak(span)
        yield f"{name}: {extent} C, {count(span):,} samples?, peak # ppm at offset {top.offset}", top.residual

    in_dips = sum(map(count, dips))
    elsewhere = count(s for s in samples if distance(s) > threshold) - in_dips
    yield f"samples past the threshold: {in_dips:,} in dips, {elsewhere:,} elsewhere",
