#!/usr/bin/env python3
"""Checks whole summaries against the model in exact fractions, on logs where rounding would show."""
import random
import re
from collections import Counter
from fractions import Fraction

import model
from drawn_logs import crowded, far_pair, ragged, soak, stuck, ties, turning_at_an_end, with_dips
from least_squares import exact_fit
from program import HEADER, record, run

# How many logs of each kind are drawn.
DRAWS = {
    ties: 100,
    turning_at_an_end: 100,
    crowded: 200,
    stuck: 100,
    soak: 4,
    with_dips: 60,
    far_pair: 60,
    ragged: 40,
}


def is_right(line, text, *numbers):
    """A number has to be right to its last digit, or to the 15 that a 64-bit float holds."""
    match = re.fullmatch(text.replace("+", r"\+").replace("#", r"(-?\d+\.\d+)"), line)
    return match and all(
        abs(Fraction(shown) - Fraction(exact))
        <= Fraction(1, 2 * 10 ** len(shown.split(".")[1])) + abs(exact) / 10**15
        for shown, exact in zip(match.groups(), numbers)
    )


def mistake(log, threshold, ends=None, refits=False, gap=None):
    """Returns the first line of the summary that's wrong, if any is."""
    body = b"".join(record(t, ppm) * repeats for t, ppm, repeats in log)
    options = ["--summary", "--threshold", repr(threshold)]
    options += ["--refit"] * refits + (["--range", f"{ends[0]}:{ends[1]}"] if ends else [])
    options += ["--join", repr(gap)] if gap is not None else []
    result = run("-", *options, log=HEADER + body)
    lines = [" ".join(line.split()) for line in result.stdout.splitlines()[2:] if line]
    expected = list(model.summary(log, Fraction(threshold), ends, refits, gap))
    assert result.returncode == (1 if expected[-1][0].startswith("no fit") else 0), (log, result)
    for line, wanted in zip(lines, expected):
        if not is_right(line, *wanted):
            return f"got {line!r}, and not {wanted[0]!r} with {[float(x) for x in wanted[1:]]}"
    assert len(lines) == len(expected), lines


def thresholds(log, rng):
    """The default, and one that's at a sample's exact residual, and one that's just under it."""
    sample = rng.choice(list(model.samples_of(log, exact_fit(log))))
    at_edge, just_under = model.thresholds_around(sample.residual)
    return [1.0, at_edge] + ([just_under] if just_under else [])


def runs(kind, log, rng):
    """The threshold, the range, whether to refit and the gap to join within, for each run on a log."""
    if kind is ragged:
        yield 1.0, None, False, rng.choice([0.0, 0.25, 1.0, 9.0])
        yield 1.0, rng.choice([None, (-25, 55)]), True, rng.choice([0.5, 2.0, 9.0])
        return
    yield from ((threshold,) for threshold in thresholds(log, rng))
    yield 1.0, None, True
    if kind is with_dips:
        ends = sorted(int(rng.choice(log)[0]) for _ in range(2))
        yield 1.0, ends, False
        yield rng.choice([0.375, 1.0, 3.0]), rng.choice([ends, (-40, 85)]), True


rng = random.Random(1)
wrong = Counter()
for kind, draws in DRAWS.items():
    for _ in range(draws):
        rows = kind(rng)
        if not model.has_fit(rows):
            continue
        log = [(Fraction(t), Fraction(ppm), repeats) for t, ppm, repeats in rows]
        for options in runs(kind, log, rng):
            if found := mistake(log, *options):
                if not wrong[kind.__name__]:
                    print(f"{rows} with {options}: {found}")
                wrong[kind.__name__] += 1

assert not wrong, f"wrong summaries: {dict(wrong)}"
