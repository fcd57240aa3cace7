#!/usr/bin/env python3
"""Times refits that take hundreds of rounds."""
import random
import re

from sweeps import at_cut, check_summary, even_noise, log_of, refit

# This leaves room for a slow machine, but not for rounds that read every record.
SECONDS = 10

summary = refit(log_of(1_000_000, even_noise), SECONDS)
check_summary(summary, "589,290 samples used, 410,706 left out", "a096afaa64adc851")


def kinds_of_noise(rng):
    """Each puts many samples near the threshold, which is 1 here, so the curve creeps."""
    width, gap, bias = rng.uniform(1.6, 1.8), rng.uniform(0.75, 0.8), rng.uniform(0.9, 1.1)
    yield "even", lambda _: rng.uniform(-width, width)
    yield "hysteresis", lambda part: (gap if part < 0.5 else -gap) + rng.gauss(0, 0.3)
    yield "lopsided", lambda _: rng.triangular(-3, 3, bias) / 6 + rng.uniform(-width, width)


def kinds_of_oven(rng):
    """Each gives the temperature some part of the way through the log, and has a time limit."""
    yield "up and down", lambda part: 85 - 250 * abs(part - 0.5), SECONDS
    yield "soak", lambda _: 25 if rng.random() < 0.5 else rng.uniform(-40, 85), SECONDS

    # This one has far more temperatures, and needs more rounds.
    yield "crowded at 0", lambda _: rng.choice([-40, 85]) * rng.random() ** 4, 25


def number(text):
    return int(text.replace(",", ""))


rng = random.Random(1)
for oven_name, oven, seconds in kinds_of_oven(rng):
    for noise_name, noise in kinds_of_noise(rng):
        threshold = rng.choice([0.25, 1, 30])
        print(f"{oven_name}, {noise_name}, threshold {threshold}")

        def sample(i, size, _):
            t = oven(i / size)
            return t, at_cut(t) + threshold * noise(i / size)

        summary = refit(log_of(1_000_000, sample), seconds, "-t", str(threshold))
        left_out = re.search(r"used, (\S+) left out", summary)[1]
        past = re.search(r"threshold: (\S+) in dips, (\S+) elsewhere", summary).groups()
        assert number(left_out) == sum(map(number, past)) > 100_000, summary[:999]
