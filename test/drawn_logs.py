"""Kinds of random log in which rounding would show.

Each returns a list of (temperature, deviation, repeats), all of which are kept.
"""
import struct

from sweeps import at_cut


def any_float(rng, low=0x400, high=0x7BFF):
    return struct.unpack("<e", struct.pack("<H", rng.choice([0, 0x8000]) | rng.randint(low, high)))[0]


def ties(rng):
    """Pairs that are equally far above and below a bent curve."""
    pairs = [(20 + 2 * i, rng.randint(-40, 40) / 4, rng.choice([-2, -1, 1, 2])) for i in range(4)]
    return [(t, middle + sign * away, 1) for t, middle, away in pairs for sign in (1, -1)]


def turning_at_an_end(rng):
    """A parabola or a cubic whose slope is 0 at its first or last sample."""
    start, step, size = rng.randint(-40, 60), rng.choice([1, 5, 10]), rng.randint(4, 9)
    end, square, cube = rng.choice([0, size - 1]), rng.randint(-8, 8), rng.randint(-1, 1)
    return [(start + step * i, (square + cube * (i - end)) * (i - end) ** 2 / 8, 1) for i in range(size)]


def crowded(rng):
    """Floats that crowd together, or lie at the ends of their range."""
    ranges = [(0x400, 0x7BFF), (0x400, 0x404), (0x7BF8, 0x7BFF), (0x4E40, 0x4E44)]
    return [
        (any_float(rng, *rng.choice(ranges)), any_float(rng, *rng.choice(ranges)), 1)
        for _ in range(rng.randint(4, 8))
    ]


def stuck(rng):
    """An oven that hardly moves, and one stray record."""
    start = rng.choice([-40, 25, 80])
    log = [(start + i / 16, 3 + rng.randint(-3, 3) / 512, 1) for i in range(rng.randint(3, 5))]
    return log + [(any_float(rng), any_float(rng), 1)]


def soak(rng):
    """Millions of readings at nearly one temperature, and a few over the rest of the sweep."""
    start = rng.randint(33, 63)
    log = [(start + i / 32, ppm, 1_000_000) for i, ppm in enumerate([2, -8, 12, -8, 2])]
    return log + [(t, rng.randint(-2, 2), 1) for t in (-40, rng.randint(-30, 20), 85)]


def with_dips(rng):
    """A noisy AT cut with a few dips and glitches, and maybe a stray temperature."""
    starts = [(rng.uniform(-45, 85), rng.choice([-300, -20, -3, 2, 40])) for _ in range(rng.randint(0, 3))]
    noise, log = rng.choice([0.05, 0.5, 1.5]), []
    for t in sorted(rng.choices(range(-40, 86), k=rng.randint(5, 60))):
        ppm = at_cut(t) + rng.gauss(0, noise)
        ppm += sum(depth for start, depth in starts if start < t < start + 6)
        log.append((t, round(ppm * 4) / 4 if abs(ppm) < 512 else round(ppm), rng.choice([1, 1, 1, 3])))
    return log + [(850, 1, 1)] * (rng.random() < 0.3)


def far_pair(rng):
    """Crowded samples, and two far ones that disagree. Without those, the curve there is huge."""
    start, far = rng.choice([2**-14, 2**-7, 1]), any_float(rng, 0x6000)
    log = [(start * (1 + i / 1024), rng.randint(-3, 3) / 8, 1) for i in range(rng.randint(4, 8))]
    return log + [(far, rng.randint(9, 999), 1), (far, -rng.randint(9, 999), 1)]


def ragged(rng):
    """A flat sweep in any order, with a stretch that jumps about and is sometimes on the curve."""
    start = rng.randint(-30, 60)
    log = [(t, 0, 3) for t in range(-40, 86, 15)]
    log += [(start + rng.randint(0, 40) / 4, rng.choice([-6, -4, -4, 0, 4, 4, 6]), 1) for _ in range(14)]
    return rng.sample(log, len(log))
