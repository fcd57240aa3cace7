#!/usr/bin/env python3
"""Times the long refits that README.md names. Making their logs takes a minute, so the gate doesn't
run this. Run it as: stet build -o tmp/fclog && PROGRAM=tmp/fclog slow/refits.py
"""
import pathlib
import sys
import time

sys.path.append(str(pathlib.Path(__file__).parent.parent / "test"))
from sweeps import at_cut, check_summary, even_noise, log_of, refit


def hysteresis(i, size, rng):
    t = -40 + 250 * min(i, size - i) / size
    return t, at_cut(t) + ((0.8 if 2 * i < size else -0.8) + rng.gauss(0, 0.3))


for sample, size, usage, digest in [
    (even_noise, 5_000_000, "2,942,297 samples used, 2,057,663 left out", "4c9f342a7f3c6c2b"),
    (even_noise, 20_000_000, "11,766,748 samples used, 8,233,096 left out", "dae8ba7f564dbf44"),
    (hysteresis, 20_000_000, "11,580,835 samples used, 8,418,996 left out", "279634e71bad0970"),
]:
    log = log_of(size, sample)
    started = time.monotonic()
    summary = refit(log, 40)
    print(f"{sample.__name__}, {size:,} records: {time.monotonic() - started:.1f} s")
    check_summary(summary, usage, digest)
