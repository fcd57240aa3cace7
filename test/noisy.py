#!/usr/bin/env python3
"""Times refits that take hundreds of rounds."""
from sweeps import check_summary, even_noise, log_of, refit

# This leaves room for a slow machine, but not for rounds that read every record.
SECONDS = 10

summary = refit(log_of(1_000_000, even_noise), SECONDS)
check_summary(summary, "589,290 samples used, 410,706 left out", "a096afaa64adc851")
