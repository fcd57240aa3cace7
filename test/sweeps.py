"""Long, noisy sweeps, and their refits, for the scripts that time those."""
import hashlib
import os
import random
import re
import resource
import struct
import subprocess


def at_cut(t):
    return 1e-4 * (t - 25) ** 3 - 0.27 * (t - 25)


def log_of(size, sample):
    """`sample(i, size, rng)` gives record i's temperature and deviation."""
    rng, log = random.Random(2), bytearray(b"FCL1" + struct.pack("<II", 7, 10_000_000))
    for i in range(size):
        t, ppm = sample(i, size, rng)
        log += struct.pack("<eeH", ppm, t, 0)
    return log


def even_noise(i, size, rng):
    t = -40 + 125 * i / size
    return t, at_cut(t) + rng.uniform(-1.7, 1.7)


def refit(log, seconds, *options):
    """Returns the summary. The limit is on processor time, which other scripts don't use up."""
    run = subprocess.run(
        [os.environ["PROGRAM"], "-", "--summary", "--refit", *options],
        input=log,
        capture_output=True,
        preexec_fn=lambda: resource.setrlimit(resource.RLIMIT_CPU, (seconds, seconds)),
    )
    assert run.returncode >= 0, f"the refit was stopped, with a limit of {seconds} s"
    assert run.returncode == 0, run.stderr
    return run.stdout.decode()


def check_summary(summary, usage, digest):
    """The digest is that of the summary, less any dropouts, from rounds that read every record."""
    summary = re.sub(r"dropout: .*\n", "", summary)
    assert f"\nrefit: {usage}\n" in summary, summary[:999]
    assert hashlib.sha256(summary.encode()).hexdigest().startswith(digest), summary[:999]
