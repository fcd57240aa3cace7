"""The AT-cut curve, and long, noisy sweeps of it for the scripts that time their refits."""
import hashlib
import random
import re
import resource

from program import HEADER, record, run


def at_cut(t, inflection=25):
    """A typical AT cut's deviation in ppm. It turns over 30 °C on each side of its inflection."""
    return 1e-4 * (t - inflection) ** 3 - 0.27 * (t - inflection)


def log_of(size, sample):
    """`sample(i, size, rng)` gives record i's temperature and deviation."""
    rng, log = random.Random(2), bytearray(HEADER)
    for i in range(size):
        log += record(*sample(i, size, rng))
    return log


def even_noise(i, size, rng):
    t = -40 + 125 * i / size
    return t, at_cut(t) + rng.uniform(-1.7, 1.7)


def refit(log, seconds, *options):
    """Returns the summary. The limit is on processor time, which other scripts don't use up."""
    def limit_time():
        resource.setrlimit(resource.RLIMIT_CPU, (seconds, seconds))

    result = run("-", "--summary", "--refit", *options, log=log, preexec_fn=limit_time)
    assert result.returncode >= 0, f"the refit was stopped, with a limit of {seconds} s"
    assert result.returncode == 0, result.stderr
    return result.stdout


def check_summary(summary, usage, digest):
    """The digest is that of the summary, less any dropouts, from rounds that read every record."""
    summary = re.sub(r"dropout: .*\n", "", summary)
    assert f"\nrefit: {usage}\n" in summary, summary[:999]
    assert hashlib.sha256(summary.encode()).hexdigest().startswith(digest), summary[:999]
