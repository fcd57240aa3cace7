"""How the scripts write a log, and run the built program."""
import os
import struct
import subprocess

HEADER = b"FCL1" + struct.pack("<II", 7, 10_000_000)


def record(t, ppm):
    """The temperature and the deviation are rounded to 16 bits."""
    return struct.pack("<eeH", ppm, t, 0)


def start(*arguments, **settings):
    """Starts the program, with a pipe for each stream unless the settings for Popen give another."""
    pipes = dict.fromkeys(["stdin", "stdout", "stderr"], subprocess.PIPE)
    return subprocess.Popen([os.environ["PROGRAM"], *arguments], **(pipes | settings))


def run(*arguments, log=b"", timeout=None, **settings):
    """Runs the program with a log on standard input. Returns its exit code and what it printed."""
    with start(*arguments, **settings) as process:
        try:
            out, error = process.communicate(log, timeout)
        finally:
            process.kill()
    return subprocess.CompletedProcess(arguments, process.returncode, out.decode(), error.decode())
