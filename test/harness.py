"""How the scripts describe pools, run the built program and read its figures."""
import os
import re
import resource
import subprocess
from collections import namedtuple

# `seconds` is the processor time that the program took.
Run = namedtuple("Run", "text exit_code output errors seconds")


def pool(count, prevented=False, **space):
    """Returns a pool's settings. Its space is a pattern, or an alphabet, a length and any prefix."""
    settings = {"count": count, **space, "duplicates": "prevented" if prevented else "possible"}
    return " ".join(f"{key}={value}" for key, value in settings.items())


def run(pools, *options, exit_codes=(0,)):
    """Names the pools p0, p1 and so on, and runs the program on them."""
    text = "".join(f"p{index} {settings}\n" for index, settings in enumerate(pools))
    return run_on_text(text, *options, exit_codes=exit_codes)


def run_on_text(text, *options, exit_codes=(0,)):
    before = resource.getrusage(resource.RUSAGE_CHILDREN).ru_utime
    done = subprocess.run([os.environ["PROGRAM"], *options], input=text.encode(), capture_output=True, timeout=60)
    seconds = resource.getrusage(resource.RUSAGE_CHILDREN).ru_utime - before
    assert done.returncode in exit_codes, (text, done)
    return Run(text, done.returncode, done.stdout.decode(), done.stderr.decode(), seconds)


def total_bounds(done, label):
    """Returns the two figures, as they're printed, of a row in the table for all pools."""
    return re.search(label + r" +(\S+) +(\S+)", done.output.split("All pools")[1]).groups()


def growth_bound(done):
    return re.search(r"new clash +at most (\S+)", done.output)[1]
