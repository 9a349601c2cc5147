#!/usr/bin/env python3
"""Checks that the built program reads a description as other software would, or else refuses it."""
import itertools
import random
import re
import warnings

from harness import pool, run, run_on_text, total_bounds

warnings.simplefilter("ignore", FutureWarning)  # Python may give [[ and -- other meanings one day.
rng = random.Random(1)
printable = [chr(code) for code in range(ord("!"), ord("~") + 1)]


def matched_by(pattern):
    try:
        return {each for each in printable if re.fullmatch(pattern, each)}
    except re.error:
        return set()


def check_alphabet(alphabet, may_be_refused):
    """An alphabet has just the characters that it matches as a regular expression, and is printed as one."""
    done = run([pool(2, alphabet=alphabet, length=1)], exit_codes=(0, 2))
    if done.exit_code == 2:
        assert may_be_refused, alphabet
        return

    printed = re.search(r"(\S+)\{1\}", done.output)[1]
    size = round(1 / float(total_bounds(done, "matching pairs")[0]))
    assert matched_by(alphabet) == matched_by(printed), (alphabet, printed)
    assert len(matched_by(alphabet)) == size, (alphabet, size)


def check_lines(between):
    """Each line that Python sees is a pool in the report. Only odd line breaks may be refused."""
    settings = pool(1, alphabet="hex", length=2)
    text = f"a {settings} # old{between}b {settings}\n"
    done = run_on_text(text, exit_codes=(0, 2))
    if done.exit_code == 2:
        assert len(text.splitlines()) > 1 and between not in ("\n", "\r\n"), repr(between)
    else:
        assert done.output.count("duplicates possible") == len(text.splitlines()), repr(between)


line_breaks = [chr(code) for code in range(0x110000) if len(f"a{chr(code)}b".splitlines()) > 1]
for between in [*line_breaks, "\r\n", *map(chr, range(0x100)), *map(chr, range(0x2000, 0x2070))]:
    check_lines(between)
for size in (2, 3):
    for listing in itertools.product(r"ad0.-^\[]", repeat=size):
        check_alphabet(f"[{''.join(listing)}]", may_be_refused=True)
for _ in range(600):
    pieces = rng.choices([*"x_.-^\\[]", "a-f", "0-9", r"\-", r"\.", r"\\", r"\]", r"\w"], k=rng.randint(2, 5))
    check_alphabet(f"[{''.join(pieces)}]", may_be_refused=True)
for _ in range(200):
    members = rng.sample(printable, rng.randint(2, len(printable)))
    check_alphabet(f"[{re.escape(''.join(members))}]", may_be_refused=False)
