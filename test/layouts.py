#!/usr/bin/env python3
"""Checks that pools which don't overlap cost the built program little, whatever keeps them apart."""
import itertools
import os
import random
import resource
import string
import subprocess

rng = random.Random(1)
listings = {"[0-9]": string.digits, "[0-9a-f]": "0123456789abcdef", "[0-9a-z]": string.digits + string.ascii_lowercase}


def seconds_for(patterns, groups, options):
    text = "".join(f"p{index} count=1e6 pattern={each} duplicates=possible\n" for index, each in enumerate(patterns))
    before = resource.getrusage(resource.RUSAGE_CHILDREN).ru_utime
    done = subprocess.run([os.environ["PROGRAM"], *options], input=text, text=True, capture_output=True, check=True, timeout=60)
    assert done.stdout.count("Group ") == groups, patterns[0]
    return resource.getrusage(resource.RUSAGE_CHILDREN).ru_utime - before


def some_layouts(listing, width):
    """Each layout has a place for a tenant's tag. Every two conflict at a position that no other one uses."""
    layouts = [[listing] * width for _ in range(rng.randint(2, 4))]
    tags_at = [rng.choice([0, 0, 10, 20]) for _ in layouts]
    tags_at[0], tags_at[1] = rng.sample([0, 10, 20], 2)
    free = [at for at in range(width) if at % 10 >= 5]
    rng.shuffle(free)
    for first, second in itertools.combinations(layouts, 2):
        at = free.pop()
        first[at], second[at] = rng.sample(rng.choice([["-", listing], ["[_~]", listing], ["0", "1"], ["[0-4]", "[5-9]"]]), 2)
    return ["".join(places[:at] + ["%s"] + places[at + 5:]) for places, at in zip(layouts, tags_at)]


def check(size):
    listing, width = rng.choice(list(listings)), 30
    layouts = some_layouts(listing, width)
    tags = set()
    while len(tags) < size // len(layouts):
        tags.add("".join(rng.choices(listings[listing], k=5)))
    patterns = [layout % tag for tag in sorted(tags) for layout in layouts]
    rng.shuffle(patterns)

    # It's timed against the same pools, each with a prefix of its own. An old pool may overlap them all.
    options, has_old = rng.choice([[], ["--ignore-case"]]), rng.random() < 0.3
    groups = 1 if has_old else len(patterns)
    prefixed = [f"{index:05}{each}" for index, each in enumerate(patterns)]
    by_prefix = seconds_for(prefixed + has_old * [f"[0-9a-z_~-]{{{width + 5}}}"], groups, options)
    seconds = seconds_for(patterns + has_old * [f"[0-9a-z_~-]{{{width}}}"], groups, options)
    assert seconds <= 3 * by_prefix + 0.5, (layouts, options, has_old, seconds, by_prefix)


for _ in range(10):
    check(16_000)
