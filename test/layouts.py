#!/usr/bin/env python3
"""Checks that pools which don't overlap cost the built program little, whatever keeps them apart."""
import itertools
import random
import string

from harness import pool, run

rng = random.Random(1)
listings = {"[0-9]": string.digits, "[0-9a-f]": "0123456789abcdef", "[0-9a-z]": string.digits + string.ascii_lowercase}


def seconds_for(patterns, count, groups, *options):
    done = run([pool(count, pattern=each) for each in patterns], *options)
    assert done.output.count("Group ") == groups, patterns[0]
    return done.seconds


def suffixes():
    """Comparing every two of 10,000 pools would take tens of times as long as the rest of the work."""
    uuid = "[0-9a-f]{8}-[0-9a-f]{4}-4[0-9a-f]{3}-[89ab][0-9a-f]{3}-[0-9a-f]{12}"
    tags = [f"{index * 7919 % 10_000:04}" for index in range(10_000)]
    listed = ["".join(f"[{digit}{'abcdefghij'[int(digit)]}]" for digit in tag) for tag in tags]
    by_prefix = seconds_for([f"{tag}-{uuid}" for tag in tags], "4e9", len(tags))
    for endings in [tags, [f"{tag}-eu[0-9]" for tag in tags], listed]:
        seconds = seconds_for([f"{uuid}-{ending}" for ending in endings], "4e9", len(tags))
        assert seconds <= 5 * by_prefix + 0.5, (endings[0], seconds, by_prefix)


def some_layouts(listing, width):
    """Each layout has a place for a tenant's tag. Every two conflict at a position that no other one uses."""
    layouts = [[listing] * width for _ in range(rng.randint(2, 4))]
    tags_at = [rng.choice([0, 0, 10, 20]) for _ in layouts]
    tags_at[0], tags_at[1] = rng.sample([0, 10, 20], 2)
    free = [at for at in range(width) if at % 10 >= 5]
    rng.shuffle(free)
    for first, second in itertools.combinations(layouts, 2):
        at = free.pop()
        first[at], second[at] = rng.sample(rng.choice([["-", listing], ["[_~]", listing], ["0", "1"], ["[0-4]", "[5-9]"]]), 2)
    return ["".join(places[:at] + ["%s"] + places[at + 5:]) for places, at in zip(layouts, tags_at)]


def tags_anywhere(size):
    listing, width = rng.choice(list(listings)), 30
    layouts = some_layouts(listing, width)
    tags = set()
    while len(tags) < size // len(layouts):
        tags.add("".join(rng.choices(listings[listing], k=5)))
    patterns = [layout % tag for tag in sorted(tags) for layout in layouts]
    rng.shuffle(patterns)

    # It's timed against the same pools, each with a prefix of its own. An old pool may overlap them all.
    options, has_old = rng.choice([[], ["--ignore-case"]]), rng.random() < 0.3
    groups = 1 if has_old else len(patterns)
    prefixed = [f"{index:05}{each}" for index, each in enumerate(patterns)]
    by_prefix = seconds_for(prefixed + has_old * [f"[0-9a-z_~-]{{{width + 5}}}"], "1e6", groups, *options)
    seconds = seconds_for(patterns + has_old * [f"[0-9a-z_~-]{{{width}}}"], "1e6", groups, *options)
    assert seconds <= 3 * by_prefix + 0.5, (layouts, options, has_old, seconds, by_prefix)


suffixes()
for _ in range(10):
    tags_anywhere(16_000)
