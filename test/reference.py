#!/usr/bin/env python3
"""Compares the built program with answers that Python works out by other methods."""
import os
import random
import re
import subprocess
from decimal import MAX_EMAX, MIN_EMIN, Decimal, getcontext
from fractions import Fraction
from math import comb

getcontext().prec = 400
getcontext().Emax, getcontext().Emin = MAX_EMAX, MIN_EMIN
rng = random.Random(1)


def pool(count, prefix, alphabet, length, prevented):
    duplicates = "prevented" if prevented else "possible"
    return f"count={count} prefix={prefix} alphabet={alphabet} length={length} duplicates={duplicates}"


def check(pools, no_clash, is_tight):
    text = "".join(f"pool{index} {line}\n" for index, line in enumerate(pools))
    run = subprocess.run([os.environ["PROGRAM"]], input=text, text=True, capture_output=True, check=True)
    totals = run.stdout.split("All pools")[1]
    for label, truth in [("chance of a clash", 1 - no_clash), ("chance of no clash", no_clash)]:
        low, high = map(Decimal, re.search(label + r" +(\S+) +(\S+)", totals).groups())
        assert low <= truth <= high, (text, label, low, high, float(truth))
        assert not is_tight or high - low <= high * Decimal("2.1e-9"), (text, label, low, high)


def power_sums(n, highest):
    """Returns the sum of k^p over 0 <= k < n, for each p up to highest."""
    sums = [n]
    for p in range(1, highest + 1):
        sums.append((n ** (p + 1) - sum(comb(p + 1, j) * sums[j] for j in range(p))) // (p + 1))
    return sums


def hazard(size, taken, count):
    """Adds up -ln(1 - k / size) over the draws, by its Taylor series and exact sums of powers."""
    before, after = power_sums(taken, 60), power_sums(taken + count, 60)
    return sum(Decimal(after[p] - before[p]) / (p * size**p) for p in range(1, 61))


def billions_in_nested_spaces():
    """Two disjoint pools lie inside a third. None fills more than a tenth of its space."""
    length = rng.randint(10, 24) if rng.random() < 0.7 else rng.randint(25, 100)
    counts = [rng.randint(2, 10 ** rng.randint(1, 12) + 1) % (16 ** (length - 1) // 10) + 2 for _ in range(3)]
    shapes = [("a", length - 1, 0), ("b", length - 1, 0), ("", length, counts[0] + counts[1])]
    pools, total = [], Decimal(0)
    for count, (prefix, random_length, taken) in zip(counts, shapes):
        prevented = rng.random() < 0.5
        pools.append(pool(count, prefix, "hex", random_length, prevented))
        total += hazard(16**random_length, taken, count)
        if prevented:
            total -= hazard(16**random_length, 0, count)
    rng.shuffle(pools)
    check(pools, (-total).exp(), is_tight=True)


def hundreds_in_partly_overlapping_spaces():
    """The outer two pools are disjoint, and each shares a part of the middle one's space."""
    length = rng.randint(2, 4)
    alphabets = [("[a-h]", 8), ("[e-p]", 12), ("[k-z]", 16)]
    sizes = [size**length for _, size in alphabets]
    counts = [rng.randint(1, min(size, rng.choice([3, 30, 100]))) for size in sizes]
    left_part, right_part = 4**length, 6**length

    def avoids(side, taken):
        return comb(sizes[side] - taken, counts[side])

    # Go through how many of the middle pool's identifiers are in each shared part.
    ways = sum(
        comb(left_part, left) * comb(right_part, right)
        * comb(sizes[1] - left_part - right_part, counts[1] - left - right)
        * avoids(0, left) * avoids(2, right)
        for left in range(min(counts[1], left_part) + 1)
        for right in range(min(counts[1] - left, right_part) + 1)
    )
    outcomes = comb(sizes[0], counts[0]) * comb(sizes[1], counts[1]) * comb(sizes[2], counts[2])
    pools = [pool(count, "", name, length, True) for count, (name, _) in zip(counts, alphabets)]
    check(pools, Fraction(ways, outcomes), is_tight=False)


for _ in range(200):
    billions_in_nested_spaces()
    hundreds_in_partly_overlapping_spaces()
