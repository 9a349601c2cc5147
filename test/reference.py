#!/usr/bin/env python3
"""Compares the built program with answers that Python works out by other methods."""
import itertools
import random
import re
from collections import Counter
from decimal import MAX_EMAX, MIN_EMIN, Decimal, getcontext
from fractions import Fraction
from functools import cache
from math import comb, factorial, prod

from harness import growth_bound, pool, run, total_bounds

getcontext().prec = 400
getcontext().Emax, getcontext().Emin = MAX_EMAX, MIN_EMIN
rng = random.Random(1)


def check(pools, no_clash, is_tight):
    done = run(pools)
    for label, truth in [("chance of a clash", 1 - no_clash), ("chance of no clash", no_clash)]:
        low, high = map(Decimal, total_bounds(done, label))
        assert low <= truth <= high, (done.text, label, low, high, float(truth))
        assert not is_tight or high - low <= high * Decimal("2.1e-9"), (done.text, label, low, high)


@cache
def power_sums(n, highest):
    """Returns the sum of k^p over 0 <= k < n, for each p up to highest."""
    sums = [n]
    for p in range(1, highest + 1):
        sums.append((n ** (p + 1) - sum(comb(p + 1, j) * sums[j] for j in range(p))) // (p + 1))
    return sums


def hazard(size, taken, count):
    """Adds up -ln(1 - k / size) over the draws, by its Taylor series and exact sums of powers."""
    before, after = power_sums(taken, 60), power_sums(taken + count, 60)
    return sum(Decimal(after[p] - before[p]) / (p * size**p) for p in range(1, 61))


def billions_in_nested_spaces():
    """Two disjoint pools lie inside a third. None fills more than a tenth of its space."""
    length = rng.randint(10, 24) if rng.random() < 0.7 else rng.randint(25, 100)
    counts = [rng.randint(2, 10 ** rng.randint(1, 12) + 1) % (16 ** (length - 1) // 10) + 2 for _ in range(3)]
    shapes = [("a", length - 1, 0), ("b", length - 1, 0), ("", length, counts[0] + counts[1])]
    pools, total = [], Decimal(0)
    for count, (prefix, random_length, taken) in zip(counts, shapes):
        prevented = rng.random() < 0.5
        pools.append(pool(count, prevented, prefix=prefix, alphabet="hex", length=random_length))
        total += hazard(16**random_length, taken, count)
        if prevented:
            total -= hazard(16**random_length, 0, count)
    rng.shuffle(pools)
    check(pools, (-total).exp(), is_tight=True)


def hundreds_in_partly_overlapping_spaces():
    """The outer two pools are disjoint, and each shares a part of the middle one's space."""
    length = rng.randint(2, 4)
    alphabets = [("[a-h]", 8), ("[e-p]", 12), ("[k-z]", 16)]
    sizes = [size**length for _, size in alphabets]
    counts = [rng.randint(1, min(size, rng.choice([3, 30, 100]))) for size in sizes]
    left_part, right_part = 4**length, 6**length

    def avoids(side, taken):
        return comb(sizes[side] - taken, counts[side])

    # Go through how many of the middle pool's identifiers are in each shared part.
    ways = sum(
        comb(left_part, left) * comb(right_part, right)
        * comb(sizes[1] - left_part - right_part, counts[1] - left - right)
        * avoids(0, left) * avoids(2, right)
        for left in range(min(counts[1], left_part) + 1)
        for right in range(min(counts[1] - left, right_part) + 1)
    )
    outcomes = comb(sizes[0], counts[0]) * comb(sizes[1], counts[1]) * comb(sizes[2], counts[2])
    pools = [pool(count, prevented=True, prefix="", alphabet=name, length=length) for count, (name, _) in zip(counts, alphabets)]
    check(pools, Fraction(ways, outcomes), is_tight=False)


def a_few_beside_billions_that_partly_overlap():
    """The large pool may fill its space, and either space may be the smaller."""
    spaces, shared = rng.choice([([("hex", 16), ("base58", 58)], 15), ([("hex", 16), ("[0-9A-F]", 16)], 10)])
    (few_name, few_letters), (many_name, many_letters) = rng.sample(spaces, 2)
    length = rng.randint(8, 10)
    few_size, many_size, part = few_letters**length, many_letters**length, shared**length
    few, many = rng.randint(1, 40), rng.choice([many_size, many_size - rng.randint(1, 100), rng.randint(1, many_size)])
    no_clash = sum(
        Fraction(comb(part, inside) * comb(few_size - part, few - inside), comb(few_size, few))
        * Fraction(comb(many_size - many, inside), comb(many_size, inside))
        for inside in range(few + 1)
    )
    pools = [pool(count, prevented=True, prefix="", alphabet=name, length=length) for count, name in [(few, few_name), (many, many_name)]]
    check(pools, no_clash, is_tight=False)


def ways_without_a_clash(regions, counts):
    """Counts the ways to give each pool its own set of identifiers, as src/regions.tests explains."""
    sparing = {owners: {} for owners in regions}
    for drawn in itertools.product(*(range(count + 1) for count in counts)):
        fewer = [drawn[:i] + (drawn[i] - 1,) + drawn[i + 1:] for i in range(len(counts))]
        ways = 1
        if any(drawn):
            i = next(i for i, count in enumerate(drawn) if count)
            ways = sum(size * sparing[owners][fewer[i]] for owners, size in regions.items() if i in owners) // drawn[i]
        for owners, table in sparing.items():
            table[drawn] = ways - sum(table.get(fewer[i], 0) for i in owners)
    return ways


def spaces_that_all_partly_overlap():
    """Every two of three to five spaces share some identifiers, and neither holds the other."""
    most = rng.choice([[16, 16, 16], [60, 12, 4], [400, 3, 2], [7, 6, 6, 5], [40, 3, 3, 3], [4, 3, 3, 3, 3]])
    rng.shuffle(most)
    while True:
        width = rng.randint(1, 4)
        shapes = [(rng.choice(["", "", "a", "ab"])[: width - 1], rng.sample("abcdefg", rng.randint(2, 6))) for _ in most]
        spaces = [
            {prefix + "".join(rest) for rest in itertools.product(letters, repeat=width - len(prefix))}
            for prefix, letters in shapes
        ]
        if all(a & b and a - b for a, b in itertools.permutations(spaces, 2)):
            break

    pools, counts, outcomes = [], [], []
    for (prefix, letters), space, limit in zip(shapes, spaces, most):
        count, prevented = min(limit, rng.randint(1, len(space))), rng.random() < 0.7
        pools.append(pool(count, prevented, prefix=prefix, alphabet=f"[{''.join(letters)}]", length=width - len(prefix)))
        counts.append(count)
        outcomes.append(comb(len(space), count) if prevented else Fraction(len(space) ** count, factorial(count)))
    regions = Counter(tuple(i for i, space in enumerate(spaces) if each in space) for each in set.union(*spaces))
    check(pools, Fraction(ways_without_a_clash(regions, counts), prod(outcomes)), is_tight=False)


def growth_beside_existing_pools():
    """The advice is the shortest length whose true risk is low enough, and names each longer one whose isn't."""
    count, risk = rng.randint(10, 10 ** rng.randint(1, 10)), Decimal(rng.randint(10**11, 10**12)).scaleb(-rng.randint(15, 24))
    used = {length: min(rng.randint(1, 10 ** rng.randint(1, 18)), 16**length) for length in rng.sample(range(1, 30), 12)}

    def true_risk(length):
        taken = used.get(length, 0)
        # The series needs a sparse space. In a fuller one the risk is far above any that's asked for.
        return 1 if 10 * (taken + count) > 16**length else 1 - (-hazard(16**length, taken, count)).exp()

    pools = [pool(taken, prevented=True, prefix="id-", alphabet="hex", length=length) for length, taken in used.items()]
    done = run(pools, "--growth", str(count), "--risk", str(risk), "--alphabet", "hex", "--prefix", "id-")
    length = int(re.search(r"recommended length +(\d+),", done.output)[1])
    bound = Decimal(growth_bound(done))
    listed = re.search(r"to avoid +([\d, ]+) \(", done.output)
    missing = [each for each in range(1, 32) if true_risk(each) > risk]
    assert true_risk(length) <= bound <= risk, done
    assert bound <= true_risk(length) * Decimal("1.000000002"), done
    assert [*range(1, length), *map(int, listed[1].split(",") if listed else [])] == missing, done


def growth_beside_a_pool_of_repeats():
    """The bound is never below the true risk, nor above that of a pool that has all the identifiers it could."""
    length, count = rng.randint(1, 2), rng.randint(1, 20)
    letters, shared_letters = rng.choice([("[0-3]", 4), ("[d-h]", 3), ("[f-k]", 1)])
    old_size, shared = (ord(letters[3]) - ord(letters[1]) + 1) ** length, shared_letters**length
    prefix, issued = "0" * rng.randint(0, 8), rng.choice([old_size - 1, old_size, old_size + 1, rng.randint(1, 8 * old_size)])
    size = 16 ** (len(prefix) + length)

    # ways[k] counts the runs of old draws that have k different identifiers of the future format.
    ways = [1] + [0] * shared
    for _ in range(issued):
        ways = [ways[k] * (old_size - shared + k) + (k and ways[k - 1] * (shared - k + 1)) for k in range(shared + 1)]

    def risk(taken):
        return 1 - prod(Fraction(max(size - taken - drawn, 0), size) for drawn in range(count))

    truth = sum(many * risk(k) for k, many in enumerate(ways)) / old_size**issued
    future = f"--pattern=[0-9a-f]{{{len(prefix) + length}}}"
    done = run([pool(issued, prefix=prefix, alphabet=letters, length=length)], f"--growth={count}", "--risk=1", future)
    bound = Fraction(growth_bound(done))
    assert truth <= bound <= risk(shared) * Fraction("1.000000002"), (done, float(truth))


for _ in range(40):
    growth_beside_existing_pools()
for _ in range(200):
    billions_in_nested_spaces()
    hundreds_in_partly_overlapping_spaces()
    spaces_that_all_partly_overlap()
for _ in range(100):
    a_few_beside_billions_that_partly_overlap()
for _ in range(200):
    growth_beside_a_pool_of_repeats()
