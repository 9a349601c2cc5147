#!/usr/bin/env python3
"""Compares the built program's --ignore-case with exact counts, and with pools retyped in one case."""
import itertools
import random
import re
import string
from collections import Counter, namedtuple
from fractions import Fraction
from math import comb, factorial, prod

from harness import growth_bound, pool, run, total_bounds

rng = random.Random(1)
base62 = string.digits + string.ascii_letters
base58 = "".join(each for each in base62 if each not in "0OIl")

# `places` has the characters that each position can have.
Pool = namedtuple("Pool", "places count prevented")


def pattern(places):
    return "".join(f"[{each}]" if len(each) > 1 else each for each in places)


def size(places):
    return prod(map(len, places))


def described(pools):
    return [pool(count, prevented, pattern=pattern(places)) for places, count, prevented in pools]


def keys_by_spellings(pools):
    """Counts the keys of the database by how many spellings of them each pool has."""
    found = Counter({(1,) * len(pools): 1})
    for places in zip(*(each.places for each in pools), strict=True):
        here = Counter(tuple(place.lower().count(key) for place in places) for key in set("".join(places).lower()))
        before, found = found, Counter()
        for (first, m), (second, n) in itertools.product(before.items(), here.items()):
            found[tuple(a * b for a, b in zip(first, second))] += m * n
    return found


def chance_of_no_clash(pools):
    """Counts as src/regions.tests does, except that a pool can use a key in any of its spellings."""
    keys = keys_by_spellings(pools)
    sparing = {spellings: {} for spellings in keys}
    for drawn in itertools.product(*(range(each.count + 1) for each in pools)):
        fewer = [drawn[:i] + (drawn[i] - 1,) + drawn[i + 1:] for i in range(len(pools))]
        ways = 1
        if any(drawn):
            i = next(i for i, count in enumerate(drawn) if count)
            ways = sum(many * spellings[i] * sparing[spellings][fewer[i]] for spellings, many in keys.items()) // drawn[i]
        for spellings, table in sparing.items():
            table[drawn] = ways - sum(each * table.get(earlier, 0) for each, earlier in zip(spellings, fewer))
    outcomes = (
        comb(size(places), count) if prevented else Fraction(size(places) ** count, factorial(count))
        for places, count, prevented in pools
    )
    return Fraction(ways, prod(outcomes))


def fullness(pools):
    """No key is expected to be used more often than this."""
    return sum(Fraction(each.count * max(keys_by_spellings([each]))[0], size(each.places)) for each in pools)


def check(pools):
    """Returns how far apart the bounds on the chance of a clash are, as a share of the upper one."""
    done, no_clash = run(described(pools), "--ignore-case"), chance_of_no_clash(pools)
    for label, truth in [("chance of no clash", no_clash), ("chance of a clash", 1 - no_clash)]:
        low, high = map(Fraction, total_bounds(done, label))
        assert low <= truth <= high, (done, float(truth))
    assert (low == 0) == (high == 0) == (truth == 0), done
    return high and 1 - low / high


def odd_places(width):
    places = ["".join(rng.sample("aAbBcC01", rng.choice([1, 2, 3, 4, 6, 8]))) for _ in range(width - 1)]
    places.insert(rng.randrange(width), "".join(rng.sample("aAbBcC01", rng.randint(2, 8))))
    return places


def usual_places(width):
    prefix = rng.choice(["", "", "", "a", "A", "B7"])[: width - 1]
    alphabet = rng.choice([base62, base62, base58, string.ascii_letters, "0123456789ABCDEF", string.digits])
    return [*prefix, *[alphabet] * (width - len(prefix))]


def some_pools(places_of, width):
    limits = rng.choice([[300], [60, 6], [20, 20], [150, 1], [7, 6, 5], [30, 2, 2], [3, 3, 2, 2]])
    shapes = [places_of(width) for _ in limits]
    if rng.random() < 0.3:
        shapes[-1] = [each.swapcase() for each in shapes[0]]
    return [
        Pool(places, rng.randint(1, min(size(places), rng.choice([3, limit, limit]), limit)), rng.random() < 0.6)
        for places, limit in zip(shapes, limits)
    ]


def crowded_spaces():
    check(some_pools(odd_places, rng.randint(1, 5)))


def usual_alphabets():
    """The bounds are apart by no more than a few times the spaces' fullness."""
    pools = some_pools(usual_places, rng.choice([1, 2, 3, 4, 6, 8, 12]))
    assert check(pools) <= 8 * fullness(pools) + Fraction("2.1e-9"), pools


def growth():
    """The old pool can't clash with itself, so any clash is a new one."""
    places_of, width = rng.choice([(odd_places, rng.randint(1, 5)), (usual_places, rng.randint(1, 9))])
    places = ["".join({each.lower(): each for each in place}.values()) for place in places_of(width)]
    if size(places) == 1:
        return
    old = Pool(places, rng.randint(0, min(size(places), 40)), True)
    new = Pool(places_of(width), rng.randint(1, rng.choice([3, 30])), False)
    done = run(described([old]), "--ignore-case", f"--growth={new.count}", "--risk=1", f"--pattern={pattern(new.places)}")
    bound, truth = Fraction(growth_bound(done)), 1 - chance_of_no_clash([old, new])
    assert truth <= bound <= truth * (1 + 8 * fullness([old, new]) + Fraction("2.1e-9")), (done, float(truth))


def retyped_in_one_case():
    """Where that can be done, it gives the same groups, figures and advice."""
    def places():
        return [rng.choice(["a", "A", "b", "0", "ab", "AB", "aB0", "Bc"]) for _ in range(2)] + [rng.choice(["ab", "Ab"])] * rng.choice([9, 10])

    def answer(pools, future, *options):
        done = run(described(pools), *options, "--growth=3", "--risk=0.01", f"--pattern={pattern(future)}{{n}}", exit_codes=(0, 1))
        return re.sub(r"\S*\[\S+ *", "", done.output)

    pools, future = [Pool(places(), rng.randint(0, 200), rng.random() < 0.5) for _ in range(6)], places()[:3]
    retyped = [each._replace(places=[place.lower() for place in each.places]) for each in pools]
    expected = "Upper and lower case count as the same.\n\n" + answer(retyped, [each.lower() for each in future])
    assert answer(pools, future, "--ignore-case") == expected, pools


for _ in range(300):
    crowded_spaces()
    usual_alphabets()
    growth()
    retyped_in_one_case()
