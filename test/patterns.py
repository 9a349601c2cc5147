#!/usr/bin/env python3
"""Checks the built program's patterns against Python's regular expressions."""
import itertools
import random
import re
import warnings
from fractions import Fraction

from harness import growth_bound, pool, run, total_bounds

warnings.simplefilter("ignore", FutureWarning)  # Python may give [[ and -- other meanings one day.
rng = random.Random(1)


def one_of_each(patterns):
    return [pool(1, pattern=each) for each in patterns]


def printed(output):
    return [each for _, each in sorted(re.findall(r"^  (p\d) +1  (\S+)", output, re.M))]


def matches(pattern, candidates):
    return set(filter(re.compile(pattern).fullmatch, candidates))


def strings(characters, longest):
    return ["".join(each) for size in range(1, longest + 1) for each in itertools.product(characters, repeat=size)]


def odd_syntax(candidates):
    """A pattern is refused, or else is printed as one that matches the same strings and reads back."""
    pattern = "".join(rng.choices([*"a.-]{}[\\^|", r"\.", r"\-", r"\]", r"\{", "{1}", "{,1}", *["[a.]", r"[\]-]"] * 4], k=3))
    done = run(one_of_each([pattern]), exit_codes=(0, 2))
    if done.exit_code == 2:
        assert "pattern" in done.errors and not done.output, (pattern, done)
        return

    [shown] = printed(done.output)
    assert matches(pattern, candidates) == matches(shown, candidates) != set(), (pattern, shown)
    assert run(one_of_each([shown])).output == done.output, (pattern, shown)


def written(places):
    """Returns one of the many ways to write a pattern that has these characters at each place."""
    pattern = ""
    for characters, same in itertools.groupby(places):
        left = len(list(same))
        while left:
            taken = rng.randint(1, left)
            left -= taken
            if len(characters) == 1:
                pattern += rng.choice([characters, re.escape(characters)]) * taken
            else:
                listing = "[" + re.escape("".join(rng.sample(characters, len(characters)))) + "]"
                pattern += rng.choice([listing * taken, f"{listing}{{{taken}}}"])
    return pattern


def overlaps_and_spellings(candidates):
    """Groups, pairs and growth follow the strings that match, and no answer depends on the spelling."""
    shapes = [rng.choices(["a", "b", "-", "é", "ab", "ab", "b-", "ab-", "ab-"], k=3) for _ in range(rng.randint(3, 9))]
    for shape in shapes:
        shape.insert(rng.randint(0, 3), rng.choice(["ab", "b-", "ab-"]))
    spaces = [matches(written(shape), candidates) for shape in shapes]
    future, risk = spaces.pop(), rng.choice(["0", "0.03", "0.3"])

    def answer():
        *patterns, planned = map(written, shapes)
        return run(one_of_each(patterns), "--growth", "1", "--risk", risk, f"--pattern={planned}", exit_codes=(0, 1))

    done, again = answer(), answer()
    code, output = done.exit_code, done.output
    assert (again.exit_code, again.output) == (code, output), shapes
    assert [matches(each, candidates) for each in printed(output)] == spaces, output

    groups = [{index} for index in range(len(spaces))]
    for a, b in itertools.combinations(range(len(spaces)), 2):
        if spaces[a] & spaces[b]:
            joined = groups[a] | groups[b]
            groups = [joined if index in joined else group for index, group in enumerate(groups)]
    for listed in output.split("Group ")[1:]:
        members = set(map(int, re.findall(r"^  p(\d)", listed, re.M)))
        assert members == groups[min(members)], output

    pairs = sum(Fraction(len(a & b), len(a) * len(b)) for a, b in itertools.combinations(spaces, 2))
    low, high = map(Fraction, total_bounds(done, "between pools"))
    assert low <= pairs <= high <= pairs * Fraction("1.000000002"), output

    # The new identifier clashes unless each pool's is another.
    clash = 0
    for each in future:
        missed = Fraction(1)
        for space in spaces:
            missed *= 1 - Fraction(each in space, len(space))
        clash += (1 - missed) / len(future)
    bound = Fraction(growth_bound(done))
    assert clash <= bound and (bound == 0) == (clash == 0), output
    assert (code, output.split()[-1]) == ((0, "yes") if bound <= Fraction(risk) else (1, "no")), output


odd, plain = strings("a.-]{}[\\^|", 3), strings("ab-é", 4)
for _ in range(1000):
    odd_syntax(odd)
for _ in range(300):
    overlaps_and_spellings(plain)
