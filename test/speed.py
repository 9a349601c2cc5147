#!/usr/bin/env python3
"""Checks that huge pools cost the built program about what small ones do."""
from harness import pool, run


def cpu_seconds(count, alphabet, lengths, *options):
    """Times 3,000 pools that have this count, in spaces from roomy to nearly full, and a plan for as many."""
    pools = [pool(count, prefix=f"{index}-", alphabet=alphabet, length=lengths[index % 8]) for index in range(3000)]
    return run(pools, "--growth", count, "--risk", "1e-9", "--alphabet", alphabet, *options).seconds


# A fuller space takes a few more terms of each series. Any work that grew with the count, even as
# its square root, would take thousands of times as long.
for shape in [("hex", range(16, 24)), ("base62", range(13, 21), "--ignore-case")]:
    hundreds = cpu_seconds("300", *shape)
    for count in ["4e9", "9e18"]:
        seconds = cpu_seconds(count, *shape)
        assert seconds <= 10 * hundreds + 0.5, (shape, count, seconds, hundreds)
