#!/usr/bin/env python3
"""Checks that huge pools cost the built program about what small ones do, and suffixes what prefixes do."""
import os
import resource
import subprocess


def seconds_for(text, *options):
    before = resource.getrusage(resource.RUSAGE_CHILDREN).ru_utime
    command = [os.environ["PROGRAM"], *options]
    subprocess.run(command, input=text, text=True, stdout=subprocess.DEVNULL, check=True, timeout=60)
    return resource.getrusage(resource.RUSAGE_CHILDREN).ru_utime - before


def cpu_seconds(count, alphabet, lengths, *options):
    """Times 3,000 pools that have this count, in spaces from roomy to nearly full, and a plan for as many."""
    text = "".join(
        f"p{index} count={count} prefix={index}- alphabet={alphabet} length={lengths[index % 8]} duplicates=possible\n"
        for index in range(3000)
    )
    return seconds_for(text, "--growth", count, "--risk", "1e-9", "--alphabet", alphabet, *options)


def seconds_for_patterns(patterns):
    lines = (f"p{index} count=4e9 pattern={each} duplicates=possible\n" for index, each in enumerate(patterns))
    return seconds_for("".join(lines))


# A fuller space takes a few more terms of each series. Any work that grew with the count, even as
# its square root, would take thousands of times as long.
for shape in [("hex", range(16, 24)), ("base62", range(13, 21), "--ignore-case")]:
    hundreds = cpu_seconds("300", *shape)
    for count in ["4e9", "9e18"]:
        seconds = cpu_seconds(count, *shape)
        assert seconds <= 10 * hundreds + 0.5, (shape, count, seconds, hundreds)

# Comparing every two of 10,000 pools would take tens of times as long as the rest of the work.
uuid = "[0-9a-f]{8}-[0-9a-f]{4}-4[0-9a-f]{3}-[89ab][0-9a-f]{3}-[0-9a-f]{12}"
tags = [f"{index * 7919 % 10_000:04}" for index in range(10_000)]
listings = ["".join(f"[{digit}{'abcdefghij'[int(digit)]}]" for digit in tag) for tag in tags]
by_prefix = seconds_for_patterns(f"{tag}-{uuid}" for tag in tags)
for suffixes in [tags, [f"{tag}-eu[0-9]" for tag in tags], listings]:
    seconds = seconds_for_patterns(f"{uuid}-{suffix}" for suffix in suffixes)
    assert seconds <= 5 * by_prefix + 0.5, (suffixes[0], seconds, by_prefix)
