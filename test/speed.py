#!/usr/bin/env python3
"""Checks that huge pools cost the built program about what small ones do."""
import os
import resource
import subprocess


def cpu_seconds(count):
    """Times 3,000 pools that have this count, in spaces from roomy to nearly full, and a plan for as many."""
    text = "".join(
        f"p{index} count={count} prefix={index}- alphabet=hex length={16 + index % 8} duplicates=possible\n"
        for index in range(3000)
    )
    command = [os.environ["PROGRAM"], "--growth", count, "--risk", "1e-9", "--alphabet", "hex"]
    before = resource.getrusage(resource.RUSAGE_CHILDREN).ru_utime
    subprocess.run(command, input=text, text=True, stdout=subprocess.DEVNULL, check=True, timeout=60)
    return resource.getrusage(resource.RUSAGE_CHILDREN).ru_utime - before


# A fuller space takes a few more terms of each series. Any work that grew with the count, even as
# its square root, would take thousands of times as long.
hundreds = cpu_seconds("300")
for count in ["4e9", "9e18"]:
    seconds = cpu_seconds(count)
    assert seconds <= 10 * hundreds + 0.5, (count, seconds, hundreds)
