#!/usr/bin/env python3
"""Checks that the time for a plan grows in step with the number of runs.

It compares two families of short runs, so the machine's speed doesn't matter. suite.py puts a limit
in seconds on one family of long runs.
"""
import random
from pathlib import Path

from helpers import add_run, rising, winnow

rng = random.Random(1)


def time_plans(count):
    """Half of the runs are branches, and some have a corrupt checkpoint for --quick to find."""
    family = Path(f"many{count}")
    for r in range(count):
        parent = (f"r{rng.choice([0, r - 1])}", 4) if r % 2 else None
        times = range(5, 11) if parent else range(6)
        add_run(family / f"r{r}", times, rising(1 + rng.random()), parent=parent)
        if r % 4 == 2:
            (family / f"r{r}/t5/p").write_bytes(b"x" * 1005)

    budget = count * 4800
    one_moment = winnow("plan", family, budget, "r0@2.5")
    (family / "wanted.txt").write_text("".join(f"r{r}@0..\n" for r in range(count)))
    everything = [winnow("plan", family, budget, *options) for options in [[], ["--quick"]]]
    return [result.cpu_seconds for result in [one_moment, *everything]]


# Six times the runs should take about six times as long, and would take 36 times if time grew with
# their square. The limit of 14 lies between the two, with room for noise.
few, many = time_plans(800), time_plans(6 * 800)
assert all(large < 14 * small + 0.5 for small, large in zip(few, many)), (few, many)
