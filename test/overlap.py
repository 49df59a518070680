#!/usr/bin/env python3
"""Plans for entries that share much of their past, which has to take seconds."""
import random
from pathlib import Path

from helpers import add_run, rising, winnow

# The whole history of 100 branches, against the same moments with the shared part named once.
add_run(Path("sweep/base"), range(1000))
for b in range(100):
    add_run(Path(f"sweep/b{b}"), range(901, 921), rising((100 + b) / 100), parent=("base", 900))

once = winnow("plan", "sweep", "1M", "base@0..900", *(f"b{b}@900.." for b in range(100)))
for options in [[], ["--quick"]]:
    whole = winnow("plan", "sweep", "1M", *options, *(f"b{b}@0.." for b in range(100)))
    assert whole.kept() == once.kept() and whole.summary().endswith("14313.00 core-hours.")
    assert whole.cpu_seconds < 10 and whole.megabytes < 600

# However the entries overlap, what they share is paid for once. Each branch forks from anywhere in
# the run before it or in any other, and each entry begins anywhere in its run's past.
rng = random.Random(1)
for shape in ["nested", "scattered"]:
    add_run(Path(f"{shape}/r0"), range(600))
    times, entries = [range(600)], []
    for number in range(1, 80):
        parent = number - 1 if shape == "nested" else rng.choice([0, rng.randrange(number)])
        fork = rng.choice(times[parent][-100:])
        times.append(range(fork + 1, fork + 6))
        hours = rising(1 + rng.random())
        add_run(Path(f"{shape}/r{number}"), times[-1], hours, parent=(f"r{parent}", fork))
        for run in [number, number, rng.randrange(number)]:
            entries.append(f"r{run}@{rng.randrange(100) / 2}..")

    result = winnow("plan", shape, "400k", *entries)
    assert result.cpu_seconds < 5 and result.megabytes < 300
