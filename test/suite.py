#!/usr/bin/env python3
"""Plans for a suite of 400 separate runs of 100 checkpoints, which has to take seconds.

scaling.py checks how the time grows with the number of runs.
"""
from pathlib import Path

from helpers import add_run, rising, winnow

for r in range(400):
    add_run(Path(f"suite/r{r}"), range(100), rising((1000 + r) / 1000))

everything = winnow("plan", "suite", "4.8M", *(f"r{r}@0.." for r in range(400)))
assert everything.cpu_seconds < 20
one_moment = winnow("plan", "suite", "24M", "r0@50.5")
assert one_moment.cpu_seconds < 15 and one_moment.summary().endswith("50.50 core-hours.")
