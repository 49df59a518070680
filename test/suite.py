#!/usr/bin/env python3
"""Plans for a suite of separate runs, which has to take seconds."""
from pathlib import Path

from wide import add_run, plan

for r in range(400):
    add_run(Path(f"suite/r{r}"), range(100), (1000 + r) / 1000)

_, seconds, _ = plan("suite", "4.8M", *(f"r{r}@0.." for r in range(400)))
assert seconds < 20
report, seconds, _ = plan("suite", "24M", "r0@50.5")
assert seconds < 15 and report.endswith("50.50 core-hours.\n")
