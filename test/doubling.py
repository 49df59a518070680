#!/usr/bin/env python3
"""Checks that the time for a plan grows in step with the number of runs."""
import random
from pathlib import Path

from wide import add_run, plan

# Whatever is asked, six times the runs take about six times as long, and not 36. Half of the runs
# are branches, and some have a corrupt checkpoint for --quick to come across.
rng = random.Random(1)
timings = []
for count in [800, 4800]:
    family = Path(f"many{count}")
    for r in range(count):
        parent = (f"r{rng.choice([0, r - 1])}", 4) if r % 2 else None
        add_run(family / f"r{r}", range(5, 11) if parent else range(6), 1 + rng.random(), parent)
        if r % 4 == 2:
            (family / f"r{r}/t5/p").write_bytes(b"x" * 1005)

    budget = count * 4800
    one_moment = plan(family, budget, "r0@2.5")[1]
    (family / "wanted.txt").write_text("".join(f"r{r}@0..\n" for r in range(count)))
    timings.append([one_moment, plan(family, budget)[1], plan(family, budget, "--quick")[1]])

assert all(large < 14 * small + 0.5 for small, large in zip(*timings)), timings
