#!/usr/bin/env python3
"""Prunes a large family with the built program, and checks what's left on the disk.

Usage: large.py [RUNS CHECKPOINTS_PER_RUN WANTED_MOMENTS]
"""
import random
import sys
from pathlib import Path

from helpers import add_run, bytes_in, winnow

run_count, per_run, wanted_count = map(int, sys.argv[1:] or [10, 300, 300])
rng = random.Random(1)
family = Path("sims")


def random_pieces(_):
    return {name: rng.randbytes(rng.randrange(500, 1500)) for name in ["p0", "p1"]}


def bytes_used():
    return bytes_in(family, "*/*/*")


# Each run branches from the middle of the one before, so that histories are long.
must_stay = []
for number in range(run_count):
    start = number * (per_run // 2)
    times = range(start, start + per_run)
    parent = (f"r{number - 1}", start) if number > 0 else None
    add_run(family / f"r{number}", times, lambda t: t**3 / 1000, random_pieces, parent)
    must_stay.append(f"r{number}/t{times[-1]}")
    if parent:
        must_stay.append(f"r{number - 1}/t{start}")

wanted = []
for _ in range(wanted_count):
    number = rng.randrange(run_count)
    wanted.append(f"r{number}@{number * (per_run // 2) + rng.randrange(per_run - 1)}.5")


def prune(budget):
    restart_points = winnow("prune", family, budget, *wanted).restart_points()
    assert len(restart_points) == wanted_count
    assert all((family / path / "p1").exists() for path in must_stay + restart_points)
    assert budget - 3500 < bytes_used() <= budget
    assert not list(family.glob("*/.removing-*"))


# First there's room to spare, and then too little for each moment to have its own checkpoint.
prune(bytes_used() * 9 // 10)
prune((len(must_stay) + wanted_count // 3) * 2300)
