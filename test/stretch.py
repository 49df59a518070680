#!/usr/bin/env python3
"""Plans for a listed stretch over many checkpoints, at budgets from the least to the most.

Usage: stretch.py [CHECKPOINTS]
"""
import itertools
import random
import sys
from pathlib import Path

from helpers import add_run, bytes_in, winnow

count = int(sys.argv[1]) if sys.argv[1:] else 1000
last = count - 1
rng = random.Random(1)
run = Path("sims/base")

# Later steps cost far more, and the sizes vary.
spent = [0, *itertools.accumulate(rng.randrange(1, 10 + t * t) for t in range(last))]
contents = [rng.randbytes(rng.randrange(500, 1500)) for _ in range(count)]
add_run(run, range(count), lambda t: spent[t], lambda t: {"p": contents[t]})
sizes = [bytes_in(run, f"t{t}/*") for t in range(count)]
Path("sims/wanted.txt").write_text("base@0..\n")


def fewest_bytes(limit):
    """The least room in which no part costs more than `limit` hours."""
    best = [sizes[0]]
    for t in range(1, count):
        starts = (best[s] for s in range(t) if spent[t] - spent[s] <= limit)
        best.append(sizes[t] + min(starts, default=float("inf")))
    return best[last]


def check(command, budget):
    result = winnow(command, "sims", budget)
    assert command == "prune" or count > 1000 or result.wall_seconds < 5

    kept = [int(path.removeprefix("base/t")) for path in result.kept()]
    parts = list(zip(kept, kept[1:]))
    assert kept[0] == 0 and kept[-1] == last and sum(sizes[t] for t in kept) <= budget
    assert result.wanted_rows() == [
        [f"base@{start}..{end}", f"base/t{start}", f"{spent[end] - spent[start]}.00"]
        for start, end in parts
    ]
    assert fewest_bytes(max(spent[end] - spent[start] for start, end in parts) - 1) > budget
    return kept


check("plan", sizes[0] + sizes[last])
for thousandths in [4, 10, 30, 100, 300, 900, 1000]:
    check("plan", sum(sizes) * thousandths // 1000)

survivors = check("prune", sum(sizes) // 10)
assert {path.name for path in run.iterdir()} == {"costs.txt", *(f"t{t}" for t in survivors)}
assert Path("sims/wanted.txt").read_text() == "base@0..\n"
