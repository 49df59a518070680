#!/usr/bin/env python3
"""Prunes a large family with the built program, and checks what's left on the disk.

Usage: large.py [RUNS CHECKPOINTS_PER_RUN WANTED_MOMENTS]
"""
import hashlib
import json
import os
import random
import subprocess
import sys
import time
from pathlib import Path

run_count, per_run, wanted_count = map(int, sys.argv[1:] or [10, 300, 300])
rng = random.Random(1)
family = Path("sims")


def add_checkpoint(folder, moment):
    """Writes the manifest as a simulation might, without the seal command."""
    folder.mkdir()
    pieces = []
    for name in ["p0", "p1"]:
        data = rng.randbytes(rng.randrange(500, 1500))
        (folder / name).write_bytes(data)
        pieces.append({"name": name, "size": len(data), "sha256": hashlib.sha256(data).hexdigest()})
    (folder / "checkpoint.json").write_text(json.dumps({"time": moment, "pieces": pieces}))


def bytes_used():
    return sum(file.stat().st_size for file in family.glob("*/*/*"))


# Each run branches from the middle of the one before, so that histories are long.
must_stay = []
for number in range(run_count):
    run = family / f"r{number}"
    run.mkdir(parents=True)
    start = number * (per_run // 2)
    times = range(start, start + per_run)
    (run / "costs.txt").write_text("".join(f"{t} {t ** 3 / 1000}\n" for t in times))
    for t in times:
        add_checkpoint(run / f"t{t}", t)
    must_stay.append(f"r{number}/t{times[-1]}")
    if number > 0:
        must_stay.append(f"r{number - 1}/t{start}")
        (run / "parent.txt").write_text(must_stay[-1])

wanted = []
for _ in range(wanted_count):
    number = rng.randrange(run_count)
    wanted.append(f"r{number}@{number * (per_run // 2) + rng.randrange(per_run - 1)}.5")


def prune(budget):
    began = time.monotonic()
    command = [os.environ["PROGRAM"], "prune", family, "--budget", str(budget), *wanted]
    report = subprocess.run(command, check=True, stdout=subprocess.PIPE, text=True).stdout
    _, restarts, summary = report.split("\n\n")
    print(f"{time.monotonic() - began:.1f} s: {summary}", end="")

    restart_points = [line.split()[1] for line in restarts.splitlines()[1:]]
    assert len(restart_points) == wanted_count
    assert all((family / path / "p1").exists() for path in must_stay + restart_points)
    assert budget - 3500 < bytes_used() <= budget
    assert not list(family.glob("*/.removing-*"))


# First there's room to spare, and then too little for each moment to have its own checkpoint.
prune(bytes_used() * 9 // 10)
prune((len(must_stay) + wanted_count // 3) * 2300)
