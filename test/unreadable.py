#!/usr/bin/env python3
"""Prunes families that hold somebody else's unreadable files, which the simulated disk can't show.

It takes root to give a file away. The program then runs without the right to override modes.
"""
import hashlib
import json
import os
import random
import shutil
import subprocess
import sys
from pathlib import Path

bound_by_modes = ["setpriv", "--bounding-set=-dac_override,-dac_read_search"]


def add_run(run, count):
    for t in range(count):
        folder = run / f"t{t}"
        folder.mkdir(parents=True)
        (folder / "p").write_bytes(bytes(1000))
        piece = {"name": "p", "size": 1000, "sha256": hashlib.sha256(bytes(1000)).hexdigest()}
        (folder / "checkpoint.json").write_text(json.dumps({"time": t, "pieces": [piece]}))
    (run / "costs.txt").write_text("".join(f"{t} {t * t}\n" for t in range(count)))


def give_away(path):
    os.chown(path, 12345, -1)
    path.chmod(0o700)


def winnow(*arguments):
    command = [*bound_by_modes, os.environ["PROGRAM"], *map(str, arguments)]
    return subprocess.run(command, capture_output=True, text=True, timeout=60)


def check_prunes_as_planned(family, *arguments):
    plan = winnow("plan", family, *arguments)
    prune = winnow("prune", family, *arguments)
    assert plan.returncode == 0, plan.stderr
    assert (prune.returncode, prune.stderr, prune.stdout) == (0, "", plan.stdout), prune.stderr
    kept = {line.split()[1] for line in plan.stdout.splitlines() if line.startswith("keep")}
    assert {str(path.relative_to(family)) for path in family.glob("*/t*")} == kept


def can_hide_files():
    if os.geteuid() != 0 or not shutil.which("setpriv"):
        return False
    probe = Path("probe")
    probe.touch()
    try:
        give_away(probe)
    except OSError:
        return False
    return subprocess.run([*bound_by_modes, "test", "!", "-r", probe]).returncode == 0


if not can_hide_files():
    Path(os.environ["SKIP_FILE"]).write_text("it takes root and setpriv to make an unreadable file")
    sys.exit()

add_run(Path("piece/base"), 6)
give_away(Path("piece/base/t1/p"))
check_prunes_as_planned(Path("piece"), "--quick", "--budget", "2.5k", "base@2.5")

add_run(Path("log/base"), 6)
Path("log/base/run.log").touch()
give_away(Path("log/base/run.log"))
check_prunes_as_planned(Path("log"), "--budget", "2.5k", "base@2.5")

# Whichever files a plan gets by without, the prune does too. Small and large runs are synced in
# different ways. A piece that the plan does need stops both, and is named.
rng = random.Random(1)
for number in range(60):
    family = Path(f"drawn{number}")
    run, count = family / "base", rng.choice([3, 4, 6, 10, 11, 40])
    add_run(run, count)
    (family / "hot").mkdir()
    (family / "hot/parent.txt").write_text(f"base/t{rng.randrange(count)}")
    others = [family / "README", family / "hot/log", run / "log", run / ".plots/a", run / "t99/p"]
    for path in others:
        path.parent.mkdir(exist_ok=True)
        path.touch()
    damaged = run / f"t{rng.randrange(1, count)}/p"
    damaged.write_bytes(b"short")

    arguments = ["--budget", 1200 * rng.randrange(4, count + 4), f"base@{rng.randrange(count)}"]
    pieces = {run / f"t{t}/p" for t in range(count)} - {damaged}
    needed = pieces
    if rng.random() < 0.7:
        arguments.append("--quick")
        rows = [line.split() for line in winnow("plan", family, *arguments).stdout.splitlines()]
        newest = max(pieces, key=lambda path: int(path.parent.name[1:]))
        needed = {newest, *(family / row[1] / "p" for row in rows if row and "@" in row[0])}

    for path in [*others, run / ".plots", damaged, *sorted(pieces - needed)]:
        if rng.random() < 0.4:
            give_away(path)

    if rng.random() < 0.7:
        check_prunes_as_planned(family, *arguments)
    else:
        piece = rng.choice(sorted(needed))
        give_away(piece)
        prune = winnow("prune", family, *arguments)
        assert (prune.returncode, prune.stderr) == (3, f"winnow: {piece}: access is denied\n"), prune
        assert len(list(run.glob("t*"))) == count + 1
