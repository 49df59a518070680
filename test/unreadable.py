#!/usr/bin/env python3
"""Prunes families that hold somebody else's unreadable files, which the simulated disk can't show.

It takes root to give a file away. The program then runs without the right to override modes.
"""
import os
import random
import shutil
import subprocess
import sys
from pathlib import Path

from helpers import add_run, attempt

bound_by_modes = ["setpriv", "--bounding-set=-dac_override,-dac_read_search"]


def add_base(family, count):
    add_run(Path(family, "base"), range(count), pieces=lambda _: {"p": bytes(1000)})


def give_away(path):
    os.chown(path, 12345, -1)
    path.chmod(0o700)


def run_bound(*arguments):
    return attempt(*arguments, limit=60, wrapper=bound_by_modes)


def check_prunes_as_planned(family, *arguments):
    plan = run_bound("plan", family, *arguments)
    prune = run_bound("prune", family, *arguments)
    assert plan.exit_code == 0, plan.errors
    assert (prune.exit_code, prune.errors, prune.report) == (0, "", plan.report), prune.errors
    assert {str(path.relative_to(family)) for path in family.glob("*/t*")} == set(plan.kept())


def can_hide_files():
    if os.geteuid() != 0 or not shutil.which("setpriv"):
        return False
    probe = Path("probe")
    probe.touch()
    try:
        give_away(probe)
    except OSError:
        return False
    return subprocess.run([*bound_by_modes, "test", "!", "-r", probe]).returncode == 0


if not can_hide_files():
    Path(os.environ["SKIP_FILE"]).write_text("it takes root and setpriv to make an unreadable file")
    sys.exit()

add_base("piece", 6)
give_away(Path("piece/base/t1/p"))
check_prunes_as_planned(Path("piece"), "2.5k", "--quick", "base@2.5")

add_base("log", 6)
Path("log/base/run.log").touch()
give_away(Path("log/base/run.log"))
check_prunes_as_planned(Path("log"), "2.5k", "base@2.5")

# Whichever files a plan gets by without, the prune does too. Small and large runs are synced in
# different ways. A piece that the plan does need stops both, and is named.
rng = random.Random(1)
for number in range(60):
    family = Path(f"drawn{number}")
    run, count = family / "base", rng.choice([3, 4, 6, 10, 11, 40])
    add_base(family, count)
    (family / "hot").mkdir()
    (family / "hot/parent.txt").write_text(f"base/t{rng.randrange(count)}")
    others = [family / "README", family / "hot/log", run / "log", run / ".plots/a", run / "t99/p"]
    for path in others:
        path.parent.mkdir(exist_ok=True)
        path.touch()
    damaged = run / f"t{rng.randrange(1, count)}/p"
    damaged.write_bytes(b"short")

    arguments = [1200 * rng.randrange(4, count + 4), f"base@{rng.randrange(count)}"]
    pieces = {run / f"t{t}/p" for t in range(count)} - {damaged}
    needed = pieces
    if rng.random() < 0.7:
        arguments.append("--quick")
        restart_points = run_bound("plan", family, *arguments).restart_points()
        newest = max(pieces, key=lambda path: int(path.parent.name[1:]))
        needed = {newest, *(family / path / "p" for path in restart_points)}

    for path in [*others, run / ".plots", damaged, *sorted(pieces - needed)]:
        if rng.random() < 0.4:
            give_away(path)

    if rng.random() < 0.7:
        check_prunes_as_planned(family, *arguments)
    else:
        piece = rng.choice(sorted(needed))
        give_away(piece)
        prune = run_bound("prune", family, *arguments)
        assert (prune.exit_code, prune.errors) == (3, f"winnow: {piece}: access is denied\n"), prune
        assert len(list(run.glob("t*"))) == count + 1
