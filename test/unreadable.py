#!/usr/bin/env python3
"""Prunes families that hold somebody else's unreadable files, which the simulated disk can't show.

It takes root to give a file away. The program then runs without the right to override modes.
"""
import hashlib
import json
import os
import shutil
import subprocess
import sys
from pathlib import Path

bound_by_modes = ["setpriv", "--bounding-set=-dac_override,-dac_read_search"]


def add_run(run, count):
    for t in range(count):
        folder = run / f"t{t}"
        folder.mkdir(parents=True)
        (folder / "p").write_bytes(bytes(1000))
        piece = {"name": "p", "size": 1000, "sha256": hashlib.sha256(bytes(1000)).hexdigest()}
        (folder / "checkpoint.json").write_text(json.dumps({"time": t, "pieces": [piece]}))
    (run / "costs.txt").write_text("".join(f"{t} {t * t}\n" for t in range(count)))


def give_away(path):
    os.chown(path, 12345, -1)
    path.chmod(0o700)


def winnow(*arguments):
    command = [*bound_by_modes, os.environ["PROGRAM"], *map(str, arguments)]
    return subprocess.run(command, capture_output=True, text=True, timeout=60)


def check_prunes_as_planned(family, *arguments):
    plan = winnow("plan", family, *arguments)
    prune = winnow("prune", family, *arguments)
    assert plan.returncode == 0, plan.stderr
    assert (prune.returncode, prune.stderr, prune.stdout) == (0, "", plan.stdout), prune.stderr
    kept = {line.split()[1] for line in plan.stdout.splitlines() if line.startswith("keep")}
    assert {str(path.relative_to(family)) for path in family.glob("*/t*")} == kept


def can_hide_files():
    if os.geteuid() != 0 or not shutil.which("setpriv"):
        return False
    probe = Path("probe")
    probe.touch()
    try:
        give_away(probe)
    except OSError:
        return False
    return subprocess.run([*bound_by_modes, "test", "!", "-r", probe]).returncode == 0


if not can_hide_files():
    Path(os.environ["SKIP_FILE"]).write_text("it takes root and setpriv to make an unreadable file")
    sys.exit()

add_run(Path("piece/base"), 6)
give_away(Path("piece/base/t1/p"))
check_prunes_as_planned(Path("piece"), "--quick", "--budget", "2.5k", "base@2.5")

add_run(Path("log/base"), 6)
Path("log/base/run.log").touch()
give_away(Path("log/base/run.log"))
check_prunes_as_planned(Path("log"), "--budget", "2.5k", "base@2.5")
