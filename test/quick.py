#!/usr/bin/env python3
"""Plans and prunes with --quick, in families where reading too much or too often would never end.

Usage: quick.py [CHECKPOINTS]
"""
import hashlib
import json
import os
import subprocess
import sys
import time
from pathlib import Path

count = int(sys.argv[1]) if sys.argv[1:] else 3000
last = count - 1


def add_run(run, size_at):
    """Every manifest has the digest of one zero byte, so only pieces of that size are sound."""
    for t in range(count):
        folder = run / f"t{t}"
        folder.mkdir(parents=True)
        with open(folder / "p", "wb") as sparse:
            sparse.truncate(size_at(t))
        piece = {"name": "p", "size": size_at(t), "sha256": hashlib.sha256(b"\0").hexdigest()}
        (folder / "checkpoint.json").write_text(json.dumps({"time": t, "pieces": [piece]}))
    (run / "costs.txt").write_text(f"0 0\n{last} {last}\n")


def winnow(*arguments):
    began = time.monotonic()
    command = [os.environ["PROGRAM"], *arguments, "--budget", "300", f"base@{last - 1}"]
    report = subprocess.run(command, check=True, stdout=subprocess.PIPE, text=True, timeout=40).stdout
    print(f"{time.monotonic() - began:.1f} s: {report.splitlines()[-1]}")
    return report


# What goes is 100 GB for each checkpoint, and none of it may be read.
add_run(Path("huge/base"), lambda t: 1 if t >= last - 1 else 10**11)
report = winnow("plan", "huge", "--quick")
assert "damaged" not in report
assert winnow("prune", "huge", "--quick") == report
assert set(os.listdir("huge/base")) == {"costs.txt", f"t{last - 1}", f"t{last}"}

# Every restart point but the first turns out to be corrupt.
add_run(Path("corrupt/base"), lambda t: 1 if t in (0, last) else 2)
assert winnow("plan", "corrupt") == winnow("prune", "corrupt", "--quick")
assert set(os.listdir("corrupt/base")) == {"costs.txt", "t0", f"t{last}"}
