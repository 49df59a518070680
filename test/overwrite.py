#!/usr/bin/env python3
"""Overwrites a piece with `cp -p` after a prune has read it, on a real disk with real timestamps."""
import os
import signal
import subprocess
import time
from pathlib import Path

from helpers import Sparse, add_run, bytes_in, digest_of_zeros, program


def has_open(process, file):
    try:
        return any(os.path.samefile(link, file) for link in Path(f"/proc/{process.pid}/fd").iterdir())
    except FileNotFoundError:
        return False


add_run(Path("sims/a"), [1, 2], pieces=lambda _: {"p0": b"a" * 1000})

# Run b is read after run a, and its sparse piece takes long enough to catch the prune there.
add_run(Path("sims/b"), [1], pieces=lambda _: {"p0": Sparse(10**9, digest_of_zeros(1))})
older, newer, slow = Path("sims/a/t1"), Path("sims/a/t2"), Path("sims/b/t1")

other = Path("other")
other.write_bytes(b"b" * 1000)
subprocess.run(["touch", "-r", newer / "p0", other], check=True)

# The budget has no room for both of run a's checkpoints.
budget = bytes_in(Path("sims"), "*/*/*") - 1
command = [program, "prune", "sims", "--budget", str(budget), "a@2"]
prune = subprocess.Popen(command, stdout=subprocess.PIPE, stderr=subprocess.STDOUT, text=True)
while not has_open(prune, slow / "p0"):
    assert prune.poll() is None, "the prune ended before it was seen reading run b"
    time.sleep(0.001)

prune.send_signal(signal.SIGSTOP)
try:
    subprocess.run(["cp", "-p", other, newer / "p0"], check=True)
finally:
    prune.send_signal(signal.SIGCONT)

output, _ = prune.communicate(timeout=120)
assert (older / "p0").exists(), output
assert prune.returncode == 1 and "the budget is too small" in output, output
