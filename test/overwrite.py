#!/usr/bin/env python3
"""Overwrites a piece with `cp -p` after a prune has read it, on a real disk with real timestamps."""
import os
import signal
import subprocess
import time
from pathlib import Path

program = os.environ["PROGRAM"]


def add_checkpoint(folder, moment):
    folder.mkdir(parents=True)
    (folder.parent / "costs.txt").write_text("0 0\n9 9\n")
    (folder / "p0").write_bytes(b"a" * 1000)
    subprocess.run([program, "seal", folder, "--time", str(moment), "--pieces", "1"], check=True)


def has_open(process, file):
    try:
        return any(os.path.samefile(link, file) for link in Path(f"/proc/{process.pid}/fd").iterdir())
    except FileNotFoundError:
        return False


older, newer, slow = Path("sims/a/t1"), Path("sims/a/t2"), Path("sims/b/t1")
add_checkpoint(older, 1)
add_checkpoint(newer, 2)

# Run b is read after run a, and its sparse piece takes long enough to catch the prune there.
add_checkpoint(slow, 1)
os.truncate(slow / "p0", 1_000_000_000)
manifest = slow / "checkpoint.json"
manifest.write_text(manifest.read_text().replace('"size": 1000', '"size": 1000000000'))

other = Path("other")
other.write_bytes(b"b" * 1000)
subprocess.run(["touch", "-r", newer / "p0", other], check=True)

# The budget has no room for both of run a's checkpoints.
budget = sum(file.stat().st_size for file in Path("sims").glob("*/*/*")) - 1
command = [program, "prune", "sims", "--budget", str(budget), "a@2"]
prune = subprocess.Popen(command, stdout=subprocess.PIPE, stderr=subprocess.STDOUT, text=True)
while not has_open(prune, slow / "p0"):
    assert prune.poll() is None, "the prune ended before it was seen reading run b"
    time.sleep(0.001)

prune.send_signal(signal.SIGSTOP)
try:
    subprocess.run(["cp", "-p", other, newer / "p0"], check=True)
finally:
    prune.send_signal(signal.SIGCONT)

output, _ = prune.communicate(timeout=120)
assert (older / "p0").exists(), output
assert prune.returncode == 1 and "the budget is too small" in output, output
