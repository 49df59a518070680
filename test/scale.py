#!/usr/bin/env python3
"""Plans for families that are wide and not long, which have to take seconds."""
import functools
import hashlib
import json
import os
import random
import subprocess
from pathlib import Path

digest = functools.cache(lambda size: hashlib.sha256(bytes(size)).hexdigest())


def add_run(run, times, rate=1, parent=None):
    """`parent` is a run's name and a time. Later stretches cost more, and take more room."""
    run.mkdir(parents=True)
    costed = [*times]
    if parent:
        (run / "parent.txt").write_text("{}/t{}\n".format(*parent))
        costed.insert(0, parent[1])
    (run / "costs.txt").write_text("".join(f"{t} {t * t * rate}\n" for t in costed))
    for t in times:
        folder, size = run / f"t{t}", 1000 + t
        folder.mkdir()
        with open(folder / "p", "wb") as sparse:
            sparse.truncate(size)
        piece = {"name": "p", "size": size, "sha256": digest(size)}
        (folder / "checkpoint.json").write_text(json.dumps({"time": t, "pieces": [piece]}))


def plan(family, budget, *arguments):
    """Returns the report, the processor's seconds outside the kernel, and the peak megabytes."""
    command = [os.environ["PROGRAM"], "plan", family, "--budget", str(budget), *arguments]
    limited = ["timeout", "40", *command]
    with subprocess.Popen(limited, stdout=subprocess.PIPE, text=True) as process:
        report = process.stdout.read()
        _, status, usage = os.wait4(process.pid, 0)
        process.returncode = os.waitstatus_to_exitcode(status)
    assert process.returncode == 0, f"{family}: exit code {process.returncode}, where 124 is too slow"
    megabytes = usage.ru_maxrss // 1000
    print(f"{family}: {usage.ru_utime:.1f} s, {megabytes} MB: {report.splitlines()[-1]}")
    return report, usage.ru_utime, megabytes


def survivors(report):
    return [line.split()[1] for line in report.splitlines() if line.startswith("keep")]


# The whole history of 100 branches, against the same moments with the shared part named once.
add_run(Path("sweep/base"), range(1000))
for b in range(100):
    add_run(Path(f"sweep/b{b}"), range(901, 921), (100 + b) / 100, ("base", 900))

once, _, _ = plan("sweep", "1M", "base@0..900", *(f"b{b}@900.." for b in range(100)))
for options in [[], ["--quick"]]:
    report, seconds, megabytes = plan("sweep", "1M", *options, *(f"b{b}@0.." for b in range(100)))
    assert survivors(report) == survivors(once) and report.endswith("14313.00 core-hours.\n")
    assert seconds < 10 and megabytes < 600

# However the entries overlap, what they share is paid for once. Each branch forks from anywhere in
# the run before it or in any other, and each entry begins anywhere in its run's past.
rng = random.Random(1)
for shape in ["nested", "scattered"]:
    add_run(Path(f"{shape}/r0"), range(600))
    times, entries = [range(600)], []
    for number in range(1, 80):
        parent = number - 1 if shape == "nested" else rng.choice([0, rng.randrange(number)])
        fork = rng.choice(times[parent][-100:])
        times.append(range(fork + 1, fork + 6))
        add_run(Path(f"{shape}/r{number}"), times[-1], 1 + rng.random(), (f"r{parent}", fork))
        for run in [number, number, rng.randrange(number)]:
            entries.append(f"r{run}@{rng.randrange(100) / 2}..")

    _, seconds, megabytes = plan(shape, "400k", *entries)
    assert seconds < 5 and megabytes < 300

# A suite of separate runs, with all of each wanted, and with just one moment.
for r in range(400):
    add_run(Path(f"suite/r{r}"), range(100), (1000 + r) / 1000)

_, seconds, _ = plan("suite", "4.8M", *(f"r{r}@0.." for r in range(400)))
assert seconds < 10
report, seconds, _ = plan("suite", "24M", "r0@50.5")
assert seconds < 5 and report.endswith("50.50 core-hours.\n")

# Whatever is asked, six times the runs take about six times as long, and not 36. Half of the runs
# are branches, and some have a corrupt checkpoint for --quick to come across.
timings = []
for count in [800, 4800]:
    family = Path(f"many{count}")
    for r in range(count):
        parent = (f"r{rng.choice([0, r - 1])}", 4) if r % 2 else None
        add_run(family / f"r{r}", range(5, 11) if parent else range(6), 1 + rng.random(), parent)
        if r % 4 == 2:
            (family / f"r{r}/t5/p").write_bytes(b"x" * 1005)

    budget = count * 4800
    one_moment = plan(family, budget, "r0@2.5")[1]
    (family / "wanted.txt").write_text("".join(f"r{r}@0..\n" for r in range(count)))
    timings.append([one_moment, plan(family, budget)[1], plan(family, budget, "--quick")[1]])

assert all(large < 14 * small + 0.5 for small, large in zip(*timings)), timings
