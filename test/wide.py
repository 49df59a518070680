"""Builds wide families for the scripts beside it, and times their plans."""
import functools
import hashlib
import json
import os
import subprocess

digest = functools.cache(lambda size: hashlib.sha256(bytes(size)).hexdigest())


def add_run(run, times, rate=1, parent=None):
    """`parent` is a run's name and a time. Later stretches cost more, and take more room."""
    run.mkdir(parents=True)
    costed = [*times]
    if parent:
        (run / "parent.txt").write_text("{}/t{}\n".format(*parent))
        costed.insert(0, parent[1])
    (run / "costs.txt").write_text("".join(f"{t} {t * t * rate}\n" for t in costed))
    for t in times:
        folder, size = run / f"t{t}", 1000 + t
        folder.mkdir()
        with open(folder / "p", "wb") as sparse:
            sparse.truncate(size)
        piece = {"name": "p", "size": size, "sha256": digest(size)}
        (folder / "checkpoint.json").write_text(json.dumps({"time": t, "pieces": [piece]}))


def plan(family, budget, *arguments):
    """Returns the report, the processor's seconds outside the kernel, and the peak megabytes."""
    command = [os.environ["PROGRAM"], "plan", family, "--budget", str(budget), *arguments]
    limited = ["timeout", "120", *command]
    with subprocess.Popen(limited, stdout=subprocess.PIPE, text=True) as process:
        report = process.stdout.read()
        _, status, usage = os.wait4(process.pid, 0)
        process.returncode = os.waitstatus_to_exitcode(status)
    assert process.returncode == 0, f"{family}: exit code {process.returncode}, where 124 is too slow"
    megabytes = usage.ru_maxrss // 1000
    print(f"{family}: {usage.ru_utime:.1f} s, {megabytes} MB: {report.splitlines()[-1]}")
    return report, usage.ru_utime, megabytes
