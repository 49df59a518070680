"""Builds families for the scripts beside it, runs the built program, and splits its report."""
import dataclasses
import functools
import hashlib
import json
import os
import subprocess
import tempfile
import time

program = os.environ["PROGRAM"]


@functools.cache
def digest_of_zeros(size):
    return hashlib.sha256(bytes(size)).hexdigest()


@dataclasses.dataclass
class Sparse:
    """A piece of zeros that takes no room. To have it corrupt, give it some other digest."""

    size: int
    sha256: str = ""


def add_checkpoint(folder, moment, pieces):
    """Writes the manifest as a simulation might. `pieces` maps each name to bytes or a Sparse."""
    folder.mkdir()
    listed = []
    for name, piece in pieces.items():
        with open(folder / name, "wb") as file:
            if isinstance(piece, Sparse):
                size = file.truncate(piece.size)
                sha256 = piece.sha256 or digest_of_zeros(size)
            else:
                size, sha256 = file.write(piece), hashlib.sha256(piece).hexdigest()
        listed.append({"name": name, "size": size, "sha256": sha256})
    (folder / "checkpoint.json").write_text(json.dumps({"time": moment, "pieces": listed}))


def rising(rate):
    """Returns the hours of a run whose later stretches cost more."""
    return lambda t: t * t * rate


def add_run(run, times, hours=rising(1), pieces=lambda t: {"p": Sparse(1000 + t)}, parent=None):
    """`hours` and `pieces` are functions of the time. `parent` is a run's name and a time."""
    run.mkdir(parents=True)
    costed = set(times)
    if parent:
        (run / "parent.txt").write_text("{}/t{}\n".format(*parent))
        costed.add(parent[1])
    (run / "costs.txt").write_text("".join(f"{t} {hours(t)}\n" for t in sorted(costed)))
    for t in times:
        add_checkpoint(run / f"t{t}", t, pieces(t))


def bytes_in(folder, pattern):
    return sum(file.stat().st_size for file in folder.glob(pattern))


@dataclasses.dataclass
class Result:
    exit_code: int
    report: str
    errors: str
    wall_seconds: float
    cpu_seconds: float  # outside the kernel, so a busy disk doesn't count
    megabytes: int  # at the peak

    def sections(self):
        checkpoints, wanted, summary = self.report.split("\n\n")
        return checkpoints.splitlines()[1:], wanted.splitlines()[1:], summary.strip()

    def kept(self):
        return [line.split()[1] for line in self.sections()[0] if line.startswith("keep")]

    def wanted_rows(self):
        return [line.split() for line in self.sections()[1]]

    def restart_points(self):
        return [row[1] for row in self.wanted_rows()]

    def summary(self):
        return self.sections()[2]


def attempt(command, family, budget, *arguments, limit=120, wrapper=()):
    """Runs a plan or a prune. If it takes over `limit` seconds, the exit code is 124."""
    words = ["timeout", limit, *wrapper, program, command, family, "--budget", budget, *arguments]
    began = time.monotonic()
    with tempfile.TemporaryFile("w+") as errors:
        child = subprocess.Popen(map(str, words), stdout=subprocess.PIPE, stderr=errors, text=True)
        with child:
            report = child.stdout.read()
            _, status, usage = os.wait4(child.pid, 0)
            child.returncode = os.waitstatus_to_exitcode(status)
        wall_seconds = time.monotonic() - began
        errors.seek(0)
        return Result(
            child.returncode, report, errors.read(),
            wall_seconds, usage.ru_utime, usage.ru_maxrss // 1000,
        )


def winnow(command, family, *arguments, **options):
    """Runs one that has to succeed, and prints what it took."""
    result = attempt(command, family, *arguments, **options)
    assert result.exit_code == 0, f"{family}: exit code {result.exit_code}: {result.errors}"
    print(f"{family}: {result.cpu_seconds:.1f} s, {result.megabytes} MB: {result.summary()}")
    return result
