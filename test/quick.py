#!/usr/bin/env python3
"""Plans and prunes with --quick, in families where reading too much or too often would never end.

Usage: quick.py [CHECKPOINTS]
"""
import os
import sys
from pathlib import Path

from helpers import Sparse, add_run, digest_of_zeros, winnow

count = int(sys.argv[1]) if sys.argv[1:] else 3000
last = count - 1


def add_base(family, size_at):
    """Every manifest has the digest of one zero byte, so only pieces of that size are sound."""
    def pieces(t):
        return {"p": Sparse(size_at(t), digest_of_zeros(1))}

    add_run(Path(family, "base"), range(count), lambda t: t, pieces)


def report_of(command, family, *options):
    return winnow(command, family, 300, *options, f"base@{last - 1}", limit=40).report


# What goes is 100 GB for each checkpoint, and none of it may be read.
add_base("huge", lambda t: 1 if t >= last - 1 else 10**11)
report = report_of("plan", "huge", "--quick")
assert "damaged" not in report
assert report_of("prune", "huge", "--quick") == report
assert set(os.listdir("huge/base")) == {"costs.txt", f"t{last - 1}", f"t{last}"}

# Every restart point but the first turns out to be corrupt.
add_base("corrupt", lambda t: 1 if t in (0, last) else 2)
assert report_of("plan", "corrupt") == report_of("prune", "corrupt", "--quick")
assert set(os.listdir("corrupt/base")) == {"costs.txt", "t0", f"t{last}"}
