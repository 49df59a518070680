#!/usr/bin/env python3
"""Runs README.md's example on the built program, and checks that it prints what's shown."""
import os
import re
import subprocess
from pathlib import Path

from helpers import program

readme = (Path(__file__).parent.parent / "README.md").read_text()
build, *examples = re.findall(r"```sh\n(.*?)```", readme, re.DOTALL)
shown = re.findall(r"```text\n(.*?)```", readme, re.DOTALL)
assert len(examples) == len(shown) > 0

# The program has been built already, so a link stands in for the first line.
release, setup = build.split("\n", 1)
link = Path(release.removeprefix("stet release -o "))
link.parent.mkdir()
link.symlink_to(program)

script = setup + "echo ----\n".join(examples)
environment = {**os.environ, "TMPDIR": os.getcwd()}
printed = subprocess.check_output(["sh", "-ec", script], env=environment, text=True)
for expected, report in zip(shown, printed.split("----\n"), strict=True):
    assert expected in report, report
