#!/usr/bin/env python3
"""Runs the commands in README.md, in order, and checks that each prints just what's shown."""

import re
import shutil
import subprocess
from pathlib import Path

PROJECT = Path(__file__).resolve().parent.parent

shutil.copytree(PROJECT / "example", "example")
Path("tmp").mkdir()
blocks = re.findall(r"```console\n(.*?)```", (PROJECT / "README.md").read_text(), re.DOTALL)
assert blocks
for step in re.split(r"^\$ ", "".join(blocks), flags=re.MULTILINE)[1:]:
    command, _, shown = step.partition("\n")
    printed = subprocess.check_output(command.replace("tmp/main", '"$PROGRAM"'), shell=True)
    assert printed.decode() == shown, (command, printed)
