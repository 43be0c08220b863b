#!/usr/bin/env python3
# Runs the commands that README.md shows, in order, and checks that each prints what's shown.
import os
import re
import subprocess
import textwrap
from pathlib import Path

from program import PROGRAM

PROJECT = Path(__file__).resolve().parent.parent

os.mkdir("out")
os.symlink(PROGRAM, "out/clearing")
os.symlink(PROJECT / "examples", "examples")

# A command's output is the indented or blank lines that follow it, up to the next command.
readme = (PROJECT / "README.md").read_text(encoding="utf-8")
steps = re.findall(r"^    \$ (.*)\n((?:\n*    (?!\$ ).*\n)*)", readme, re.MULTILINE)
assert steps
for command, shown in steps:
    printed = subprocess.check_output(command, shell=True, stderr=subprocess.STDOUT, text=True)
    assert printed == textwrap.dedent(shown), f"{command} printed:\n{printed}"
