#!/usr/bin/env python3
"""Runs README.md's examples in order, and checks that each command prints just what's shown."""
import os, re, subprocess, textwrap
from pathlib import Path

README = (Path(__file__).parent.parent / "README.md").read_text(encoding="utf-8")
examples = re.findall(r"^    \$ (.*)\n((?:    [^$].*\n)*)", README, re.M)
assert examples

os.symlink(os.environ["PROGRAM"], "patents")
for command, shown in examples:
    printed = subprocess.check_output(command, shell=True, stderr=subprocess.STDOUT).decode()
    assert printed == textwrap.dedent(shown), (command, printed)
