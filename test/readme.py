#!/usr/bin/env python3
"""Runs each command that README.md shows after a $, with the built program, $PROGRAM, and checks
that it prints just what's shown below it."""
import os
import pathlib
import re
import shutil
import subprocess
import textwrap

project = pathlib.Path(__file__).resolve().parent.parent
shutil.copytree(project / "examples", "examples")
os.symlink(os.environ["PROGRAM"], "dinner")

# The output runs to the next command, or to the end of the indented block.
examples = re.findall(
    r"^    \$ (.*)\n((?:\n*    (?!\$ ).*\n)*)", (project / "README.md").read_text(), re.M
)
assert any("--revise" in command for command, _ in examples)
for command, shown in examples:
    printed = subprocess.check_output(command, shell=True, stderr=subprocess.STDOUT, text=True)
    assert printed == textwrap.dedent(shown), f"{command} printed:\n{printed}"
