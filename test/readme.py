#!/usr/bin/env python3
"""Runs each command that README.md shows after a $, and compares what it prints with what's shown."""
import os
import pathlib
import re
import shutil
import subprocess

PROJECT = pathlib.Path(__file__).resolve().parent.parent

# An example runs on through indented and blank lines, up to the next one.
EXAMPLE = re.compile(r"^    \$ (.*)\n((?:(?:    (?!\$ ).*)?\n)*)", re.MULTILINE)

for sample in PROJECT.glob("*.txt"):
    shutil.copy(sample, ".")
os.mkdir("tmp")
os.symlink(os.environ["PROGRAM"], "tmp/calls")

examples = EXAMPLE.findall((PROJECT / "README.md").read_text(encoding="utf-8"))
assert examples
for command, indented in examples:
    shown = "\n".join(line.removeprefix("    ") for line in indented.rstrip().splitlines())
    printed = subprocess.check_output(command, shell=True, text=True, stderr=subprocess.STDOUT)
    assert printed.rstrip("\n") == shown, f"{command} printed:\n{printed}"
