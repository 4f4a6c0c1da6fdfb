#!/usr/bin/env python3
"""Runs the built program on thousands of syllables, with no budget."""
import os
import subprocess

report = subprocess.run(
    [os.environ["PROGRAM"], "ring", "6000", "--budget", "0"],
    stdout=subprocess.PIPE, check=True, timeout=20,
).stdout
assert report.endswith(b"3000 x 3000 = 9000000, and pairs give 9000000.\nPairs can't beat singles.\n")
