#!/usr/bin/env python3
"""Checks that the built program's peak memory grows no faster than the text it reads and prints.

Run it by hand, since memory depends on the machine.
"""
import os
import sys

sys.dont_write_bytecode = True
sys.path.insert(0, os.path.join(os.path.dirname(__file__), "..", "test"))
import limit
import thousands

too_large = []


def check(name, measured):
    print(f"{name}: {measured.peak_mb} MB for {measured.megabytes:.0f} MB of text")
    if measured.peak_mb > 50 + 10 * measured.megabytes:
        too_large.append(name)


for name, lines, singles in thousands.shapes():
    check(name, thousands.run(lines, singles))
for name, pieces in limit.millions():
    check(name, limit.refuse(["read"], pieces))
assert not too_large, f"too much memory: {too_large}"
