#!/usr/bin/env python3
"""Measures the built program's peak memory. Run it by hand, since that depends on the machine."""
import itertools
import os
import sys

sys.dont_write_bytecode = True
sys.path.insert(0, os.path.join(os.path.dirname(__file__), "..", "test"))
import thousands

_, usage = thousands.run(itertools.chain(thousands.scatter(1000, 0.3), thousands.clear(2000)), None)
peak = usage.ru_maxrss // 1000
assert peak < 300, f"a tangle among clear ones took {peak} MB"
