#!/usr/bin/env python3
"""Runs a batch of 37 graphs at the default budget, and prints how long each group took.

Tuning mustn't change a report, so each group's reports are compared with a digest of those that the
first, plain version of the program wrote. A change to the search order has to record new digests.
"""
import hashlib
import random
import sys
import tempfile
import time

from common import output


def market(folder, seed, consonants, vowels):
    """Writes a list in which a syllable sounds like up to five that share one of its letters."""
    rng = random.Random(seed)
    alike = {c + v: [] for c in "bdgkpmnlrstfvzhj"[:consonants] for v in "aeiou"[:vowels]}
    for one, others in alike.items():
        related = [other for other in alike if (other[0] == one[0]) != (other[1] == one[1])]
        for other in sorted(related, key=lambda _: rng.random())[: 1 + int(5 * rng.random())]:
            if len(others) < 5 and len(alike[other]) < 5 and other not in others:
                others.append(other)
                alike[other].append(one)
    path = f"{folder}/market{seed}.txt"
    with open(path, "w") as file:
        file.writelines(f"{one} {other}\n" for one in alike for other in alike[one])
    return ["read", path]


def invented(count, alike, seed):
    return ["random", str(count), "--alike", str(alike), "--seed", str(seed)]


with tempfile.TemporaryDirectory() as folder:
    shapes = [(16, 4), (13, 5), (14, 5), (15, 5), (16, 5), (16, 5)]
    groups = [
        ("markets", "3b6ff0e76da7", [market(folder, at, *shape) for at, shape in enumerate(shapes)]),
        ("rings", "cf51223e4c05", [["ring", str(count)] for count in [21, 41, 61, 101]]),
        ("large", "dac684d6d7ad", [invented(60, alike, 1) for alike in [10, 30, 60]]),
        ("small", "61e21ee7831d", [invented(15 + at % 4, 40, 1 + at) for at in range(24)]),
    ]
    changed = False
    for name, expected, runs in groups:
        start = time.monotonic()
        reports = "".join(map(output, runs)).encode()
        digest = hashlib.sha256(reports).hexdigest()[:12]
        print(f"{name}: {time.monotonic() - start:.2f} s")
        if digest != expected:
            print(f"  the reports changed: their digest is {digest}, and was {expected}")
            changed = True
sys.exit(changed)
