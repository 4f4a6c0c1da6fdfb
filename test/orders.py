#!/usr/bin/env python3
"""Checks that the order of a list's syllables doesn't make it slow, with no budget."""
import os
import random
import subprocess

# This is about ten times what the slowest run takes.
SECONDS = 20

rng = random.Random(1)
tangle = [rng.sample(range(3000), 800) for _ in range(80)]
chain = [[a, a + 1] for a in range(2999, 5999)]


def run(args, order, lines):
    """Returns what's printed for a list that starts with each syllable on a line, in this order."""
    text = "".join(" ".join(f"s{a}" for a in line) + "\n" for line in [*zip(order), *lines])
    return subprocess.run(
        [os.environ["PROGRAM"], *args, "--budget", "0"],
        input=text, stdout=subprocess.PIPE, text=True, check=True, timeout=SECONDS,
    ).stdout


with open("goods", "w") as file:
    file.write("cod\n")

for order in [range(6000), range(6000)[::-1]]:
    assert "# Room for 1502 more, " in run(["assign", "goods"], order, tangle + chain)
    assert "\nSingles: 1503, " in run(["read"], order, tangle + chain)
