#!/usr/bin/env python3
"""Checks that the order of a list's syllables doesn't make it slow, with no budget.

Each list has a part that comes apart a syllable at a time, and a part that's costly to look through.
"""
import itertools
import random

from common import list_lines, output

# This is about ten times what the slowest run takes.
SECONDS = 20

rng = random.Random(1)
tangle = [rng.sample(range(3000), 800) for _ in range(80)]
chain = [[a, a + 1] for a in range(2999, 5999)]


def run(args, order, lines):
    """Returns what's printed for a list that starts with each syllable on a line, in this order."""
    return output([*args, "--budget", 0], "".join(list_lines([*zip(order), *lines])), SECONDS)


with open("goods", "w") as file:
    file.write("cod\n")

for order in [range(6000), range(6000)[::-1]]:
    assert "# Room for 1502 more, " in run(["assign", "goods"], order, tangle + chain)
    assert "\nSingles: 1503, " in run(["read"], order, tangle + chain)

# A backward order takes a chain apart in one pass, and a forward one takes a pass for each link.
backward = list(range(6000)[::-1])
orders = {
    "forward": backward[::-1],
    "the chain first": backward[:3000][::-1] + backward[3000:],
    "interleaved": sorted(backward, key=lambda a: a % 3000),
    "shuffled": rng.sample(backward, 6000),
}
shapes = {
    "a chain from a tangle": tangle + chain,
    "a chain that sounds like part of a tangle":
        tangle + chain[:1] + [link + tangle[0] for link in chain[1:]],
    "a thick chain from a tangle": tangle + [range(a, a + 3) for a in range(2998, 5998)],
    "a chain from two camps": [*itertools.product(range(2000, 2500), range(2500, 3000)), *chain],
}
for (shape, lines), (name, order) in itertools.product(shapes.items(), orders.items()):
    print(f"{shape}, {name}", flush=True)
    run(["assign", "goods"], order, lines)
