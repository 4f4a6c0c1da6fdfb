#!/usr/bin/env python3
"""Runs the built program on graphs of many shapes and budgets, to find a panic in the searches.

The proofs only cover runs that end, and the tests in src/ can't afford budgets as large as these.
For a longer hunt, give it a number of graphs and a seed.
"""
import os
import random
import sys

from common import alike_in, alone, list_text, output, ring, scatter


def any_graph(rng):
    """Returns a size and edges. Some sizes are at the edges of a word, a chunk or a grid."""
    edge_sizes = [22, 23, 63, 64, 65, 124, 125]
    size = rng.choice([rng.randint(5, 24), rng.randint(5, 70), rng.choice(edge_sizes)])
    shape = rng.choice(["scatter", "sparse", "dense", "circle", "against", "hubs", "apart"])
    if shape == "scatter":
        return size, [*scatter(size, rng.uniform(0.1, 0.7), rng)]
    if shape == "sparse":
        return size, [*ring(size), *scatter(size, rng.uniform(0, 2) / size, rng)]
    if shape == "dense":
        return size, [*scatter(size, rng.uniform(0.7, 0.97), rng)]
    if shape == "circle":
        return size, ring(size, rng.sample(range(1, size), rng.randint(1, 4)))
    if shape == "against":  # Everything sounds alike but the neighbors on a ring.
        return size, ring(size, range(2, size - 1))
    if shape == "hubs":  # Their calls have the most blockers, and set the most calls free.
        hubs = [(hub, a) for hub in range(3) for a in range(size) if rng.random() < 0.4]
        return size, ring(size) + hubs
    other = rng.randint(5, 15)
    beside = [(size + a, size + b) for a, b in scatter(other, 0.4, rng)]
    return size + other, ring(size, [1, 3]) + beside


def run(text, budget, cores=None):
    return output(["read", "--budget", budget], text, seconds=120, cores=cores)


def read_confusions(report):
    """Returns the syllables that the report's first part lists for each syllable."""
    listed = {}
    for line in report.split("\n\n")[0].splitlines()[1:]:
        words = line.split()
        if not line.startswith("   "):
            name, *words = words
            words = [] if words == "is always heard right".split() else words[2:]
            listed[name] = []
        listed[name] += words
    return {name: sorted(others) for name, others in listed.items()}


count, seed = map(int, sys.argv[1:] or [150, 1])
rng = random.Random(seed)
for number in range(count):
    size, edges = any_graph(rng)
    text = list_text(edges + alone(size))
    budget = rng.choice([0, 1, 3, 10, 30, 100, 300, 600])
    report = run(text, budget)

    alike = alike_in(size, edges)
    expected = {f"s{a}": sorted(f"s{b}" for b in alike[a] - {a}) for a in range(size)}
    assert read_confusions(report) == expected, report

    # The number of cores doesn't change a report.
    if number % 5 == 0 and hasattr(os, "sched_setaffinity"):
        assert run(text, budget, {min(os.sched_getaffinity(0))}) == report, text
