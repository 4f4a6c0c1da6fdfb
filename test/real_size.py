#!/usr/bin/env python3
"""Runs the built program at the spec's sizes, and checks the text that it prints.

Nothing here is shared with the program, so it also covers reading the graph and spelling the calls.
"""
import itertools
import random
import re

from common import alike_in, alone, brute_force, heard_as, list_text, output, ring, scatter


def run(edges, size, *options, seconds):
    """Returns the singles and the pairs, each as (calls, is_proved, ceiling), and the report."""
    lines, alike = [*edges, *alone(size)], alike_in(size, edges)
    random.Random(size).shuffle(lines)
    report = output(["read", *options], list_text(lines), seconds)
    _, singles, pairs, _ = report.split("\n\n")
    singles, pairs = read_section(singles, alike), read_section(pairs, alike)
    assert len(pairs[0]) >= len(singles[0]) ** 2
    return singles, pairs, report


def read_section(section, alike):
    heading, body = section.split("\n", 1)
    calls = [tuple(int(name[1:]) for name in call.split("-")) for call in body.split()]
    count, *ceiling = map(int, re.findall(r"\d+", heading))
    assert count == len(calls), heading
    heard_as(alike, calls)  # This checks that they're safe.
    return calls, "proved the largest" in heading, ceiling[0] if ceiling else count


rng = random.Random(1)

# A few dozen calls are solved exactly. Odd rings are planted, since pairs seldom win otherwise.
wins = 0
for size, planted, _ in itertools.product([6, 7, 8], [0, 5, 7], range(6)):
    edges = set(ring(min(planted, size))) | set(scatter(size, 0.12 if planted else 0.45, rng))
    singles, pairs, report = run(edges, size, seconds=10)
    most_singles, most_pairs = (brute_force(alike_in(size, edges), length) for length in [1, 2])
    assert (len(singles[0]), singles[1]) == (most_singles, True), report
    assert (len(pairs[0]), pairs[1]) == (most_pairs, True), report
    pairs_win = most_pairs > most_singles**2
    assert report.endswith("Pairs beat singles.\n" if pairs_win else "can't beat singles.\n"), report
    wins += pairs_win
assert wins >= 5

# A few thousand calls end within the default budget. The ring's true size is known to be 915.
_, (calls, _, ceiling), report = run(set(ring(61)), 61, seconds=60)
assert 905 <= len(calls) <= 915 == ceiling and report.endswith("Pairs beat singles.\n")
for chance in [0.1, 0.5]:
    run(set(scatter(70, chance, rng)), 70, seconds=60)

# Threads don't make one run differ from the next.
edges = set(scatter(50, 0.3, rng))
assert run(edges, 50, "--budget", "200", seconds=20) == run(edges, 50, "--budget", "200", seconds=20)
