#!/usr/bin/env python3
"""Runs the built program at the spec's sizes, and checks the text that it prints.

Nothing here is shared with the program, so it also covers reading the graph and spelling the calls.
"""
import functools
import itertools
import os
import random
import re
import subprocess


def run(edges, size, *options, seconds):
    """Returns the singles and the pairs, each as (calls, is_proved, ceiling), and the report."""
    lines = [f"s{a} s{b}" for a, b in edges] + [f"s{a}" for a in range(size)]
    random.Random(size).shuffle(lines)
    report = subprocess.run(
        [os.environ["PROGRAM"], "read", *options],
        input="\n".join(lines), stdout=subprocess.PIPE, text=True, check=True, timeout=seconds,
    ).stdout
    _, singles, pairs, _ = report.split("\n\n")
    singles, pairs = read_section(singles, edges), read_section(pairs, edges)
    assert len(pairs[0]) >= len(singles[0]) ** 2
    return singles, pairs, report


def read_section(section, edges):
    heading, body = section.split("\n", 1)
    calls = [tuple(int(name[1:]) for name in call.split("-")) for call in body.split()]
    count, *ceiling = map(int, re.findall(r"\d+", heading))
    assert count == len(calls), heading
    for one, other in itertools.combinations(calls, 2):
        assert not confusable(one, other, edges), (one, other)
    return calls, "proved the largest" in heading, ceiling[0] if ceiling else count


def confusable(one, other, edges):
    return all(a == b or (a, b) in edges or (b, a) in edges for a, b in zip(one, other))


def brute_force(edges, size, length):
    calls = list(itertools.product(range(size), repeat=length))
    clashes = [
        sum(1 << at for at, other in enumerate(calls) if confusable(call, other, edges))
        for call in calls
    ]

    @functools.cache
    def most(allowed):
        if allowed == 0:
            return 0
        last = allowed.bit_length() - 1
        return max(most(allowed ^ (1 << last)), 1 + most(allowed & ~clashes[last]))

    return most((1 << len(calls)) - 1)


def ring(size):
    return {(a, (a + 1) % size) for a in range(size)}


def scatter(size, chance, rng):
    return {edge for edge in itertools.combinations(range(size), 2) if rng.random() < chance}


rng = random.Random(1)

# A few dozen calls are solved exactly. Odd rings are planted, since pairs seldom win otherwise.
wins = 0
for size, planted, _ in itertools.product([6, 7, 8], [0, 5, 7], range(6)):
    edges = ring(min(planted, size)) | scatter(size, 0.12 if planted else 0.45, rng)
    singles, pairs, report = run(edges, size, seconds=10)
    most_singles, most_pairs = brute_force(edges, size, 1), brute_force(edges, size, 2)
    assert (len(singles[0]), singles[1]) == (most_singles, True), report
    assert (len(pairs[0]), pairs[1]) == (most_pairs, True), report
    pairs_win = most_pairs > most_singles**2
    assert report.endswith("Pairs beat singles.\n" if pairs_win else "can't beat singles.\n"), report
    wins += pairs_win
assert wins >= 5

# A few thousand calls end within the default budget. The ring's true size is known to be 915.
_, (calls, _, ceiling), report = run(ring(61), 61, seconds=60)
assert 905 <= len(calls) <= 915 == ceiling and report.endswith("Pairs beat singles.\n")
for chance in [0.1, 0.5]:
    run(scatter(70, chance, rng), 70, seconds=60)

# Threads don't make one run differ from the next.
edges = scatter(50, 0.3, rng)
assert run(edges, 50, "--budget", "200", seconds=20) == run(edges, 50, "--budget", "200", seconds=20)
