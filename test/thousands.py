#!/usr/bin/env python3
"""Runs the built program on thousands of syllables, with no budget.

The budget only limits the searches. On these shapes, all other work has to grow no faster than the
text that's read and printed.
"""
import itertools
import random

from common import alone, list_lines, measure, ring, scatter

# This is about ten times what it takes.
SECONDS_PER_MEGABYTE = 0.15


def tangle(size, chance):
    return scatter(size, chance, random.Random(size))


def shapes():
    """Returns each graph's name and lines, and its number of singles if that's known."""
    return [
        ("an even ring", ring(6000), 3000),
        ("an odd ring", ring(4001), 2000),
        ("a chain", zip(range(3999), range(1, 4000)), 2000),
        ("none alike", alone(2000), 2000),
        ("all alike", [range(2000)], 1),
        ("twins", ((a, a + 1) for a in range(0, 4000, 2)), 2000),
        ("many rings", (edge for at in range(1000) for edge in ring(5, start=5 * at)), 2000),
        ("two camps", itertools.product(range(1200), range(1200, 2400)), 1200),
        ("a tangle", tangle(2000, 0.5), None),
        ("a tangle among clear ones", itertools.chain(tangle(1000, 0.3), alone(2000)), None),
    ]


def run(lines, singles):
    """Expects a report with this many singles, if that's known, and returns the run's measurements."""
    measured = measure(["read", "--budget", 0], list_lines(lines))
    assert measured.exit_code == 0, measured.message
    if singles:
        assert f"{singles} x {singles} = {singles**2}, and pairs give {singles**2}." in measured.ending
    return measured


if __name__ == "__main__":
    too_slow = []
    for name, lines, singles in shapes():
        measured = run(lines, singles)
        print(f"{name}: {measured.seconds:.1f} s for {measured.megabytes:.0f} MB of text")
        if measured.seconds > 2 + SECONDS_PER_MEGABYTE * measured.megabytes:
            too_slow.append(name)
    assert not too_slow, f"too slow: {too_slow}"
