#!/usr/bin/env python3
"""Runs the built program on graphs at the limit of 6000 syllables, just past it and far past it."""
import itertools

from common import measure, output

# This is about ten times what the slowest refusal takes.
SECONDS = 2


def words(count, per_line):
    return (f"s{a}" + (" " if a % per_line else "\n") for a in range(1, count + 1))


def millions():
    """Returns each list's name and the pieces of its text. All have a million different syllables."""
    million, full_line = 10**6, "".join(words(6000, 6000))
    return [
        ("a million on one line", words(million, million)),
        ("a million lines", words(million, 1)),
        ("a million in thousands", words(million, 1000)),
        ("a million after long lines", itertools.chain([full_line] * 100, words(million, 1))),
        (
            "a million after repeats on their line",
            itertools.chain([full_line.replace("\n", " ")] * 100, words(million, million)),
        ),
    ]


def refuse(args, pieces=()):
    """Expects a quick refusal for size, and returns the run's measurements."""
    measured = measure(args, pieces)
    assert measured.exit_code == 2 and not measured.ending, f"{args} wasn't refused"
    assert "6000" in measured.message, (args, measured.message)
    assert measured.seconds < SECONDS, f"{args} was refused too slowly"
    return measured


def answer(args, pieces=()):
    assert output(args, "".join(pieces)).startswith("Syllables: 6000\n"), args


if __name__ == "__main__":
    answer(["read"], words(6000, 20))
    answer(["ring", "6000"])
    answer(["random", "6000"])

    # The smaller come first, since without a limit the larger would use up the memory.
    refuse(["read"], words(6001, 20))
    for count in [6001, 2**32, 2**63, 10**50]:
        for source in ["ring", "random"]:
            refuse([source, str(count)])
    for name, pieces in millions():
        print(name)
        refuse(["read"], pieces)
