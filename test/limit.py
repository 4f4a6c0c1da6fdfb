#!/usr/bin/env python3
"""Runs the built program on graphs at the limit of 6000 syllables, just past it and far past it."""
import itertools
import os
import subprocess
import tempfile

PROGRAM = os.environ["PROGRAM"]

# This is about ten times what the slowest refusal takes.
SECONDS = 2


def words(count, per_line):
    return (f"s{a}" + (" " if a % per_line else "\n") for a in range(1, count + 1))


def millions():
    """Returns each list's name and the pieces of its text. All have a million different syllables."""
    million, full_line = 10**6, "".join(words(6000, 6000))
    return [
        ("a million on one line", words(million, million)),
        ("a million lines", words(million, 1)),
        ("a million in thousands", words(million, 1000)),
        ("a million after long lines", itertools.chain([full_line] * 100, words(million, 1))),
        (
            "a million after repeats on their line",
            itertools.chain([full_line.replace("\n", " ")] * 100, words(million, million)),
        ),
    ]


def refuse(args, pieces=()):
    """Expects a refusal for size. Returns the megabytes of input, and the resources that were used."""
    with tempfile.TemporaryFile() as text:
        text.writelines(piece.encode() for piece in pieces)
        size = text.tell()
        text.seek(0)
        child = subprocess.Popen(
            [PROGRAM, *args], stdin=text, stdout=subprocess.PIPE, stderr=subprocess.PIPE
        )
        report, message = child.stdout.read(), child.stderr.read()
        _, status, usage = os.wait4(child.pid, 0)

    assert os.waitstatus_to_exitcode(status) == 2 and not report, f"{args} wasn't refused"
    assert b"6000" in message, (args, message)
    assert usage.ru_utime + usage.ru_stime < SECONDS, f"{args} was refused too slowly"
    return size / 1e6, usage


def answer(args, pieces=()):
    report = subprocess.check_output([PROGRAM, *args], input="".join(pieces).encode())
    assert report.startswith(b"Syllables: 6000\n"), args


if __name__ == "__main__":
    answer(["read"], words(6000, 20))
    answer(["ring", "6000"])
    answer(["random", "6000"])

    # The smaller come first, since without a limit the larger would use up the memory.
    refuse(["read"], words(6001, 20))
    for count in [6001, 2**32, 2**63, 10**50]:
        for source in ["ring", "random"]:
            refuse([source, str(count)])
    for name, pieces in millions():
        print(name)
        refuse(["read"], pieces)
