#!/usr/bin/env python3
"""Runs the built program on thousands of syllables, with no budget.

The budget only limits the searches, so all other work has to grow no faster than the text that's
read and printed.
"""
import itertools
import os
import random
import subprocess
import tempfile

# This is about ten times what it takes.
SECONDS_PER_MEGABYTE = 0.15


def ring(size, start=0):
    return ((start + a, start + (a + 1) % size) for a in range(size))


def clear(size):
    return ((a,) for a in range(size))


def scatter(size, chance):
    rng = random.Random(size)
    return (edge for edge in itertools.combinations(range(size), 2) if rng.random() < chance)


def shapes():
    """Returns each graph's name and lines, and its number of singles if that's known."""
    return [
        ("an even ring", ring(6000), 3000),
        ("an odd ring", ring(4001), 2000),
        ("a chain", zip(range(3999), range(1, 4000)), 2000),
        ("none alike", clear(2000), 2000),
        ("all alike", [range(2000)], 1),
        ("twins", ((a, a + 1) for a in range(0, 4000, 2)), 2000),
        ("many rings", (edge for at in range(1000) for edge in ring(5, 5 * at)), 2000),
        ("two camps", itertools.product(range(1200), range(1200, 2400)), 1200),
        ("a tangle", scatter(2000, 0.5), None),
        ("a tangle among clear ones", itertools.chain(scatter(1000, 0.3), clear(2000)), None),
    ]


def run(lines, singles):
    """Returns how many megabytes the program read and printed, and the resources that it used."""
    with tempfile.TemporaryFile() as text:
        text.writelines(" ".join(f"s{a}" for a in line).encode() + b"\n" for line in lines)
        size, ending = text.tell(), b""
        text.seek(0)
        command = [os.environ["PROGRAM"], "read", "--budget", "0"]
        child = subprocess.Popen(command, stdin=text, stdout=subprocess.PIPE)
        while chunk := child.stdout.read(1 << 20):
            size, ending = size + len(chunk), (ending + chunk)[-200:]
        _, status, usage = os.wait4(child.pid, 0)

    assert status == 0
    if singles:
        assert f"{singles} x {singles} = {singles**2}, and pairs give {singles**2}.".encode() in ending
    return size / 1e6, usage


if __name__ == "__main__":
    too_slow = []
    for name, lines, singles in shapes():
        megabytes, usage = run(lines, singles)
        seconds = usage.ru_utime + usage.ru_stime
        print(f"{name}: {seconds:.1f} s for {megabytes:.0f} MB of text")
        if seconds > 2 + SECONDS_PER_MEGABYTE * megabytes:
            too_slow.append(name)
    assert not too_slow, f"too slow: {too_slow}"
