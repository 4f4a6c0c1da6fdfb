#!/usr/bin/env python3
"""Runs `assign` at real sizes, and checks the sheets that it prints against the rules for them.

Nothing here is shared with the program. For a longer hunt, give it a number of small sheets and a
seed.
"""
import functools
import itertools
import os
import random
import re
import subprocess
import sys
import tempfile

ROOM = re.compile(
    r"# Room for (\d+) more, "
    r"(?:proved the most|the best found within the budget \(no more than (\d+) can fit\))\."
)


def graph(size, ring=0, chance=0):
    """Returns, for each syllable, those that can be taken for it."""
    edges = [(a, (a + 1) % ring) for a in range(ring)]
    if chance:
        edges += [edge for edge in itertools.combinations(range(size), 2) if rng.random() < chance]
    alike = [{a} for a in range(size)]
    for a, b in edges:
        alike[a].add(b)
        alike[b].add(a)
    return alike


def heard_as(alike, calls):
    """Returns all that can be taken for one of the calls, which have to be safe."""
    heard = set()
    for call in calls:
        assert call not in heard, call
        heard.update(itertools.product(*(alike[a] for a in call)))
    return heard


def free_beside(alike, calls, length):
    return sorted(set(itertools.product(range(len(alike)), repeat=length)) - heard_as(alike, calls))


def brute_force(alike, calls):
    clashes = [
        sum(1 << at for at, other in enumerate(calls) if other in heard_as(alike, [call]))
        for call in calls
    ]

    @functools.cache
    def most(allowed):
        if allowed == 0:
            return 0
        last = allowed.bit_length() - 1
        return max(most(allowed ^ (1 << last)), 1 + most(allowed & ~clashes[last]))

    return most((1 << len(calls)) - 1)


def line(at, call):
    return f"good {at}" + (" = " + "-".join(f"s{a}" for a in call) if call else "")


def run(alike, goods, budget):
    lines = [f"s{a}" for a in range(len(alike))]
    lines += [f"s{a} s{b}" for a, others in enumerate(alike) for b in others if a < b]
    with tempfile.NamedTemporaryFile("w") as file:
        file.write(goods)
        file.flush()
        return subprocess.run(
            [os.environ["PROGRAM"], "assign", file.name, "--budget", str(budget)],
            input="\n".join(lines), capture_output=True, text=True, timeout=60,
        )


def assign(alike, goods, budget=5000):
    """Returns each good's call, and how many calls were found and can fit beside the kept ones.

    A call is a tuple of syllables, which is empty for a good that has none.
    """
    done = run(alike, "\n".join(line(at, call) for at, call in enumerate(goods)), budget)
    assert done.stderr == "", done.stderr
    *lines, counts, last = done.stdout.splitlines()
    calls = [tuple(map(int, re.findall(r"s(\d+)", each))) for each in lines]
    assert lines == [line(at, call or calls[at]) for at, call in enumerate(goods)]

    given = [call for call, kept in zip(calls, goods) if not kept]
    new = sorted(filter(None, given))
    without = len(given) - len(new)
    assert given == new + [()] * without and done.returncode == min(without, 1)

    (length,) = {len(call) for call in calls if call}
    title, kept = {1: "Singles", 2: "Pairs"}[length], len(goods) - len(given)
    assert counts == f"# {title}: {kept} kept, {len(new)} new, {without} without a call."

    room, bound = ROOM.fullmatch(last).groups()
    assert bound is None or int(room) < int(bound)
    heard = heard_as(alike, filter(None, calls))
    assert not without or (room, len(heard)) == ("0", len(alike) ** length)
    return calls, len(new) + int(room), len(new) + int(bound or room)


def assign_named(alike, names, kept=(), budget=5000):
    """Runs a sheet of singles with a good named for each of `names`, and gives it back.

    Returns the names that were given, and how many calls were found and can fit beside those kept.
    """
    goods = [f"S{a}" for (a,) in names] + [line(at, call) for at, call in enumerate(kept)]
    done = run(alike, "\n".join(goods), budget)
    assert done.stderr == "", done.stderr
    *lines, counts, last = done.stdout.splitlines()
    calls = [tuple(map(int, re.findall(r"s(\d+)", each))) for each in lines[:len(names)]]
    shown = [good + "".join(f" = s{a}" for a in call) for good, call in zip(goods, calls)]
    assert lines == shown + goods[len(names):]
    assert run(alike, done.stdout, 0).stdout.splitlines()[:-2] == lines

    without = calls.count(())
    new = len(calls) - without
    assert counts == f"# Singles: {len(kept)} kept, {new} new, {without} without a call."
    assert done.returncode == min(without, 1)

    others = [call for call, name in zip(calls, names) if call != name]
    assert others == sorted(filter(None, others)) + [()] * without and not set(others) & set(names)
    heard = heard_as(alike, [*kept, *filter(None, calls)])
    room, bound = ROOM.fullmatch(last).groups()
    assert not without or (room, len(heard)) == ("0", len(alike))
    return sorted(set(calls) & set(names)), new + int(room), new + int(bound or room)


def most_singles(alike, kept):
    return brute_force(alike, free_beside(alike, kept, 1))


count, seed = map(int, sys.argv[1:] or [200, 1])
rng = random.Random(seed)

# A few dozen calls are solved exactly, and no budget gives too low a bound.
for _ in range(count):
    size, length, kept = rng.randint(5, 8), rng.choice([1, 2, 2]), []
    alike = graph(size, rng.choice([0, 5, size]), rng.choice([0.1, 0.4]))
    for _ in range(rng.randint(1, 4)):
        free = free_beside(alike, kept, length)
        kept += rng.sample(free, min(len(free), 1))
    most = brute_force(alike, free_beside(alike, kept, length))
    goods = kept + [()] * rng.randint(0, 12)
    rng.shuffle(goods)
    assert assign(alike, goods)[1:] == (most, most), (alike, goods)
    _, found, bound = assign(alike, goods, budget=0)
    assert found <= most <= bound, (alike, goods)

# Thousands of goods on 200 syllables. A later sheet keeps some or all of the first one's calls, so
# its bound has to allow for the first one's vocabulary.
for ring, chance, stride in [(0, 0, 1), (199, 0, 1), (0, 0.012, 2), (0, 0.05, 2), (0, 0.5, 50)]:
    alike = graph(200, ring, chance)
    calls, size, _ = assign(alike, [()] * 3000, budget=100)
    goods = [call if at % stride == 0 else () for at, call in enumerate(calls)] + [()] * 2000
    for budget in [0, 5000]:
        assert assign(alike, goods, budget)[2] + sum(map(bool, goods)) >= size

# However many lines clash, each is reported.
done = run(graph(200, 200), "\n".join(line(at, divmod(at, 200)) for at in range(20_000)), 0)
assert (done.returncode, done.stdout, done.stderr.count("can be mixed up with")) == (2, "", 19_999)

# The most syllables that a list may have.
alike = graph(6000, 6000)
assert assign(alike, [(1,)] + [()] * 5000)[1:] == (2999, 2999)
assert assign(alike, [(0, 1)] + [()] * 5000)[2] == 3000**2 - 1

# Each name is given, in the list's order, if it's safe and doesn't cost a single.
for _ in range(count):
    size = rng.randint(5, 24)
    alike = graph(size, rng.choice([0, 5, size]), rng.choice([0, 0.08, 0.3]))
    singles = free_beside(alike, [], 1)
    kept, due = rng.sample(singles, rng.choice([0, 0, 1])), []
    most = most_singles(alike, kept)
    names = rng.sample(singles, rng.randint(1, size if kept else most))
    for name in sorted(names):
        if name in free_beside(alike, kept + due, 1):
            if len(due) + 1 + most_singles(alike, kept + due + [name]) == most:
                due.append(name)
    assert assign_named(alike, names, kept) == (due, most, most), (alike, names, kept)

# Thousands of names at the limit. A ring's largest vocabulary with s1 has just the odd syllables.
alike = graph(6000, 6000)
names = [(a,) for a in range(1, 6000, 3)]
assert assign_named(alike, names) == (names[::2], 3000, 3000)
assert assign_named(alike, names[1:], names[:1]) == (names[2::2], 2999, 2999)


def circles(count, size, *steps):
    """Returns a graph in which a syllable is like those that are some steps away in its circle."""
    return [
        {a - a % size + (a + sign * step) % size for step in [0, *steps] for sign in [1, -1]}
        for a in range(count * size)
    ]


# Proved room is still there when the sheet is given back, and it can all be used.
for alike, goods, room in [(circles(4, 25, 1), 60, 2340), (circles(1, 120, 24, 33), 61, 2819)]:
    calls, found, bound = assign(alike, [()] * goods)
    assert found == bound == goods + room
    assert assign(alike, calls) == (calls, room, room)
    assert all(assign(alike, calls + [()] * room)[0])
