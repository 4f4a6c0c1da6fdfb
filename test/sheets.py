#!/usr/bin/env python3
"""Runs `assign` at real sizes, and checks the sheets that it prints against the rules for them.

Nothing here is shared with the program. For a longer hunt, give it a number of small sheets and a
seed. A good that has no call has the empty tuple here.
"""
import random
import re
import sys
import tempfile

import common
from common import alike_in, alone, brute_force, free_beside, heard_as, list_text, ring, scatter

ROOM = re.compile(
    r"# Room for (\d+) more, "
    r"(?:proved the most|the best found within the budget \(no more than (\d+) can fit\))\."
)


def graph(size, ring_size=0, chance=0, rng=None):
    """Returns a graph that starts with a ring, and has other edges by chance."""
    return alike_in(size, [*ring(ring_size), *(scatter(size, chance, rng) if chance else [])])


def numbered(calls):
    """Returns a good for each call, with a name that isn't a syllable."""
    return [(f"good {at}", call) for at, call in enumerate(calls)]


def goods_text(goods):
    return "\n".join(
        name + (" = " + "-".join(f"s{a}" for a in call) if call else "") for name, call in goods
    )


def run(alike, goods, budget):
    edges = [(a, b) for a, others in enumerate(alike) for b in others if a < b]
    with tempfile.NamedTemporaryFile("w") as file:
        file.write(goods)
        file.flush()
        args = ["assign", file.name, "--budget", budget]
        return common.run(args, list_text(alone(len(alike)) + edges), seconds=60)


def checked_sheet(alike, goods, budget):
    """Runs a sheet for goods that are each a name and a call, and checks what any sheet has to obey.

    Returns its text, each good's call, and how many calls were found and can fit beside those kept.
    """
    done = run(alike, goods_text(goods), budget)
    assert done.stderr == "", done.stderr
    *lines, counts, last = done.stdout.splitlines()
    calls = [tuple(map(int, re.findall(r"s(\d+)", line))) for line in lines]
    shown = [(name, kept or call) for (name, kept), call in zip(goods, calls, strict=True)]
    assert lines == goods_text(shown).splitlines()

    (length,) = {len(call) for call in calls if call}
    title = {1: "Singles", 2: "Pairs"}[length]
    kept, without = sum(bool(call) for _, call in goods), calls.count(())
    new = len(goods) - kept - without
    assert counts == f"# {title}: {kept} kept, {new} new, {without} without a call."
    assert done.returncode == min(without, 1)

    room, bound = ROOM.fullmatch(last).groups()
    assert bound is None or int(room) < int(bound)
    heard = heard_as(alike, filter(None, calls))
    assert not without or (room, len(heard)) == ("0", len(alike) ** length)
    return done.stdout, calls, new + int(room), new + int(bound or room)


def are_in_order(calls):
    """Returns whether these follow the list's order, with the goods that go without at the end."""
    return calls == sorted(filter(None, calls)) + [()] * calls.count(())


def assign(alike, kept, budget=5000):
    """Runs a sheet with a good for each of these calls, and none that's named for a syllable.

    Returns each good's call, and how many calls were found and can fit beside those kept.
    """
    _, calls, found, bound = checked_sheet(alike, numbered(kept), budget)
    assert are_in_order([call for call, had in zip(calls, kept) if not had])
    return calls, found, bound


def assign_named(alike, names, kept=(), budget=5000):
    """Runs a sheet of singles with a good named for each of `names`, and gives it back.

    Returns the names that were given, and how many calls were found and can fit beside those kept.
    """
    goods = [(f"S{a}", ()) for (a,) in names] + numbered(kept)
    text, calls, found, bound = checked_sheet(alike, goods, budget)
    assert all(len(call) <= 1 for call in calls)
    assert run(alike, text, 0).stdout.splitlines()[:-2] == text.splitlines()[:-2]

    others = [call for call, name in zip(calls, names) if call != name]
    assert are_in_order(others) and not set(others) & set(names)
    return sorted(set(calls[:len(names)]) & set(names)), found, bound


def check_small_sheet(rng):
    """A few dozen calls are solved exactly, and no budget gives too low a bound."""
    size, length, kept = rng.randint(5, 8), rng.choice([1, 2, 2]), []
    alike = graph(size, rng.choice([0, 5, size]), rng.choice([0.1, 0.4]), rng)
    for _ in range(rng.randint(1, 4)):
        free = free_beside(alike, kept, length)
        kept += rng.sample(free, min(len(free), 1))
    most = brute_force(alike, length, kept)
    goods = kept + [()] * rng.randint(0, 12)
    rng.shuffle(goods)
    assert assign(alike, goods)[1:] == (most, most), (alike, goods)
    _, found, bound = assign(alike, goods, budget=0)
    assert found <= most <= bound, (alike, goods)


def check_thousands_of_goods(rng):
    """A later sheet keeps some or all of the first one's calls, so its bound allows for the rest."""
    shapes = [(0, 0, 1), (199, 0, 1), (0, 0.012, 2), (0, 0.05, 2), (0, 0.5, 50)]
    for ring_size, chance, stride in shapes:
        alike = graph(200, ring_size, chance, rng)
        calls, size, _ = assign(alike, [()] * 3000, budget=100)
        goods = [call if at % stride == 0 else () for at, call in enumerate(calls)] + [()] * 2000
        for budget in [0, 5000]:
            assert assign(alike, goods, budget)[2] + sum(map(bool, goods)) >= size


def check_every_clash_is_reported():
    done = run(graph(200, 200), goods_text(numbered(divmod(at, 200) for at in range(20_000))), 0)
    assert (done.returncode, done.stdout) == (2, "")
    assert done.stderr.count("can be mixed up with") == 19_999


def check_longest_list():
    alike = graph(6000, 6000)
    assert assign(alike, [(1,)] + [()] * 5000)[1:] == (2999, 2999)
    assert assign(alike, [(0, 1)] + [()] * 5000)[2] == 3000**2 - 1


def check_small_sheet_of_names(rng):
    """Each name is given, in the list's order, if it's safe and doesn't cost a single."""
    size = rng.randint(5, 24)
    alike = graph(size, rng.choice([0, 5, size]), rng.choice([0, 0.08, 0.3]), rng)
    singles = free_beside(alike, [], 1)
    kept, due = rng.sample(singles, rng.choice([0, 0, 1])), []
    most = brute_force(alike, 1, kept)
    names = rng.sample(singles, rng.randint(1, size if kept else most))
    for name in sorted(names):
        if name in free_beside(alike, kept + due, 1):
            if len(due) + 1 + brute_force(alike, 1, kept + due + [name]) == most:
                due.append(name)
    assert assign_named(alike, names, kept) == (due, most, most), (alike, names, kept)


def check_thousands_of_names():
    """A ring's largest vocabulary with s1 has just the odd syllables."""
    alike = graph(6000, 6000)
    names = [(a,) for a in range(1, 6000, 3)]
    assert assign_named(alike, names) == (names[::2], 3000, 3000)
    assert assign_named(alike, names[1:], names[:1]) == (names[2::2], 2999, 2999)


def check_proved_room_lasts():
    """Proved room is still there when the sheet is given back, and it can all be used."""
    four_rings = alike_in(100, [edge for at in range(4) for edge in ring(25, start=25 * at)])
    long_steps = alike_in(120, ring(120, [24, 33]))
    for alike, goods, room in [(four_rings, 60, 2340), (long_steps, 61, 2819)]:
        calls, found, bound = assign(alike, [()] * goods)
        assert found == bound == goods + room
        assert assign(alike, calls) == (calls, room, room)
        assert all(assign(alike, calls + [()] * room)[0])


def main():
    count, seed = map(int, sys.argv[1:] or [200, 1])
    rng = random.Random(seed)
    for _ in range(count):
        check_small_sheet(rng)
    check_thousands_of_goods(rng)
    check_every_clash_is_reported()
    check_longest_list()
    for _ in range(count):
        check_small_sheet_of_names(rng)
    check_thousands_of_names()
    check_proved_room_lasts()


if __name__ == "__main__":
    main()
