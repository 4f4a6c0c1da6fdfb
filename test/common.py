"""Graphs, brute force and ways to start the built program, for the scripts in test/ and slow/.

Nothing here is shared with the program. A syllable is a number, which is spelled as in s7. A call is
a tuple of syllables, and so is an edge, or any other line of a list.
"""
import collections
import functools
import itertools
import os
import subprocess
import tempfile


def alone(size):
    """Returns a line for each syllable by itself."""
    return [(a,) for a in range(size)]


def ring(size, steps=(1,), start=0):
    """Returns the edges of a ring in which a syllable sounds like those that are some steps on."""
    return [(start + a, start + (a + step) % size) for a in range(size) for step in steps]


def scatter(size, chance, rng):
    """Yields each possible edge with the given chance."""
    return (edge for edge in itertools.combinations(range(size), 2) if rng.random() < chance)


def alike_in(size, edges):
    """Returns, for each syllable, those that can be taken for it. They include itself."""
    alike = [{a} for a in range(size)]
    for a, b in edges:
        alike[a].add(b)
        alike[b].add(a)
    return alike


def heard_as(alike, calls):
    """Returns all that can be taken for one of the calls, which have to be safe."""
    heard = set()
    for call in calls:
        assert call not in heard, call
        heard.update(itertools.product(*(alike[a] for a in call)))
    return heard


def free_beside(alike, calls, length):
    return sorted(set(itertools.product(range(len(alike)), repeat=length)) - heard_as(alike, calls))


def brute_force(alike, length, kept=()):
    """Returns the most calls of this length that can join the kept ones."""
    calls = free_beside(alike, kept, length)
    clashes = [
        sum(1 << at for at, other in enumerate(calls) if other in heard)
        for heard in (heard_as(alike, [call]) for call in calls)
    ]

    @functools.cache
    def most(allowed):
        if allowed == 0:
            return 0
        last = allowed.bit_length() - 1
        return max(most(allowed ^ (1 << last)), 1 + most(allowed & ~clashes[last]))

    return most((1 << len(calls)) - 1)


def list_lines(lines):
    """Yields the text of a list, a line at a time."""
    return (" ".join(f"s{a}" for a in line) + "\n" for line in lines)


def list_text(lines):
    """Returns the text of a list whose last line has no ending."""
    return "".join(list_lines(lines)).removesuffix("\n")


def command(args):
    return [os.environ["PROGRAM"], *map(str, args)]


def run(args, text="", seconds=None, cores=None):
    """Runs the program with this standard input, and returns how it ended."""
    done = subprocess.run(
        command(args), input=text.encode(), capture_output=True, timeout=seconds,
        preexec_fn=cores and (lambda: os.sched_setaffinity(0, cores)),
    )
    done.stdout, done.stderr = done.stdout.decode(), done.stderr.decode()
    return done


def output(args, text="", seconds=None, cores=None):
    """Returns what's printed by a run that has to succeed."""
    done = run(args, text, seconds, cores)
    assert (done.returncode, done.stderr) == (0, ""), f"{args}: {done.stderr}\n{text[:100_000]}"
    return done.stdout


# `megabytes` counts what was read and printed, and `ending` is the last of what was printed.
Measured = collections.namedtuple("Measured", "exit_code ending message megabytes seconds peak_mb")


def measure(args, pieces=()):
    """Runs the program on these pieces of text, and returns the processor time and memory it used.

    No whole text is held here, since a child's peak memory starts from its parent's.
    """
    with tempfile.TemporaryFile() as text, tempfile.TemporaryFile() as errors:
        text.writelines(piece.encode() for piece in pieces)
        size, ending = text.tell(), b""
        text.seek(0)
        child = subprocess.Popen(command(args), stdin=text, stdout=subprocess.PIPE, stderr=errors)
        while chunk := child.stdout.read(1 << 20):
            size, ending = size + len(chunk), (ending + chunk)[-200:]
        _, status, usage = os.wait4(child.pid, 0)
        errors.seek(0)
        return Measured(
            os.waitstatus_to_exitcode(status), ending.decode(), errors.read().decode(), size / 1e6,
            usage.ru_utime + usage.ru_stime, usage.ru_maxrss // 1000,
        )
