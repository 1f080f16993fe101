#!/usr/bin/env python3
"""Prints the times in README.md, for the built program, $PROGRAM. Each is the best of three runs, or
of one if that's slow. It goes by the clock, so run it on four idle cores. Any arguments pick
the rows whose names contain them."""
import sys
import time
from pathlib import Path

sys.path.insert(0, str(Path(__file__).parent.parent / "test"))
import generate
import harness


def with_helper(shape, size):
    """Every function calls one helper, which makes the whole program one part."""
    yield "fn helper()"
    for line in generate.by_name(shape, size):
        yield line
        if line.startswith("fn "):
            yield f"{line[3:].partition('(')[0]}: helper()"


def walkers(count, walk, start="main: walk{n}(@root)", links=("*x",)):
    """A list, or a tree if it has two links, and a function for each node that walks it from `start`."""
    for line in generate.walks(count * (7 + len(walk)), len(links), walk, links):
        yield start.format(n=line[10:].partition("(")[0]) if line.startswith("main: walk") else line


def growing_sets(count, source, use):
    """Each variable has one more target than the one before it. A use without {n} is made only once."""
    yield from ["fn main()", "main: v0 = new Config"]
    for n in range(1, count):
        yield from [f"fn h{n}()", f"main: v{n} = v{n - 1}", f"main: v{n} = {source.format(n=n)}"]
        yield from [f"main: {use.format(n=n)}"] * ("{n}" in use or n == count - 1)


def wide_call(count):
    names = ", ".join(f"a{n}" for n in range(count))
    yield from ["fn main()", f"fn f({names})", "main: h = &f", f"main: (*h)({names})"]
    yield from (f"main: a{n} = new Config" for n in range(count))


def cost(facts, *arguments):
    runs = []
    while len(runs) < 3 and sum(seconds for seconds, _ in runs) < 10:
        start = time.monotonic()
        run = harness.measure(facts, *arguments)
        runs.append((time.monotonic() - start, run.kilobytes // 1000))
    return "{:.2f} s, {} MB".format(*min(runs))


WRITERS, CALLS = ["writers", "Config"], ["calls"]
SKIPPING = [*WRITERS, "--skip", "m0_f25"]
ROWS = [
    *((shape, generate.by_name(shape, 2_000_000), [WRITERS, CALLS, SKIPPING])
      for shape in ["modules", "field_modules", "tangle", "field_tangle"]),
    *((f"{shape} with a helper", with_helper(shape, 2_000_000), [WRITERS, CALLS]) for shape in ["modules", "field_modules"]),
    *((shape, generate.by_name(shape, 800_000), [WRITERS, CALLS]) for shape in ["walks", "next_walks"]),
    *((shape, generate.by_name(*shape.split()), [["writers", asked], CALLS]) for shape, asked in [
        ("app 250000 10000 3", "App0.m1"),
        ("hand_me_downs 8000", "Config"), ("hand_me_downs 16000", "Config"),
        ("structs 15000 1", "O1"), ("structs 30000 1", "O1"), ("structs 40000 0", "O1"), ("structs 80000 0", "O1"),
        ("app 32000 500 1 25", "App0.m1"), ("app 128000 500 1 25", "App0.m1"),
    ]),
    ("2,000 walkers from different links", walkers(2000, ["p = *p"], "make{n}: walk{n}(x)"), [WRITERS]),
    ("2,000 walkers that start by new", walkers(2000, ["p = *p"], "walk{n}: p = new Node0"), [WRITERS]),
    ("2,000 walkers with a longer step", walkers(2000, ["q = 0", "q = *p", "p = q"]), [WRITERS]),
    ("20,000 walkers by different fields", walkers(20_000, ["p = p->l", "p = p->r", "p = p->f{n}"], links=["x->l", "x->r"]), [WRITERS]),
    ("2,000 walkers with an inner loop", walkers(2000, ["p = p->next", "q = p->next", "q = q->next"], links=["x->next"]), [WRITERS]),
    ("400 walkers that store", walkers(400, ["p = *p", "own = new Own{n}", "*p = own"], "make{n}: walk{n}(x)"), [WRITERS]),
    ("20,000 growing sets with fields", growing_sets(20_000, "new o{n}", "v{n}->f{n} = v0"), [WRITERS]),
    ("133,000 growing sets of functions", growing_sets(133_000, "&h{n}", "(*v132999)()"), [CALLS]),
    ("100,000 arguments", wide_call(100_000), [WRITERS]),
]

for name, lines, commands in ROWS:
    if any(word in name for word in sys.argv[1:] or [""]):
        with harness.saved(lines) as facts:
            print(name, *(f"{' '.join(command)}: {cost(facts, *command)}" for command in commands), sep=" | ", flush=True)
