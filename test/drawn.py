#!/usr/bin/env python3
"""Runs the built program, $PROGRAM, on programs whose shape is drawn too. All the functions of one do
the same few things, as in generate.py's shapes, but nobody chose what. Whatever the shape, a few
thousand facts have to get fixpoint.py's answer in seconds. The arguments can give other seeds."""
import random
import sys
from functools import partial

import harness
from expected import Expected
from reference import Facts

run = partial(harness.output, seconds=5, megabytes=500)


def program(seed, functions=400):
    rng = random.Random(seed)
    kinds, names = rng.choice([1, 1, 5, 30]), rng.choice([0, 1, 3, 8, 100])
    habits = ["{p} = n", "x = {p}", "down", "down"] + rng.sample([
        "{p} = x", "{n} = p", "{x} = n", "y = {x}", "y = {p}", "{g} = p", "x = {g}", "p = new Mock{i}",
        "down", "anywhere", "return {v}", "copy(p, {g})", "hook = &f{i} / {p} = hook", "(*x)({v})",
    ], rng.randrange(5))
    shares = [1] * 4 + [rng.choice([0.02, 0.25, 1]) for _ in habits[4:]]

    yield from ["fn main()", "main: p = new Config", "main: f0(p)"]
    yield from ["fn copy(d, s)", "copy: t = *s", "copy: *d = t"]
    for i in range(functions):
        yield from [f"fn f{i}(p)", f"f{i}: n = new O{i}"]
        for habit, share in zip(habits, shares):
            if rng.random() >= share:
                continue
            v, field = rng.choice("pnxy" if "y = " in "".join(habits) else "pnx"), f"m{i % kinds}_{rng.randrange(names or 1)}"
            if habit == "down":
                yield f"f{rng.randrange(max(i, 1))}: y = f{i}({v})"
            elif habit == "anywhere":
                yield f"f{i}: f{rng.randrange(functions)}({v})"
            else:
                slots = {name: f"{name}->{field}" if names else f"*{name}" for name in "pnx"}
                facts = habit.format(**slots, g=f"@g{i % kinds}", i=i, v=v)
                yield from (f"f{i}: {fact}" for fact in facts.split(" / "))


def check(seed):
    lines = list(program(seed))
    expected = Expected(lines)
    assert Facts(lines).check_chains(run(lines, "writers", "Config"), "Config") == expected.writers("Config")
    assert run(lines, "calls") == "".join(expected.calls(lines))
    assert run(lines, "points-to") == "".join(expected.points_to())


failures = []
for seed in range(*map(int, sys.argv[1:] or [24])):
    try:
        check(seed)
    except AssertionError as error:
        failures.append(f"seed {seed}: {str(error) or 'a wrong answer'}")
sys.exit("\n".join(failures) or None)
