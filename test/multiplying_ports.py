#!/usr/bin/env python3
"""Compares the built program, $PROGRAM, with fixpoint.py on small but tangled programs with fields.
They have crowds, walkers and hubs that all name each other, where ports are apt to multiply."""
import random
from functools import partial

import harness
from expected import Expected
from reference import Facts, stores_in

run = partial(harness.output, timeout=60)


def program(seed):
    rng = random.Random(seed)
    has_walkers = rng.randrange(4) > 1
    fields, objects, pointers, stars = map(rng.choice, [[2, 5, 9, 30], [10, 40, 200], [5, 20, 60], [0, 0, 0.03, 0.2]])

    def at(pointer):
        return f"*{pointer}" if rng.random() < stars else f"{pointer}->f{rng.randrange(fields)}"

    def shared():
        return f"@v{rng.randrange(pointers)}"

    yield from ["fn main()", "main: @v0 = new Config"]
    for n in range(objects):
        yield f"main: n{n} = new o{n}"
        for _ in range(rng.randrange(3)):
            yield f"main: {at(f'n{n}')} = n{rng.randrange(objects)}"
    for n in range(pointers):
        pointer = f"@v{n}"
        for _ in range(rng.choice([0, 1, 1, 3, 10, 90])):
            yield f"main: {pointer} = n{rng.randrange(objects)}"
        if rng.random() < 0.4:
            yield f"main: {pointer} = {shared()}"
        for k in range(rng.choice([0, 2, 8, 14])):
            own, kind = f"x{n}_{k}", rng.random()
            if kind < 0.4:
                yield from [f"main: {own} = new {own}", f"main: {at(pointer)} = {own}"]
            elif kind < 0.9:
                yield from [f"main: {own} = {at(pointer)}", f"main: {at(own)} = 0"]
            else:
                yield f"main: {shared()} = {at(pointer)}" if kind < 0.95 else f"main: {at(pointer)} = {shared()}"
    if not has_walkers:
        return

    gaits = [[at("p") for _ in range(rng.randrange(1, 7))] for _ in range(rng.randrange(1, 3))]
    starts = [shared() for _ in range(rng.randrange(1, 3))]
    for n in range(rng.choice([1, 12, 40])):
        yield from [f"fn w{n}(p)", f"main: w{n}({rng.choice(starts)})"]
        for k, step in enumerate(rng.choice(gaits)):
            yield from rng.choice([[f"w{n}: p = {step}"], [f"w{n}: q{k} = {step}", f"w{n}: w{n}(q{k})"]])
        for k in range(rng.choice([0, 1, 6])):
            facts = [f"d{k} = {at('p')}"] * 6 + [f"{at('p')} = 0", f"p = new own{n}", f"d{k} = {at('q0')}"]
            facts += [f"p = {shared()}", f"{at('p')} = {rng.choice(['p', 'q0', 'd0', shared()])}"]
            yield f"w{n}: " + rng.choice(facts + [f"p = &w{n}", "(*p)(q0)"])


# The first four once took gigabytes.
for seed in [212, 595, 1688, 2376, *range(30)]:
    lines = list(program(seed))
    expected = Expected(lines)
    assert run(lines, "points-to") == "".join(expected.points_to()), seed
    for asked in ["Config", "o1" + max(field for *_, field in stores_in(lines))]:
        assert Facts(lines).check_chains(run(lines, "writers", asked), asked) == expected.writers(asked), seed
