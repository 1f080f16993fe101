#!/usr/bin/env python3
"""Compares the built program, $PROGRAM, with both solvers in Python. Unlike a test, it uses real threads."""
import random

import generate
import harness
from expected import Expected
from reference import Facts, stores_in

for lines in map(list, [
    generate.modules(12_000),
    generate.tangle(4_000),
    generate.with_fields(generate.modules, 12)(12_000),
    generate.with_fields(generate.tangle, 30)(4_000),
]):
    # The other scripts rely on fixpoint.py alone, so it has to agree with the plain solver.
    expected = Expected(lines)
    rows = [row.split(" -> ") for row in expected.points_to()]
    assert {place: set(targets.split()) for place, targets in rows} == Facts(lines).solve()
    assert len(expected.writers("Config")) > 10
    last_field = max(field for *_, field in stores_in(line for _, line in expected.stores("Config")))

    for threads in ["1", "2", "3", "4", "16"]:
        random.Random(threads).shuffle(lines)
        harness.expect_lines(expected.points_to(), lines, "points-to", "-j", threads)
        harness.expect_lines(expected.calls(lines), lines, "calls", "-j", threads)
        for asked in {"Config", f"Config{last_field}"}:
            output = harness.output(lines, "writers", asked, "-j", threads)
            assert Facts(lines).check_chains(output, asked) == expected.writers(asked)
