#!/usr/bin/env python3
"""Compares the built program, $PROGRAM, with reference.py. Unlike a test, it uses real threads."""
import random
import re

import generate
import harness
from fixpoint import Fixpoint
from reference import Facts, stores_in

for lines in map(list, [
    generate.modules(12_000),
    generate.tangle(4_000),
    generate.with_fields(generate.modules, 12)(12_000),
    generate.with_fields(generate.tangle, 30)(4_000),
]):
    facts = Facts(lines)
    world = facts.solve()
    stores = [(f, field) for _, f, pointer, field in stores_in(lines) if "Config" in world.get(pointer, [])]
    writers = sorted({f for f, _ in stores})
    calls = {
        line: {t for t in world.get(facts.rule(line)[0], []) if t.endswith("()")} or {"nothing"}
        for line in lines
        if "(*" in line
    }
    assert len(writers) > 10

    # exact.py relies on the quicker solver, so that has to agree too.
    quick = Fixpoint(lines)
    assert {place: set(quick.names(bits)) for place, bits in quick.references()} == world

    for threads in ["1", "2", "3", "4", "16"]:
        random.Random(threads).shuffle(lines)
        rows = [row.split(" -> ") for row in harness.output(lines, "points-to", "-j", threads).splitlines()]
        assert {place: set(targets.split()) for place, targets in rows} == world
        rows = re.findall(r"line \d+: (.*) -> (.*)", harness.output(lines, "calls", "-j", threads))
        assert {call: set(callees.split()) for call, callees in rows} == calls
        output = harness.output(lines, "writers", "Config", "-j", threads)
        assert Facts(lines).check_chains(output, "Config") == writers
        if field := max(field for _, field in stores):
            output = harness.output(lines, "writers", f"Config{field}", "-j", threads)
            expected = sorted({f for f, stored in stores if stored in ["", field]})
            assert Facts(lines).check_chains(output, f"Config{field}") == expected
