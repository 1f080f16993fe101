#!/usr/bin/env python3
"""Runs the built program, $PROGRAM, on 100,000 functions that walk as many nodes, on all cores.
Each way of writing the walk has to find its writers in under 1 GB, and so do two million ordinary
facts with 10,000 field names."""
import generate
import harness


def first_line(name, facts, *arguments):
    run = harness.measure(facts, *arguments)
    assert run.kilobytes < 1_000_000, (name, arguments, run.kilobytes)
    return run.first_line


for name, shape in generate.WALKS.items():
    facts_in_walk = len(getattr(shape, "keywords", {}).get("walk", ["p = *p"]))
    writers = "100,000 functions" if name.startswith("writing") else "1 function"
    with harness.saved(shape(100_000 * (7 + facts_in_walk))) as facts:
        assert first_line(name, facts, "writers", "Config") == f"{writers} may change Config\n", name
        assert first_line(name, facts, "calls") == "", name

name = "field_modules"
with harness.saved(generate.SHAPES[name](2_000_000)) as facts:
    assert first_line(name, facts, "writers", "Config").endswith(" functions may change Config\n")
    assert first_line(name, facts, "writers", "Config.f1").endswith(" functions may change Config.f1\n")
    assert first_line(name, facts, "calls").startswith("line ")
