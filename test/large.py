#!/usr/bin/env python3
"""Runs the built program, $PROGRAM, on large programs of each shape. Every printed step has to be
valid, and shuffling the facts and adding threads may change nothing but the line numbers."""
import random
import re

import generate
import harness
from reference import Facts


def without_line_numbers(output):
    return re.sub(r"line \d+", "", output)


# The number of writers is given where it's plain from the shape.
for shape, size, writer_count in [
    (generate.modules, 2_000_000, None),
    (generate.tangle, 200_000, None),
    (generate.chain, 100_000, 1),
    (generate.ladder, 40_000, 1),
    (generate.ring, 200_000, 1),
    (generate.handlers, 100_000, 25_000),
    (generate.nested, 150_000, 1),
    (generate.layers, 20_000, 1),
    (generate.late_layers, 20_000, 1),
    (generate.registry, 60_000, 5_000),
    (generate.funnel, 1_200, 401),
    (generate.WALKS["list_walks"], 40_000, 1),
    (generate.WALKS["recursive_walks"], 45_000, 1),
    (generate.WALKS["writing_walks"], 45_000, 5_000),
    (generate.WALKS["next_walks"], 40_000, 1),
    (generate.WALKS["writing_binary_walks"], 50_000, 5_000),
    (generate.SHAPES["field_modules"], 200_000, None),
    (generate.SHAPES["field_tangle"], 40_000, None),
    (generate.big_struct, 80_000, 2),
    (generate.container, 40_000, None),
    (generate.wide_nested, 200_000, 1),
    (generate.hand_me_downs, 2000, 108),
]:
    lines = list(shape(size))
    output = harness.output(lines, "writers", "Config", "--threads", "1")
    found = Facts(lines).check_chains(output, "Config")
    assert found and writer_count in (None, len(found)), shape
    with harness.saved(lines) as facts:  # A large file is read on all cores, unlike a pipe.
        assert harness.output(facts, "writers", "Config") == output, shape

    random.Random(1).shuffle(lines)
    shuffled = harness.output(lines, "writers", "Config", "--threads", "4")
    assert without_line_numbers(shuffled) == without_line_numbers(output), shape
