#!/usr/bin/env python3
"""Runs the built program, $PROGRAM, on large programs of each shape. Every printed step has to be
valid, and shuffling the facts and adding threads may change nothing but the line numbers."""
import os
import random
import re
import subprocess
import tempfile

import generate
from reference import Facts


def writers(lines, threads):
    command = [os.environ["PROGRAM"], "writers", "-", "Config", "--threads", str(threads)]
    return subprocess.check_output(command, input="\n".join(lines), text=True, timeout=300)


def writers_by_path(lines):
    """A large file is read on all cores, unlike a pipe."""
    with tempfile.NamedTemporaryFile("w") as file:
        file.write("\n".join(lines))
        file.flush()
        command = [os.environ["PROGRAM"], "writers", file.name, "Config"]
        return subprocess.check_output(command, text=True, timeout=300)


def without_line_numbers(output):
    return re.sub(r"line \d+", "", output)


# The number of writers is given where it's plain from the shape.
for shape, size, writer_count in [
    (generate.modules, 2_000_000, None),
    (generate.tangle, 200_000, None),
    (generate.chain, 100_000, 1),
    (generate.ladder, 40_000, 1),
    (generate.ring, 200_000, 1),
    (generate.handlers, 100_000, 25_000),
    (generate.nested, 150_000, 1),
    (generate.layers, 20_000, 1),
    (generate.late_layers, 20_000, 1),
    (generate.registry, 60_000, 5_000),
    (generate.funnel, 1_200, 401),
    (generate.WALKS["list_walks"], 40_000, 1),
    (generate.WALKS["recursive_walks"], 45_000, 1),
    (generate.WALKS["writing_walks"], 45_000, 5_000),
    (generate.WALKS["next_walks"], 40_000, 1),
    (generate.WALKS["writing_binary_walks"], 50_000, 5_000),
    (generate.SHAPES["field_modules"], 200_000, None),
    (generate.SHAPES["field_tangle"], 40_000, None),
    (generate.big_struct, 80_000, 2),
    (generate.container, 40_000, None),
    (generate.wide_nested, 200_000, 1),
    (generate.hand_me_downs, 2000, 108),
]:
    lines = list(shape(size))
    output = writers(lines, threads=1)
    found = Facts(lines).check_chains(output, "Config")
    assert found and writer_count in (None, len(found)), shape
    assert writers_by_path(lines) == output, shape

    random.Random(1).shuffle(lines)
    shuffled = writers(lines, threads=4)
    assert without_line_numbers(shuffled) == without_line_numbers(output), shape
