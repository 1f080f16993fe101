#!/usr/bin/env python3
"""Compares the built program, $PROGRAM, with fixpoint.py on the largest loads. Each command has to
print just the lines that it should, in order, and `writers` just the right stores."""
import re
from concurrent.futures import ProcessPoolExecutor
from math import inf

import generate
import harness
from expected import Expected


def check(shape, size):
    lines = list(shape(size))
    expected = Expected(lines)
    with harness.saved(lines) as facts:
        harness.expect_lines(expected.points_to(), facts, "points-to", timeout=inf)
        harness.expect_lines(expected.calls(lines), facts, "calls")
        output = harness.output(facts, "writers", "Config")

    writers = expected.writers("Config")
    assert len(writers) > 1000
    assert re.findall(r"^\w.*", output, re.MULTILINE) == [f"{len(writers):,} functions may change Config", *writers]
    first_line = {line: number for number, line in reversed(list(enumerate(lines, 1)))}
    cited = re.findall(r"^  (?:So it may change Config|And) at (.*)", output, re.MULTILINE)
    assert cited == [f"line {first_line[line]}: {line}" for _, line in expected.stores("Config")]


if __name__ == "__main__":
    with ProcessPoolExecutor(2) as pool:
        list(pool.map(check, [generate.modules, generate.tangle], [2_000_000, 200_000]))
