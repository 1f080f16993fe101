#!/usr/bin/env python3
"""Compares the built program, $PROGRAM, with fixpoint.py on the largest loads. Each command has to
print just the lines that it should, in order, and `writers` just the right stores."""
import re
from concurrent.futures import ProcessPoolExecutor
from functools import lru_cache
from math import inf

import generate
import harness
from fixpoint import Fixpoint, parts
from reference import full_name, stores_in

INDIRECT_CALL = re.compile(r"(\w+): .*\(\*(\S+)\)\(")


@lru_cache(maxsize=2000)
def worded(solved, bits):
    return " ".join(solved.names(bits))


def check(shape, size):
    lines = list(shape(size))
    first_line = {line: number for number, line in reversed(list(enumerate(lines, 1)))}
    references, calls, stores = [], set(), set()
    for part in parts(lines):
        solved = Fixpoint(part)
        references += [(place, solved, bits) for place, bits in solved.references()]
        functions = sum(bit for target, bit in solved.bit.items() if target.endswith("()"))
        for line in part:
            if use := INDIRECT_CALL.match(line):
                bits = solved.sets[full_name(*use.groups())]
                calls.add((use[1], line, worded(solved, bits & functions) or "nothing"))
        for line, function, pointer, _ in stores_in(part):
            if solved.sets[pointer] & solved.bit.get("Config", 0):
                stores.add((function, line))

    references.sort(key=lambda row: row[0].split("."))
    with harness.saved(lines) as facts:
        rows = (f"{place} -> {worded(solved, bits)}\n" for place, solved, bits in references)
        harness.expect_lines(rows, facts, "points-to", timeout=inf)
        rows = (f"line {first_line[line]}: {line} -> {callees}\n" for _, line, callees in sorted(calls))
        harness.expect_lines(rows, facts, "calls")
        output = harness.output(facts, "writers", "Config")

    writers = sorted({function for function, _ in stores})
    assert len(writers) > 1000
    assert re.findall(r"^\w.*", output, re.MULTILINE) == [f"{len(writers):,} functions may change Config", *writers]
    cited = re.findall(r"^  (?:So it may change Config|And) at (.*)", output, re.MULTILINE)
    assert cited == [f"line {first_line[line]}: {line}" for _, line in sorted(stores)]


if __name__ == "__main__":
    with ProcessPoolExecutor(2) as pool:
        list(pool.map(check, [generate.modules, generate.tangle], [2_000_000, 200_000]))
