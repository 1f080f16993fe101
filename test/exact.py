#!/usr/bin/env python3
"""Compares the built program, $PROGRAM, with fixpoint.py on the largest loads. Each command has to
print just the lines that it should, in order, and `writers` just the right stores."""
import os
import re
import subprocess
import tempfile
from concurrent.futures import ProcessPoolExecutor
from functools import lru_cache
from itertools import zip_longest

import generate
from fixpoint import Fixpoint, parts
from reference import full_name, stores_in

INDIRECT_CALL = re.compile(r"(\w+): .*\(\*(\S+)\)\(")


@lru_cache(maxsize=2000)
def worded(solved, bits):
    return " ".join(solved.names(bits))


def expect_output(arguments, expected_lines):
    with subprocess.Popen([os.environ["PROGRAM"], *arguments], stdout=subprocess.PIPE, bufsize=1 << 20) as run:
        for found, expected in zip_longest(run.stdout, expected_lines, fillvalue=""):
            assert found == expected.encode(), (arguments, found[:200], expected[:200])
    assert run.returncode == 0


def check(shape, size):
    lines = list(shape(size))
    first_line = {line: number for number, line in reversed(list(enumerate(lines, 1)))}
    references, calls, stores = [], set(), set()
    for part in parts(lines):
        solved = Fixpoint(part)
        references += [(place, solved, bits) for place, bits in solved.references()]
        functions = sum(bit for target, bit in solved.bit.items() if target.endswith("()"))
        for line in part:
            if use := INDIRECT_CALL.match(line):
                bits = solved.sets[full_name(*use.groups())]
                calls.add((use[1], line, worded(solved, bits & functions) or "nothing"))
        for line, function, pointer, _ in stores_in(part):
            if solved.sets[pointer] & solved.bit.get("Config", 0):
                stores.add((function, line))

    references.sort(key=lambda row: row[0].split("."))
    with tempfile.NamedTemporaryFile("w") as file:
        file.write("\n".join(lines))
        file.flush()
        expect_output(
            ["points-to", file.name],
            (f"{place} -> {worded(solved, bits)}\n" for place, solved, bits in references),
        )
        expect_output(
            ["calls", file.name],
            (f"line {first_line[line]}: {line} -> {callees}\n" for _, line, callees in sorted(calls)),
        )
        output = subprocess.check_output([os.environ["PROGRAM"], "writers", file.name, "Config"], text=True)

    writers = sorted({function for function, _ in stores})
    assert len(writers) > 1000
    assert re.findall(r"^\w.*", output, re.MULTILINE) == [f"{len(writers):,} functions may change Config", *writers]
    cited = re.findall(r"^  (?:So it may change Config|And) at (.*)", output, re.MULTILINE)
    assert cited == [f"line {first_line[line]}: {line}" for _, line in sorted(stores)]


if __name__ == "__main__":
    with ProcessPoolExecutor(2) as pool:
        list(pool.map(check, [generate.modules, generate.tangle], [2_000_000, 200_000]))
