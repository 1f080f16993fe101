#!/usr/bin/env python3
"""Runs the built program, $PROGRAM, with --skip on large programs. It has to list the same stores as
without, apart from the skipped functions' own. Every step has to be valid, and a chain may cite a
skipped line only if fixpoint.py can't get the object to any of that writer's stores without one."""
import random
import re

import generate
import harness
from expected import Expected
from reference import Facts


def writers(lines, asked, prefixes, threads):
    return harness.output(lines, "writers", asked, "-j", str(threads), *(f"--skip={prefix}" for prefix in prefixes))


def stores_by_writer(blocks):
    return {block.split("\n")[0]: sorted(re.findall(r" at (line .*)", block)) for block in blocks}


# Some writers need a skipped line in each case, and in the last they all do.
for shape, size, asked, prefixes, has_clear in [
    (generate.modules, 2_000_000, "Config", tuple(f"m{m}_f{f}" for m in range(0, 2000, 20) for f in [1, 25]), True),
    (generate.tangle, 100_000, "Config", ("m0_f1", "m0_f25"), True),
    (generate.hand_me_downs, 1000, "Config", ("f1", "f25"), True),
    (generate.with_fields(generate.tangle, 8), 20_000, "Config.f1", ("m0_f3", "m0_f25"), True),
    (generate.with_fields(generate.tangle, 8), 20_000, "Config.f1", ("m0_f1", "m0_f25"), False),
]:
    lines = list(shape(size))
    heading, *blocks = writers(lines, asked, [], threads=4).split("\n\n")
    everyone = stores_by_writer(blocks)
    skipped = [name for name in everyone if name.startswith(prefixes)]

    output = writers(lines, asked, prefixes, threads=1)
    explained, _, last = output.rpartition("\n\n")
    first, *blocks = explained.split("\n\n")
    assert (first, last) == (heading, f"Skipped: {' '.join(skipped)}\n"), shape
    assert Facts(lines).check_chains(explained, asked) == sorted(everyone.keys() - skipped), shape
    assert stores_by_writer(blocks).items() <= everyone.items(), shape

    clear = {
        block.split("\n")[0]
        for block in blocks
        if not any(owner.startswith(prefixes) for owner in re.findall(r"line \d+: (\w+)", block))
    }
    rest = [line for line in lines if line.startswith("fn ") or not line.startswith(prefixes)]
    assert sorted(clear) == Expected(rest).writers(asked), shape
    assert bool(clear) == has_clear and len(clear) < len(blocks), shape

    random.Random(1).shuffle(lines)
    shuffled = writers(lines, asked, prefixes[::-1] + prefixes, threads=4)
    assert re.sub(r"line \d+", "", shuffled) == re.sub(r"line \d+", "", output), shape
