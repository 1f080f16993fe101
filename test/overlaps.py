#!/usr/bin/env python3
"""Runs the built program, $PROGRAM, on small programs whose sets overlap in many ways. Each has to
take under 1.5 GB, and under 15 s on four cores."""
from functools import partial

import generate
import harness
from reference import Facts

run = partial(harness.output, seconds=4 * 15, megabytes=1500)

for lines, asked, count in [
    (generate.hand_me_downs(500), "Config", 46),
    (generate.hand_me_downs(1000), "Config", 73),
    (generate.hand_me_downs(2000), "Config", 108),
    (generate.hand_me_downs(8000), "Config", 273),
    (generate.hand_me_downs(8000, slot="p->next"), "Config", 273),
    (generate.structs(15_000, 1), "O1", 10_047),
    (generate.structs(40_000, 0), "O1", 188),
    (generate.app(32_000, 500, 1, 25), "App0.m1", 60),
]:
    lines = list(lines)
    with harness.saved(lines) as facts:
        assert len(Facts(lines).check_chains(run(facts, "writers", asked), asked)) == count, count

SKIPPED = """f0 f12 f127 f128 f134 f147 f161 f168 f177 f187 f188 f204 f219 f221 f223 f224 f228 f230 f235 f26 f264
f27 f286 f294 f296 f3 f332 f348 f372 f377 f4 f40 f456 f47 f470 f5 f50 f58 f6 f61 f64 f66 f7 f75 f96 f97"""
output = run(list(generate.hand_me_downs(500)), "writers", "Config", "--skip", "f")
assert output == f"46 functions may change Config\n\nSkipped: {' '.join(SKIPPED.split())}\n"
