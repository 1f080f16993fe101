#!/usr/bin/env python3
"""Runs the built program, $PROGRAM, on small programs whose sets overlap in many ways. Each has to
take under 1.5 GB, and under 15 s on four cores."""
from functools import partial

import generate
import limited
from reference import Facts

run = partial(limited.run, seconds=4 * 15, megabytes=1500)

for lines, asked, count in [
    (generate.hand_me_downs(500), "Config", 46),
    (generate.hand_me_downs(1000), "Config", 73),
    (generate.hand_me_downs(2000), "Config", 108),
    (generate.hand_me_downs(8000), "Config", 273),
    (generate.hand_me_downs(8000, slot="p->next"), "Config", 273),
    (generate.structs(15_000, 1), "O1", 10_047),
    (generate.structs(40_000, 0), "O1", 188),
    (generate.app(32_000, 500, 1, 25), "App0.m1", 60),
]:
    lines = list(lines)
    assert len(Facts(lines).check_chains(run(lines, "writers", asked), asked)) == count, count
