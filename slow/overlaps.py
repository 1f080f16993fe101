#!/usr/bin/env python3
"""Runs the built program, $PROGRAM, on the largest programs whose sets overlap in many ways, or that
allocate a big struct a few times. `writers` and `calls` each have to take under 15 s and 1.5 GB, or
twice as long and 2 GB with --skip. It goes by the clock, so run it on four idle cores."""
import sys
from pathlib import Path

sys.path.insert(0, str(Path(__file__).parent.parent / "test"))
import generate
import harness

for lines, asked, prefix in [
    *((generate.hand_me_downs(8000, seed, slot), "Config", "f77") for seed in [1, 2, 3] for slot in ["*p", "p->next"]),
    (generate.structs(15_000, 1), "O1", "f777"),
    (generate.structs(40_000, 0), "O1", "f777"),
    (generate.app(32_000, 500, 1, 25), "App0.m1", "test_"),
    *((generate.app(250_000, 10_000, count), "App0.m1", "f7777") for count in [2, 3, 8, 100]),
]:
    with harness.saved(lines) as facts:
        for arguments, seconds, megabytes in [
            (["writers", asked], 15, 1500),
            (["calls"], 15, 1500),
            (["writers", asked, "--skip", prefix], 30, 2000),
        ]:
            harness.measure(facts, *arguments, seconds=4 * seconds, megabytes=megabytes, timeout=seconds)
