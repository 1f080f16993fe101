#!/usr/bin/env python3
"""The built program, $PROGRAM, and each solver in Python have to read a global as a global, even
where it's a parameter."""
import harness
from expected import Expected
from reference import Facts

for call in [["main: keep(p)"], ["main: h = &keep", "main: (*h)(p)"]]:
    lines = ["fn main()", "main: p = new Box", *call, "fn keep(@g)"]
    lines += ["fn clear()", "clear: *@g = 0", "fn other()", "other: *g = 0"]
    world = Facts(lines).solve()
    assert world.get("@g") == {"Box"} and "keep.g" not in world, world
    assert Expected(lines).writers("Box") == ["clear"]
    assert Facts(lines).check_chains(harness.output(lines, "writers", "Box"), "Box") == ["clear"]
    harness.expect_lines(Expected(lines).points_to(), lines, "points-to")
