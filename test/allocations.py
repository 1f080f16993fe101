#!/usr/bin/env python3
"""Runs the built program, $PROGRAM, on a big struct that's passed everywhere. However many places
allocate it, and however many of its fields each function uses, it has to cost about as much as two
allocations do. So no limit in the hub solver may have a cliff on either side."""
import sys

import generate
import scaling


def cost(allocations, loads):
    return scaling.cost(generate.app(25_000, 10_000, allocations, loads=loads), "writers", "App0.m1")


for loads, counts in [(3, [*range(1, 11), 17, 33, 64, 65, 100]), (1, [3, 8, 9, 100]), (6, [3, 8, 9, 100])]:
    usual_seconds, usual_kilobytes = cost(2, loads)
    for allocations in counts:
        seconds, kilobytes = cost(allocations, loads)
        if seconds > 0.5 + 3 * usual_seconds or kilobytes > 1.3 * usual_kilobytes:
            sys.exit(
                f"{allocations} allocations and {loads} loads take {seconds:.1f} s and {kilobytes // 1000} MB,"
                f" against {usual_seconds:.1f} s and {usual_kilobytes // 1000} MB for two"
            )
