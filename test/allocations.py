#!/usr/bin/env python3
"""Runs the built program, $PROGRAM, on a big struct that's passed everywhere. Allocating it in three
places has to cost about as much as in two."""
import generate
from growth import measure


def cost(allocations):
    with open("facts", "w") as file:
        file.writelines(f"{line}\n" for line in generate.app(25_000, 10_000, allocations))
    return measure(["writers", "facts", "App0.m1"])[0]


two, three = cost(2), cost(3)
assert three < 0.5 + 3 * two, (two, three)
