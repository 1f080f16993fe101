#!/usr/bin/env python3
"""Runs the built program, $PROGRAM, on 100,000 functions that walk as many nodes, on all cores.
Each way of writing the walk has to find its writers in under 1 GB, and so do two million ordinary
facts with 10,000 field names."""
import os
import subprocess

import generate


def first_line(*arguments):
    with subprocess.Popen([os.environ["PROGRAM"], *arguments], stdout=subprocess.PIPE) as run:
        line = run.stdout.readline().decode()
        while run.stdout.read(1_000_000):
            pass
        _, status, usage = os.wait4(run.pid, 0)
        run.returncode = os.waitstatus_to_exitcode(status)
    assert run.returncode == 0 and usage.ru_maxrss < 1_000_000, (name, arguments, usage.ru_maxrss)
    return line


for name, shape in generate.WALKS.items():
    facts_in_walk = len(getattr(shape, "keywords", {}).get("walk", ["p = *p"]))
    with open("facts", "w") as file:
        file.writelines(f"{line}\n" for line in shape(100_000 * (7 + facts_in_walk)))
    writers = "100,000 functions" if name.startswith("writing") else "1 function"
    assert first_line("writers", "facts", "Config") == f"{writers} may change Config\n", name
    assert first_line("calls", "facts") == "", name

name = "field_modules"
with open("facts", "w") as file:
    file.writelines(f"{line}\n" for line in generate.SHAPES[name](2_000_000))
assert first_line("writers", "facts", "Config").endswith(" functions may change Config\n")
assert first_line("writers", "facts", "Config.f1").endswith(" functions may change Config.f1\n")
assert first_line("calls", "facts").startswith("line ")
