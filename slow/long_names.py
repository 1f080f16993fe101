#!/usr/bin/env python3
"""Has the built program, $PROGRAM, print a chain of over 4 GB. This needs about 10 GB of memory, so
the gate doesn't run it."""
import sys
from pathlib import Path

sys.path.insert(0, str(Path(__file__).parent.parent / "test"))
import harness

name, length = "o" * 100_000, 44_000
facts = ["fn f()", f"f: v0 = new {name}", f"f: *v{length} = 0"]
facts += [f"f: v{n + 1} = v{n}" for n in range(length)]

with harness.Run(facts, "writers", name) as run:
    steps = 0
    for line in run.stdout:
        steps += line.startswith(f"  {steps + 1}. f.v{steps} -> {name} by ".encode())

assert steps == length + 1, steps
