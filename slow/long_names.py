#!/usr/bin/env python3
"""Has the built program, $PROGRAM, print a chain of over 4 GB. This needs about 10 GB of memory, so
the gate doesn't run it."""
import os
import subprocess

name, length = "o" * 100_000, 44_000
facts = ["fn f()", f"f: v0 = new {name}", f"f: *v{length} = 0"]
facts += [f"f: v{n + 1} = v{n}" for n in range(length)]

command = [os.environ["PROGRAM"], "writers", "-", name]
with subprocess.Popen(command, stdin=subprocess.PIPE, stdout=subprocess.PIPE, text=True) as run:
    run.stdin.write("\n".join(facts))
    run.stdin.close()
    steps = 0
    for line in run.stdout:
        steps += line.startswith(f"  {steps + 1}. f.v{steps} -> {name} by ")

assert (run.returncode, steps) == (0, length + 1), (run.returncode, steps)
