#!/usr/bin/env python3
"""Runs the built program, $PROGRAM, on every shape. Its memory has to keep in step with the facts."""
import os
import subprocess
import sys
from functools import partial

import generate


def measure(arguments):
    """Returns what one run used."""
    command = [os.environ["PROGRAM"], *arguments, "--threads", "1"]
    run = subprocess.Popen(command, stdout=subprocess.DEVNULL)
    _, run.returncode, usage = os.wait4(run.pid, 0)
    assert run.returncode == 0, arguments
    return usage


def complaint(shape, command, *operands):
    for size in [50_000, 400_000]:
        with open("facts", "w") as file:
            file.writelines(f"{line}\n" for line in shape(size))
        usage = measure([command, "facts", *operands])
        if usage.ru_maxrss > 40_000 + size:  # 40 MB, and 1 KB for each fact
            return f"{usage.ru_maxrss // 1000} MB for {size} facts"


shapes = generate.SHAPES | {f"{n} layers": partial(generate.layers, depth=n) for n in [2, 4, 7, 15]}
complaints = [
    f"{name}, {arguments[0]}: {found}"
    for name, shape in shapes.items()
    for arguments in [["writers", "Config"], ["calls"]]
    if (found := complaint(shape, *arguments))
]
sys.exit("\n".join(complaints) or None)
