#!/usr/bin/env python3
"""Runs the built program, $PROGRAM, on every shape. Its memory and its processor time have to
keep in step with the facts."""
import os
import subprocess
import sys
from functools import partial

import generate


def measure(arguments):
    """Returns what one run used."""
    command = [os.environ["PROGRAM"], *arguments, "--threads", "1"]
    run = subprocess.Popen(command, stdout=subprocess.DEVNULL)
    _, run.returncode, usage = os.wait4(run.pid, 0)
    assert run.returncode == 0, arguments
    return usage


def complaint(shape, command, *operands):
    seconds = []
    for size in [50_000, 400_000]:
        with open("facts", "w") as file:
            file.writelines(f"{line}\n" for line in shape(size))
        runs = [measure([command, "facts", *operands]) for _ in range(3)]
        seconds.append(min(usage.ru_utime + usage.ru_stime for usage in runs))
        kilobytes = max(usage.ru_maxrss for usage in runs)
        if kilobytes > 40_000 + size:
            return f"{kilobytes // 1000} MB for {size} facts"

    # Eight times the facts take 8 to 15 times as long, or 64 times if the cost is quadratic.
    if seconds[1] > 1 + 24 * seconds[0]:
        return f"{seconds[0]:.2f} s grew to {seconds[1]:.2f} s"


shapes = generate.SHAPES | {f"{n} layers": partial(generate.layers, depth=n) for n in [2, 4, 7, 15]}
complaints = [
    f"{name}, {arguments[0]}: {found}"
    for name, shape in shapes.items()
    for arguments in [["writers", "Config"], ["calls"]]
    if (found := complaint(shape, *arguments))
]
sys.exit("\n".join(complaints) or None)
