#!/usr/bin/env python3
"""Runs the built program, $PROGRAM, on every shape without fields. Its memory and its processor
time have to keep in step with the facts."""
import os
import subprocess
import sys
from functools import partial

import generate


def measure(arguments):
    """Returns the seconds and kilobytes that a run takes, for up to 200 MB of its answer."""
    run = subprocess.Popen([os.environ["PROGRAM"], *arguments, "-j", "1"], stdout=subprocess.PIPE)
    with run.stdout:
        is_cut_short = all(run.stdout.read(1_000_000) for _ in range(200))
    _, status, usage = os.wait4(run.pid, 0)
    run.returncode = os.waitstatus_to_exitcode(status)
    assert run.returncode == (141 if is_cut_short else 0), arguments
    return usage.ru_utime + usage.ru_stime, usage.ru_maxrss


def complaint(shape, command, *operands):
    times = []
    for size in [50_000, 400_000]:
        with open("facts", "w") as file:
            file.writelines(f"{line}\n" for line in shape(size))
        seconds, kilobytes = measure([command, "facts", *operands])
        if kilobytes > 40_000 + size:
            return f"{kilobytes // 1000} MB for {size} facts"
        times.append(seconds)

    # Eight times the facts take 8 to 15 times as long, or 64 times if the cost is quadratic.
    if times[1] > 1 + 24 * times[0]:
        return f"{times[0]:.2f} s grew to {times[1]:.2f} s"


def check(shapes):
    complaints = [
        f"{name}, {arguments[0]}: {found}"
        for name, shape in shapes.items()
        for arguments in [["writers", "Config"], ["calls"]]
        if (found := complaint(shape, *arguments))
    ]
    sys.exit("\n".join(complaints) or None)


if __name__ == "__main__":
    plain = {name: shape for name, shape in generate.SHAPES.items() if name not in generate.WITH_FIELDS}
    check(plain | {f"{n} layers": partial(generate.layers, depth=n) for n in [2, 4, 7, 15]})
