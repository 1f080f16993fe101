"""Checks that the memory and the processor time of `writers` and `calls` keep in step with the facts."""
import sys

import harness


def cost(lines, *arguments):
    """Returns the seconds and kilobytes that one thread takes, for up to 200 MB of the answer."""
    with harness.saved(lines) as facts:
        run = harness.measure(facts, *arguments, "-j", "1", megabytes_read=200)
    return run.seconds, run.kilobytes


def complaint(shape, *arguments):
    times = []
    for size in [50_000, 400_000]:
        seconds, kilobytes = cost(shape(size), *arguments)
        if kilobytes > 40_000 + size:
            return f"{kilobytes // 1000} MB for {size} facts"
        times.append(seconds)

    # Eight times the facts take 8 to 15 times as long, or 64 times if the cost is quadratic.
    if times[1] > 1 + 24 * times[0]:
        return f"{times[0]:.2f} s grew to {times[1]:.2f} s"


def check(shapes):
    complaints = [
        f"{name}, {arguments[0]}: {found}"
        for name, shape in shapes.items()
        for arguments in [["writers", "Config"], ["calls"]]
        if (found := complaint(shape, *arguments))
    ]
    sys.exit("\n".join(complaints) or None)
