"""Runs the built program, $PROGRAM, for the scripts here and in slow/.

Each function takes the facts, a command and that command's other arguments. The facts are a list of
lines, which are piped in, or a file from `saved`."""
import os
import subprocess
import tempfile
import threading
import time
from contextlib import contextmanager
from itertools import zip_longest
from math import inf
from pathlib import Path

CLOSED_PIPE = 141


@contextmanager
def saved(lines):
    """Gives a file with the lines. It never holds them all, since a child's peak memory includes ours."""
    with tempfile.NamedTemporaryFile("w") as file:
        file.writelines(f"\n{line}" if at else line for at, line in enumerate(lines))
        file.flush()
        yield Path(file.name)


class Run:
    """Starts the program, for a `with` block that reads its `stdout`. It's stopped if it passes a
    limit, and has to exit with `expected_code`. Afterwards `seconds` has its processor time, on all
    cores together, and `kilobytes` its peak memory."""

    def __init__(self, facts, command, *operands, seconds=inf, megabytes=inf, timeout=300):
        is_piped = not isinstance(facts, Path)
        self.arguments = [command, "-" if is_piped else str(facts), *operands]
        self.child = subprocess.Popen(
            [os.environ["PROGRAM"], *self.arguments], stdin=subprocess.PIPE, stdout=subprocess.PIPE, bufsize=1 << 20
        )
        self.stdout, self.expected_code, self.overrun = self.child.stdout, 0, None
        self.has_ended = threading.Event()
        self.watcher = threading.Thread(target=self.watch, args=[seconds, megabytes, timeout], daemon=True)
        self.watcher.start()
        with self.child.stdin:
            self.child.stdin.write("\n".join(facts if is_piped else []).encode())

    def watch(self, seconds, megabytes, timeout):
        deadline = time.monotonic() + timeout
        while not self.has_ended.wait(0.02):
            stat = Path(f"/proc/{self.child.pid}/stat").read_text().rpartition(")")[2].split()
            spent = (int(stat[11]) + int(stat[12])) / os.sysconf("SC_CLK_TCK")
            used = int(stat[21]) * os.sysconf("SC_PAGE_SIZE") // 1_000_000
            if spent > seconds or used > megabytes or time.monotonic() > deadline:
                self.overrun = f"stopped at {spent:.0f} s and {used} MB"
                os.kill(self.child.pid, 9)
                return

    def __enter__(self):
        return self

    def __exit__(self, failure, *_):
        self.stdout.close()
        os.waitid(os.P_PID, self.child.pid, os.WEXITED | os.WNOWAIT)  # The watcher still needs its id.
        self.has_ended.set()
        self.watcher.join()
        _, status, usage = os.wait4(self.child.pid, 0)
        self.child.returncode = os.waitstatus_to_exitcode(status)
        self.seconds, self.kilobytes = usage.ru_utime + usage.ru_stime, usage.ru_maxrss
        assert not self.overrun, (self.arguments, self.overrun)
        assert failure or self.child.returncode == self.expected_code, (self.arguments, self.child.returncode)


def output(facts, *arguments, **limits):
    with Run(facts, *arguments, **limits) as run:
        return run.stdout.read().decode()


def expect_lines(expected, facts, *arguments, **limits):
    """Compares a line at a time, since an answer may not fit in memory."""
    with Run(facts, *arguments, **limits) as run:
        for found, line in zip_longest(run.stdout, expected, fillvalue=""):
            assert found == line.encode(), (run.arguments, found[:200], line[:200])


def measure(facts, *arguments, megabytes_read=inf, **limits):
    """Returns a finished Run, with its answer's `first_line`. A longer answer than asked for is cut short."""
    with Run(facts, *arguments, **limits) as run:
        run.first_line, count = run.stdout.readline().decode(), 0
        while count < megabytes_read and run.stdout.read(1_000_000):
            count += 1
        if count == megabytes_read:
            run.expected_code = CLOSED_PIPE
    return run
