"""Runs the built program, $PROGRAM, and stops it if it takes too much."""
import os
import subprocess
import tempfile
import time
from pathlib import Path


def run(lines, command, *operands, seconds, megabytes):
    """Returns what it prints. `seconds` is processor time, on all cores together."""
    with tempfile.NamedTemporaryFile("w") as facts, tempfile.TemporaryFile("w+") as output:
        facts.write("\n".join(lines))
        facts.flush()
        with subprocess.Popen([os.environ["PROGRAM"], command, facts.name, *operands], stdout=output) as child:
            while child.poll() is None:
                stat = Path(f"/proc/{child.pid}/stat").read_text().rpartition(")")[2].split()
                spent = (int(stat[11]) + int(stat[12])) / os.sysconf("SC_CLK_TCK")
                used = int(stat[21]) * os.sysconf("SC_PAGE_SIZE") // 1_000_000
                if spent > seconds or used > megabytes:
                    child.kill()
                    raise AssertionError(f"{command} on {len(lines)} facts: stopped at {spent:.0f} s and {used} MB")
                time.sleep(0.02)
        assert child.returncode == 0, (command, operands)
        output.seek(0)
        return output.read()
