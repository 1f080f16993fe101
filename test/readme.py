#!/usr/bin/env python3
"""Writes C as README.md's tables say to. The built program, $PROGRAM, has to find the writer."""
import os
import re
import subprocess
from pathlib import Path

README = (Path(__file__).parent.parent / "README.md").read_text()
ROWS = [line[2:-2].split(" | ") for line in README.splitlines() if line.startswith("| ")]


def written(statement, kind):
    """Follows a row for that kind of field, or else a general one. With neither, C is a fact."""
    for prefix in [[kind], []]:
        for *start, forms, advice in (row for row in ROWS if len(row) > 1):
            if start == prefix and f"`{statement}`" in forms:
                facts = re.findall(r"`(.*?)`", advice)
                return facts[:2] if facts[0].startswith("t = ") else facts[:1]
    return [statement]


def expect_writer(asked, *functions):
    """Each function is a declaration and its facts. The last one changes what's asked about."""
    lines = []
    for declaration, *facts in functions:
        name = declaration.partition("(")[0]
        lines += [f"fn {declaration}", *(f"{name}: {fact}" for fact in facts)]
    command = [os.environ["PROGRAM"], "writers", "-", asked]
    output = subprocess.check_output(command, input="\n".join(lines), text=True)
    assert name in output.splitlines(), (lines, output)


# strcpy(p->a, s), where a is an array
expect_writer("Box.a", ["f()", "p = new Box", *written("g(p->a)", "an array")], ["g(q)", "*q = 0"])

# A pointer is stored in one member of a union, and loaded from another.
union = written("p->a = q", "a union's member") + written("r = p->b", "a union's member")
expect_writer("Box", ["f()", "q = new Box", "p = new U", *union, "*r = 0"])
