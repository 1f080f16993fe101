#!/usr/bin/env python3
"""Holds the built program, $PROGRAM, to README.md. Each example has to print what's shown, and C
that's written as the tables say has to keep its writer."""
import re
import textwrap
from pathlib import Path

import harness

ROOT = Path(__file__).parent.parent
README = (ROOT / "README.md").read_text()
ROWS = [line[2:-2].split(" | ") for line in README.splitlines() if line.startswith("| ")]


def written(statement, kind):
    """Follows a row for that kind of field, or else a general one. With neither, C is a fact."""
    for is_general in [False, True]:
        for *start, forms, advice in (row for row in ROWS if len(row) > 1):
            applies = not start if is_general else start and start[0].startswith(kind)
            if applies and f"`{statement}`" in forms:
                facts = re.findall(r"`(.*?)`", advice)
                return facts[:2] if facts[0].startswith("t = ") else facts[:1]
    return [statement]


def expect_writer(asked, *functions):
    """Each function is a declaration and its facts. The last one changes what's asked about."""
    lines = []
    for declaration, *facts in functions:
        name = declaration.partition("(")[0]
        lines += [f"fn {declaration}", *(f"{name}: {fact}" for fact in facts)]
    output = harness.output(lines, "writers", asked)
    assert name in output.splitlines(), (lines, output)


examples = re.findall(r"^    \$ tmp/whocan (.*)\n((?:    [^$].*\n|\n)*)", README, re.MULTILINE)
assert len(examples) == README.count("tmp/whocan ") > 0
for arguments, shown in examples:
    command, path, *operands = arguments.split()
    assert harness.output(ROOT / path, command, *operands) == textwrap.dedent(shown).rstrip() + "\n", arguments

# However a pointer to a part of Box gets out, as to strcpy, a store through it changes that part.
for kind, statement in [
    *(("an array", c) for c in ["g(p->a)", "q = p->a", "q = &p->a[i]", "return p->a", "r->b = p->a"]),
    *(("a struct", c) for c in ["g(&p->a)", "q = &p->a"]),
]:
    uses = ["g(q)", "returned = f()", "g(returned)", "stored = r->b", "g(stored)"]
    facts = ["p = new Box", "r = new Other", "first = p->a", *written(statement, kind), *uses]
    for asked in ["Box", "Box.a"]:
        expect_writer(asked, ["f()", *facts], ["g(q)", "*q = 0"])

# However a struct that points to Box is copied out of p, the copy points to Box too.
for statement in ["g(p->a)", "q = p->a", "return p->a", "r->b = p->a", "*r = p->a"]:
    facts = ["box = new Box", "p = new Outer", "p->a = box", "r = new Other"]
    expect_writer("Box", ["f()", *facts, *written(statement, "a struct"), *uses], ["g(q)", "*q = 0"])

# What's stored in one member of a union comes out of any.
for store in ["p->a = q", "p->b = q", "*p = q"]:
    for load in ["r = p->a", "r = p->b", "r = *p"]:
        union = written(store, "a union's member") + written(load, "a union's member")
        expect_writer("Box", ["f()", "q = new Box", "p = new U", *union, "*r = 0"])
