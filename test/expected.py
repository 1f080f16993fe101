"""What each command should answer, going by fixpoint.py."""
import re
from functools import cache, lru_cache

from fixpoint import Fixpoint, parts
from reference import full_name, stores_in

INDIRECT_CALL = re.compile(r"(\w+): .*\(\*(\S+)\)\(")


@lru_cache(maxsize=2000)
def worded(solved, bits):
    return " ".join(solved.names(bits))


class Expected:
    """It solves each part of the program only when a question needs it."""

    def __init__(self, lines):
        self.parts = list(parts(lines))
        self.solved = cache(lambda number: Fixpoint(self.parts[number]))

    def stores(self, asked):
        """Returns the function and the line of each store that may change `Object` or `Object.field`, sorted."""
        name, dot, field = asked.partition(".")
        found = set()
        for number, part in enumerate(self.parts):
            if any(line.endswith(f" new {name}") for line in part):
                solved = self.solved(number)
                for line, function, pointer, stored in stores_in(part):
                    if solved.sets[pointer] & solved.bit[name] and (not dot or stored in ["", f".{field}"]):
                        found.add((function, line))
        return sorted(found)

    def writers(self, asked):
        return sorted({function for function, _ in self.stores(asked)})

    def points_to(self):
        """Yields the lines of `points-to`, in order."""
        solutions = map(self.solved, range(len(self.parts)))
        references = [(place, solved, bits) for solved in solutions for place, bits in solved.references()]
        references.sort(key=lambda row: row[0].split("."))
        return (f"{place} -> {worded(solved, bits)}\n" for place, solved, bits in references)

    def calls(self, lines):
        """Yields the lines of `calls`, in order. `lines` has the facts as they stand in the file."""
        first_line = {line: number for number, line in reversed(list(enumerate(lines, 1)))}
        calls = set()
        for number, part in enumerate(self.parts):
            solved = self.solved(number)
            functions = sum(bit for target, bit in solved.bit.items() if target.endswith("()"))
            for line in part:
                if use := INDIRECT_CALL.match(line):
                    bits = solved.sets[full_name(*use.groups())]
                    calls.add((use[1], line, worded(solved, bits & functions) or "nothing"))
        return (f"line {first_line[line]}: {line} -> {callees}\n" for _, line, callees in sorted(calls))
