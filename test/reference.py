"""A plain solver and a check of chains, which know only the facts' text and what the command prints."""
import re
from collections import defaultdict

CALL = re.compile(r"(?:(\S+) = )?(?:\(\*(\S+)\)|(\w+))\((.*)\)")
STEP = re.compile(r"  (\d+)\. (\S+) -> (\S+) +by (?:([\d, ]+) and )?line (\d+): (.*)")
STORE = re.compile(r"  So it may change (\S+) at line (\d+): ((\w+): (\S+) = \S+)")


def full_name(function, variable):
    return variable if variable[0] == "@" else f"{function}.{variable}"


def access(operand):
    """Returns an operand's variable, and "" for `*`, ".name" for a field or None for neither."""
    if operand[0] == "*":
        return operand[1:], ""
    variable, arrow, field = operand.partition("->")
    return variable, f".{field}" if arrow else None


def stores_in(lines):
    """Yields each store with its function, its pointer and its field."""
    for line in lines:
        if store := re.match(r"(\w+): (\*\S+|\S+->\S+) =", line):
            pointer, field = access(store[2])
            yield line, store[1], full_name(store[1], pointer), field


class Facts:
    def __init__(self, lines):
        self.lines = lines
        declarations = [re.findall(r"[@\w]+", line) for line in lines if line.startswith("fn ")]
        self.parameters = {words[1]: words[2:] for words in declarations}
        self.fields = defaultdict(set)  # those of each object that have been stored to so far

    def rule(self, line):
        """Returns a fact's pointer, or None, and a function from that pointer's target to the
        fact's (source, destination) pairs. The source &x stands for a reference to just x."""
        function, code = line.split(": ")
        if call := CALL.fullmatch(code):
            result, pointer, callee, arguments = call.groups()

            def bindings(target):
                name = callee or target.removesuffix("()")
                if name == target:
                    return []
                pairs = zip(re.findall(r"[@\w]+", arguments), self.parameters[name])
                returned = [(f"{name}.return", full_name(function, result))] if result else []
                return [(full_name(function, a), full_name(name, p)) for a, p in pairs] + returned

            return pointer and full_name(function, pointer), bindings

        left, right = code.replace("return ", "return = ").split(" = ")
        (a, stored), (b, loaded) = access(left), access(right)
        a, b = full_name(function, a), full_name(function, b)

        def stores(target):
            self.fields[target].add(stored)
            return [] if target.endswith("()") else [(b, f"*{target}{stored}")]

        def loads(target):
            fields = ["", loaded] if loaded else ["", *self.fields[target]]
            return [] if target.endswith("()") else [(f"*{target}{field}", a) for field in fields]

        if stored is not None:
            return a, stores
        if loaded is not None:
            return b, loads
        if right[0] == "&":
            b = f"{right}()"
        if right.startswith("new "):
            b = f"&{right[4:]}"
        return None, lambda _: [(b, a)]

    def solve(self):
        rules = [self.rule(line) for line in self.lines if not line.startswith("fn ")]
        world, size = defaultdict(set), -1
        while size < (size := sum(map(len, world.values()))):
            for pointer, pairs in rules:
                for target in list(world[pointer]) if pointer else [None]:
                    for source, to in pairs(target):
                        world[to] |= {source[1:]} if source[0] == "&" else world[source]
        return {place: targets for place, targets in world.items() if targets}

    def check_chains(self, output, name):
        """Checks every step that `writers` printed, and returns the writers."""
        writers = []
        for section in output.split("\n\n")[1:]:
            writer, *steps, last = [x for x in section.splitlines() if not x.startswith("  And at")]
            shown = {}
            for step in steps:
                number, place, target, premises, line, text = STEP.fullmatch(step).groups()
                assert self.lines[int(line) - 1] == text, step
                given = [shown[n] for n in premises.split(", ")] if premises else []
                source, carried = given[0] if given else (f"&{target}", target)
                through, reached = given[1] if len(given) == 2 else (None, None)
                pointer, pairs = self.rule(text)
                assert carried == target and through == pointer, step
                assert (source, place) in pairs(reached), step
                shown[number] = (place, target)
            changed, line, text, function, pointer = STORE.fullmatch(last).groups()
            assert (changed, function, text) == (name, writer, self.lines[int(line) - 1]), last
            (pointer, stored), (object_name, _, asked) = access(pointer), name.partition(".")
            assert stored is not None and (not asked or stored in ["", f".{asked}"]), last
            assert shown[str(len(steps))] == (full_name(function, pointer), object_name), last
            writers.append(writer)
        return writers
