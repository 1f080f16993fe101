"""A solver that's quick enough for the largest loads. Every place has a set of its own, which is an
int with a bit for each target. It shares no sets, and has no hubs, ports or collapsed loops. It reads
the facts for itself, apart from reference.py's plain solver, which threads.py compares it with."""
import re
from collections import defaultdict, deque
from functools import cache
from itertools import compress

from reference import CALL, access, full_name

OWNER = re.compile(r"(?:fn )?(\w+)")
SHARED_NAME = re.compile(r"@\w+|new \w+|(?<=&)\w+|\b\w+(?=\()")
DIGIT_VALUES = bytes.maketrans(b"01", b"\0\1")


def parts(lines):
    """Groups the lines that are connected by a function, an object or a global."""
    bodies, neighbors = defaultdict(list), defaultdict(list)
    for line in lines:
        bodies[OWNER.match(line)[1]].append(line)
    for function, body in bodies.items():
        for name in SHARED_NAME.findall("\n".join(body)):
            neighbors[function].append(name)
            neighbors[name].append(function)
    for function in bodies:
        part, stack = [], [function]
        while stack:
            name = stack.pop()
            if name in neighbors:
                stack += neighbors.pop(name)
                part += bodies.get(name, [])
        if part:
            yield part


def halves(first, bits):
    """Splits a set whose lowest bit is for target `first`. Similar sets have halves in common."""
    width = 1 << (bits.bit_length() - 1).bit_length() - 1
    low = bits & (1 << width) - 1
    return [(first + width, bits >> width)] + [(first, low)] * (low != 0)


class Fixpoint:
    def __init__(self, lines):
        declarations = [re.findall(r"[@\w]+", line) for line in lines if line.startswith("fn ")]
        self.parameters = {words[1]: words[2:] for words in declarations}
        self.has_fields = any("->" in line for line in lines)
        self.copies = defaultdict(list)
        self.seeds, self.reads, self.writes = [], [], []
        for line in lines:
            if not line.startswith("fn "):
                self.add(*line.split(": "))

        # This is the order that they're printed in.
        self.targets = sorted({t for _, t in self.seeds}, key=lambda t: (t.endswith("()"), t))
        self.bit = {target: 1 << n for n, target in enumerate(self.targets)}
        self.sets = defaultdict(int)
        news = [(place, self.bit[target]) for place, target in self.seeds]
        while self.spread(news):
            news = [*self.read_through_pointers(), *self.write_through_pointers()]

    def add(self, function, code):
        """A role is "return", the position of a parameter, or what follows `*object` in a place's
        name. The made-up field `.*` has all that's stored by name."""
        if call := "(" in code and CALL.fullmatch(code):
            result, pointer, callee, arguments = call.groups()
            for role, argument in enumerate(re.findall(r"[@\w]+", arguments)):
                if pointer:
                    self.writes.append((full_name(function, pointer), role, full_name(function, argument)))
                elif parameter := self.place_in(f"{callee}()", role):
                    self.copies[full_name(function, argument)].append(parameter)
            if result and pointer:
                self.reads.append((full_name(function, pointer), "return", full_name(function, result)))
            elif result:
                self.copies[f"{callee}.return"].append(full_name(function, result))
            return

        left, right = code.replace("return ", "return = ").split(" = ")
        (to, stored), (source, loaded) = access(left), access(right)
        to, source = full_name(function, to), full_name(function, source)
        if stored is not None:
            self.writes += [(to, role, source) for role in ([stored, ".*"] if stored else [""])]
        elif loaded is not None:
            self.reads.append((source, "", to))
            if self.has_fields:
                self.reads.append((source, loaded or ".*", to))
        elif right[0] == "&":
            self.seeds.append((to, f"{right[1:]}()"))
        elif right.startswith("new "):
            self.seeds.append((to, right[4:]))
        else:
            self.copies[source].append(to)

    def place_in(self, target, role):
        function = target.removesuffix("()")
        is_for_objects = isinstance(role, str) and role != "return"
        if is_for_objects != (function == target):
            return None
        if is_for_objects:
            return f"*{target}{role}"
        names = ["return"] if role == "return" else self.parameters[function][role:]
        return full_name(function, names[0]) if names else None

    def spread(self, news):
        """Adds targets to places and to all of their copies. Returns whether any was new."""
        queue, waiting = deque(), set()

        def include(place, bits):
            if (union := self.sets[place] | bits) != self.sets[place]:
                self.sets[place] = union
                if place not in waiting:
                    waiting.add(place)
                    queue.append(place)

        for place, bits in news:
            include(place, bits)
        has_grown = bool(queue)
        while queue:
            waiting.remove(source := queue.popleft())
            for place in self.copies.get(source, []):
                include(place, self.sets[source])
        return has_grown

    def read_through_pointers(self):
        @cache
        def gather(role, first, bits):
            if bits & bits - 1 == 0:
                return self.sets.get(self.place_in(self.targets[first + bits.bit_length() - 1], role), 0)
            found = [gather(role, *half) for half in halves(first, bits)]
            return found[0] | found[-1]

        return [(to, gather(role, 0, self.sets[p])) for p, role, to in self.reads if self.sets[p]]

    def write_through_pointers(self):
        pending = defaultdict(int)
        for pointer, role, source in self.writes:
            if self.sets[pointer] and self.sets[source]:
                pending[role, 0, self.sets[pointer]] |= self.sets[source]
        while pending:
            wider, pending = pending, defaultdict(int)
            for (role, first, bits), written in wider.items():
                if bits & bits - 1:
                    for half in halves(first, bits):
                        pending[(role, *half)] |= written
                elif place := self.place_in(self.targets[first + bits.bit_length() - 1], role):
                    yield place, written

    def references(self):
        """Yields each place that `points-to` has a line for, with its set."""
        return ((place, bits) for place, bits in self.sets.items() if bits and not place.endswith(".*"))

    def names(self, bits):
        return list(compress(self.targets, f"{bits:b}"[::-1].encode().translate(DIGIT_VALUES)))
