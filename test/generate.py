"""Writes large made-up programs: python3 generate.py SHAPE NUMBER... > big.facts

Most shapes take about how many facts to write, as in `modules 2000000`. Those in OTHER_SHAPES take
their functions' own arguments, as in `app 32000 500 1 25`."""
import random
import re
import sys
from functools import partial


def body(rng, name, callee, shared):
    """About 25 facts in which each variable is set from earlier ones, as in most real code."""
    yield f"fn {name}(a, b)"
    known = ["a", "b"]
    for n in range(24):
        new, x, y, kind = f"v{n}", rng.choice(known), rng.choice(known), rng.randrange(100)
        if kind < 8:
            yield f"{name}: *{x} = {y}"
        elif kind < 12:
            yield f"{name}: {x} = {y}"
        elif kind < 13:
            yield f"{name}: {shared()} = {x}"
        else:
            known.append(new)
            if kind < 21:
                yield f"{name}: {new} = new {name}_{n}"
            elif kind < 22:
                yield f"{name}: {new} = &{callee()}"
            elif kind < 25:
                yield f"{name}: {new} = {shared()}"
            elif kind < 42:
                yield f"{name}: {new} = *{x}"
            elif kind < 50:
                yield f"{name}: {new} = {callee()}({x}, {y})"
            elif kind < 51:
                yield f"{name}: {new} = (*{x})({y})"
            else:
                yield f"{name}: {new} = {x}"
    yield f"{name}: return {rng.choice(known)}"


def modules(size, module_size=40):
    """Modules whose functions call each other. One in ten is handed the object Config."""
    rng = random.Random(1)
    yield "fn main()"
    yield "main: config = new Config"
    for m in range(size // (25 * module_size)):
        if m % 10 == 0:
            yield f"main: m{m}_f0(config)"
        for f in range(module_size):
            yield from body(
                rng,
                f"m{m}_f{f}",
                callee=lambda: f"m{m}_f{rng.randrange(module_size)}",
                shared=lambda: f"@m{m}_g{rng.randrange(module_size // 4)}",
            )


def tangle(size):
    """One module, in which a large share of the references reach a large share of the objects."""
    return modules(size, module_size=size // 25)


def chain(size):
    """Config is copied from each variable to the next, and written through the last."""
    yield from ["fn main()", "main: v0 = new Config", f"main: *v{size} = 0"]
    for n in range(size):
        yield f"main: v{n + 1} = v{n}"


def ladder(size):
    """A chain with an object for each variable, so that each set is larger than the last."""
    yield from chain(size // 2)
    for n in range(size // 2):
        yield f"main: v{n} = new o{n}"


def ring(size):
    """A ladder whose ends are joined. Its sets only fit in memory if the loop is collapsed."""
    yield from ladder(size)
    yield f"main: v0 = v{size // 2}"


def handlers(size):
    """One table of callbacks, which are all passed Config by one call, and all write it."""
    yield from ["fn main()", "main: table = new Table", "main: config = new Config"]
    yield from ["main: next = *table", "main: (*next)(config)"]
    for n in range(size // 4):
        yield from [f"fn h{n}(p)", f"h{n}: *p = 0", f"main: f{n} = &h{n}", f"main: *table = f{n}"]


def nested(size):
    """A linked list that ends at Config. Each load has to wait for the one before it."""
    last = size // 3
    yield from ["fn main()", "main: p0 = n0", f"main: n{last} = new Config", f"main: *p{last} = 0"]
    for n in range(last):
        yield from [f"main: n{n} = new o{n}", f"main: *n{n} = n{n + 1}", f"main: p{n + 1} = *p{n}"]


def layers(size, depth=3):
    """Many lists of one depth, and as many readers, which each load their way down all of them."""
    yield from ["fn main()", f"main: a0_{depth} = new Config", f"main: *p0_{depth} = 0"]
    for n in range(size // (3 * depth + 4)):
        yield from [f"main: a{n}_0 = new o{n}_0", f"main: all = a{n}_0"]
        yield from [f"main: p{n}_0 = all", f"main: p{n}_0 = new own{n}"]
        for k in range(1, depth + 1):
            yield from [f"main: a{n}_{k} = new o{n}_{k}", f"main: *a{n}_{k - 1} = a{n}_{k}"]
            yield f"main: p{n}_{k} = *p{n}_{k - 1}"


def late_layers(size):
    """The readers of `layers` get the lists only after one of them has been all the way down."""
    for line in layers(size):
        yield line if line.startswith("main: p0_") else line.replace("= all", "= later")
    yield from ["main: *p0_3 = all", "main: later = *a0_3"]


def registry(size):
    """Each callback gets to its call through a box. At both ends, copies lead all over the program."""
    yield from ["fn main()", "main: @config = new Config"]
    for n in range(size // 12):
        yield from [f"fn h{n}(p)", f"h{n}: *p = 0", f"fn f{n}()"]
        yield from [f"f{n}: own = &h{n}", f"f{n}: @all = own", f"f{n}: any = @all"]
        yield from [f"f{n}: box = new Box{n}", f"f{n}: *box = own", f"f{n}: hook = *box"]
        yield from [f"f{n}: @default = box", f"f{n}: hook = @default", f"f{n}: (*hook)(@config)"]


def funnel(size):
    """Many writers get Config by one long chain, so the answer is far larger than the facts."""
    yield from chain(size // 3)
    yield f"main: @config = v{size // 3}"
    for n in range(size // 3):
        yield from [f"fn w{n}()", f"w{n}: *@config = 0"]


def walks(size, children=4, walk=("p = *p",), links=("*x",)):
    """One tree whose last node is Config, and a function for each node that walks all of it."""
    count = size // (7 + len(walk))
    yield from ["fn main()", "main: @root = make0()", "walk0: *p = 0"]
    for n in range(count):
        node, parent = "Config" if n == count - 1 else f"Node{n}", f"make{(n - 1) // children}"
        yield from [f"fn make{n}()", f"make{n}: x = new {node}", f"make{n}: return x"]
        if n > 0:
            yield from [f"{parent}: c{n} = make{n}()", f"{parent}: {links[n % len(links)]} = c{n}"]
        yield from [f"fn walk{n}(p)", f"main: walk{n}(@root)"]
        yield from (f"walk{n}: {fact.format(n=n)}" for fact in walk)


def with_fields(shape, names, share=0.95):
    """Gives a share of a shape's loads and stores a field, from as many names."""

    def lines(size):
        rng = random.Random(2)
        for line in shape(size):
            if "*" in line and "(" not in line and rng.random() < share:
                line = re.sub(r"\*(\S+)", rf"\1->f{rng.randrange(names)}", line)
            yield line

    return lines


def big_struct(size, names=10_000):
    """One object with thousands of fields. Each is set by one function and used by many."""
    yield from ["fn main()", "main: @app = new App", "main: config = new Config", "main: @app->f0 = config"]
    for n in range(size // 4):
        yield from [f"fn f{n}()", f"f{n}: p = @app->f{n % names}", f"f{n}: p->count = 0"]
        if n < names:
            yield from [f"f{n}: own = new o{n}", f"f{n}: @app->f{n} = own"]


def container(size, names=10_000):
    """A list that every object is put in, and a walker for each, which uses one of many fields."""
    yield from walks(size * 2 // 3, 1, ["p = p->next", "own = new Own{n}"], ["x->next"])
    for n in range(size * 2 // 27):
        yield from [f"walk{n}: q = p->f{n % names}", f"walk{n}: q->f{n % 7} = own"]
        yield f"make{n}: x->f{n % names} = @root" if n % 2 else f"make{n}: y = x->f{n % names}"


def wide_nested(size, objects=9, fields=5):
    """Like `nested`, but each link may be any of several objects, which have several fields."""
    last = size // (objects + 2 * fields)
    yield from ["fn main()", "main: p0 = n0", f"main: n{last} = new Config", f"main: p{last}->f0 = 0"]
    for n in range(last):
        yield from (f"main: n{n} = new o{n}_{k}" for k in range(objects))
        yield from (f"main: n{n}->f{k} = n{n + 1}" for k in range(fields))
        yield from (f"main: x{n}_{k} = p{n}->f{k}" for k in range(1, fields))
        yield f"main: p{n + 1} = p{n}->f0"


def hand_me_downs(functions, seed=1, slot="*p"):
    """Each function hangs a new object on its argument, loads from it, and passes one of the three on."""
    below = random.Random(seed).randrange
    yield from ["fn main()", "main: p = new Config", "main: f0(p)"]
    for n in range(functions):
        yield from [f"fn f{n}(p)", f"f{n}: n = new O{n}", f"f{n}: {slot} = n", f"f{n}: x = {slot}"]
        yield from (f"f{below(n)}: f{n}({'pnx'[below(3)]})" for _ in range(2 if n else 0))


def structs(functions, copiers):
    """Fifty struct types of eight fields. `copiers` is the percentage of functions that call memcpy."""
    below = random.Random(1).randrange
    yield from ["fn memcpy(d, s)", "memcpy: t = *s", "memcpy: *d = t"]

    def callee(kind):
        return f"f{below(functions // 50) * 50 + kind % 50}"

    for n in range(functions):
        t, stored, loaded = n % 50, below(8), below(8)
        facts = [f"n = new O{n}", f"a->m{t}_{stored} = n", f"{callee(t * 8 + stored)}(n)"]
        facts += [f"c = a->m{t}_{loaded}", f"{callee(t * 8 + loaded)}(c)"]
        facts += [f"{callee(t)}(@g{t})"] * (below(4) == 0) + [f"@g{t} = a"] * (below(5) == 0)
        facts += [f"memcpy(a, @g{t})"] * (below(100) < copiers)
        yield from [f"fn f{n}(a)", *(f"f{n}: {fact}" for fact in facts)]


def app(functions, names, allocations, tested=0, loads=3):
    """One big struct is passed everywhere. A percentage of the functions have a test that makes its own."""
    below = random.Random(1).randrange
    yield from ["fn main()", "main: f0(app)", *(f"main: app = new App{k}" for k in range(allocations))]
    for n in range(functions):
        yield from [f"fn f{n}(app)", f"f{n}: o = new O{n}", f"f{n}: app->m{below(names)} = o"]
        yield from (f"f{n}: x{k} = app->m{below(names)}" for k in range(loads))
        yield from (f"f{below(n)}: f{n}(app)" for _ in range(2 if n else 0))
        if n % 100 < tested:
            yield from [f"fn test_{n}()", f"test_{n}: a = new Mock{n}", f"test_{n}: f{n}(a)"]


field_list = partial(walks, children=1, links=["x->next"])
field_tree = partial(walks, children=2, links=["x->left", "x->right"])

WALKS = {
    "walks": walks,
    "list_walks": partial(walks, children=1),
    "two_step_walks": partial(walks, walk=["q = *p", "p = q"]),
    "recursive_walks": partial(walks, walk=["q = *p", "walk{n}(q)"]),
    "allocating_walks": partial(walks, walk=["p = *p", "p = new Own{n}"]),
    "writing_walks": partial(walks, walk=["p = *p", "*p = 0"]),
}

FIELD_WALKS = {
    "next_walks": partial(field_list, walk=["p = p->next"]),
    "two_step_next_walks": partial(field_list, walk=["q = p->next", "p = q"]),
    "cast_walks": partial(field_list, walk=["p = *p"]),
    "binary_walks": partial(field_tree, walk=["p = p->left", "p = p->right"]),
    "writing_binary_walks": partial(field_tree, walk=["p = p->left", "p = p->right", "p->count = 0"]),
    "reading_binary_walks": partial(field_tree, walk=["p = p->left", "p = p->right", *(f"{x} = p->{x}" for x in "abc")]),
    "recursive_binary_walks": partial(field_tree, walk=["l = p->left", "walk{n}(l)", "r = p->right", "walk{n}(r)"]),
}

WALKS |= FIELD_WALKS

WITH_FIELDS = FIELD_WALKS | {
    "field_modules": with_fields(modules, 10_000),
    "field_tangle": with_fields(tangle, 10_000),
    "few_field_tangle": with_fields(tangle, 8),
    "field_nested": with_fields(nested, 1),
    "field_layers": with_fields(partial(layers, depth=7), 1, share=1),
    "big_struct": big_struct,
    "container": container,
}

SHAPES = WALKS | WITH_FIELDS | {
    shape.__name__: shape
    for shape in [
        modules, tangle, chain, ladder, ring, handlers, nested, layers, late_layers, registry, funnel
    ]
}

# These aren't among those that have to keep in step with the facts.
OTHER_SHAPES = {shape.__name__: shape for shape in [hand_me_downs, structs, app, wide_nested]}


def by_name(name, *numbers):
    return (SHAPES | OTHER_SHAPES)[name](*map(int, numbers))


if __name__ == "__main__":
    print("\n".join(by_name(*sys.argv[1:])))
