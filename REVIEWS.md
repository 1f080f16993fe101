# Reviews

## 2027-01-08, at e535065
I found one bug, which is about cost, and no wrong answer or panic.

### Bug: under 100,000 ordinary facts with fields take over 12 GB
The input is like C with 50 struct types, each with eight pointer fields and one global. Each function takes one struct, sets one field, loads one, and calls two or three functions of the right types. The second argument is the percentage of functions that also call a shared `memcpy`. Save this as structs.py:

    import random, sys
    N, M, R = int(sys.argv[1]), int(sys.argv[2]), random.Random(1).randrange
    print("fn memcpy(d, s)\nmemcpy: t = *s\nmemcpy: *d = t")
    callee = lambda t: f"f{R(N // 50) * 50 + t % 50}"
    for i in range(N):
        t, k, j = i % 50, R(8), R(8)
        body = [f"n = new O{i}", f"a->m{t}_{k} = n", f"{callee(t * 8 + k)}(n)"]
        body += [f"c = a->m{t}_{j}", f"{callee(t * 8 + j)}(c)"]
        body += [f"{callee(t)}(@g{t})"] * (R(4) == 0) + [f"@g{t} = a"] * (R(5) == 0)
        body += [f"memcpy(a, @g{t})"] * (R(100) < M)
        print(f"fn f{i}(a)", *(f"f{i}: {fact}" for fact in body), sep="\n")

Then run `python3 structs.py 15000 1 > app.facts`, and `whocan writers app.facts O1` or `whocan calls app.facts`. These are on four cores:

| Arguments | Facts | Command | What the program did |
|-|-:|-|-|
| `5000 1` | 32,284 | `calls` | 4 s, 0.4 GB |
| `10000 1` | 64,591 | either | 25 s, 2.5 GB |
| `15000 1` | 96,958 | either | No answer. I stopped it at 12 GB, after 28 s. |
| `10000 0` | 64,473 | `calls` | 1.5 s, 0.15 GB |
| `20000 0` | 128,954 | `calls` | 6 s, 0.5 GB |
| `40000 0` | 257,924 | `calls` | 34 s, 3.9 GB |
| `60000 0` | 387,181 | `writers` | No answer. I stopped it at 12 GB, after 41 s. |

It should answer in seconds. NOTES.md says that the time and memory of both commands keep in step with the facts, for a few million facts in ordinary shapes. The ticket on fields asked for under 1 GB on two million. For `15000 1`, the right answer has 10,047 writers, which a plain solver in Python found in 7 s and 200 MB. For `10000 1`, that took 3 s and 110 MB, and gave the same 6,812 writers as the program. It didn't finish the last two rows in 100 s.

The answer's size doesn't explain it, since `calls` has nothing to print here. README.md's table of costly shapes doesn't have this one. It says only that "hundreds of large sets that all flow into each other can also be costly", and that those tried took under a second.

### For the owner to decide
README.md or NOTES.md gives each of these, so none is counted as a bug. I ran them all. ` / ` is a line's end.
- **A chain can cite a skipped line, and isn't marked.** This is NOTES.md's open question, and the ticket says that none is cited. It reaches real code too, as when a value passes through a skipped wrapper. With `--skip debug_`, `fn f() / f: p = new Box / f: q = debug_id(p) / f: *q = 0 / fn debug_id(x) / debug_id: return x` cites line 6.
- **An "And at" line can be a store that only skipped code leads to.** Nothing shows that, so it reads as if the real program got there.
- **A missing `&` loses a writer without warning.** `fn f() / f: p = new Box / f: h = g / f: (*h)(p) / fn g(a) / g: *a = 0` gives "0 functions may change Box". C allows `h = g`, and `(*g)(p)` too, which is lost in the same way. So is a store through a misspelled variable.
- **So does an extra argument,** as to a variadic function. `fn f() / f: p = new Box / f: g(0, p) / fn g(a) / g: *a = 0` gives 0, and README.md doesn't say how to write `...`.
- **So does a pointer into an object.** If C's `g(&p->a)` is written `g(p)`, and g has `q->b = 0`, then g isn't listed for `Box.a`. The user has to know beforehand where such pointers go, and write `*q` there.
- **Some everyday walks are quadratic.** Both of these are close to rows in README.md's table. Take test/generate.py's next_walks with 8,000 walkers, which needs 0.1 s. An inner loop in each (`q = p->next` and `q = q->next`) makes that 30 s and 7 GB. A test for each, which calls it on one link (`x = makeI()` and `walkI(x)`), makes it 20 s and over 3 GB, even with `--skip test_`.

### What else I tried
- 5,600 random programs, with fields, indirect calls and walks. `points-to`, `calls` and the writers agreed with test/fixpoint.py. With random prefixes, 66,000 chains were valid, and cited a skipped line only where they had to. The heading and the `Skipped:` line were right. Shuffling and repeating facts and options, and changing the thread count, changed only line numbers.
- `--skip` before, among and after the operands. Prefixes that were empty, missing, mistyped or not UTF-8, or that matched every writer. `--skip` with the other commands, and with a wrong object or field.
- `--skip` on 29 of the generator's shapes, at 300,000 facts. It at most doubled the time.
- 30 kinds of list walk, such as unlinking, reversing and appending. Apart from those above, they were slow only where the answer was itself huge.
- 200,000 facts with a byte-order mark, mixed line endings, stray bytes and facts inside comments. The same facts twice over, and a file that was replaced during 100 runs.
- A file cut short, a link, a pipe, a folder, a full disk, closed input and output, and the program's own output as its input.

## 2027-01-08, a second review, at ec5f221
I found three more bugs, all about cost, and no wrong answer or panic. Each should take seconds at most. NOTES.md says that the time and memory of `writers` and `calls` keep in step with the facts, for a few million facts in ordinary shapes, with thousands of field names. Times are on four cores.

### Bug 1: 6,000 facts with no fields take over five minutes, and 12,000 take over 12 GB
Each function hangs a new object on its argument, and loads from that argument. Two earlier functions call it, each with its own argument, its new object or what it loaded. There's no recursion, global or indirect call. Save this as down.py:

    import random, sys
    N, R = int(sys.argv[1]), random.Random(int(sys.argv[2])).randrange
    print("fn main()\nmain: p = new Config\nmain: f0(p)")
    for i in range(N):
        print(f"fn f{i}(p)\nf{i}: n = new O{i}\nf{i}: *p = n\nf{i}: x = *p")
        for _ in range(2 if i else 0): print(f"f{R(i)}: f{i}({'pnx'[R(3)]})")

Then run `python3 down.py 1000 1 > app.facts` and `whocan writers app.facts Config`. The right answers are from the project's own Python solver, test/fixpoint.py.

| Arguments | Facts | Right answer, and Python's cost | What the program did |
|-|-:|-|-|
| `500 1` | 3,001 | 46 writers, 0.2 s, 21 MB | 46 writers, 20 s, 1.6 GB |
| `1000 1` | 6,001 | 73 writers, 0.6 s, 32 MB | No answer. I stopped it after 300 s, at 3.7 GB. |
| `2000 1` | 12,001 | 108 writers, 1.2 s, 120 MB | No answer. I stopped it at 12 GB, after 21 s. |
| `8000 1` | 48,001 | 273 writers, 16 s, 1.7 GB | No answer. I stopped it at 12 GB, after 7 s. |

`calls` is as bad, though it has nothing to print. So was every other seed that I tried: five at 500, and seven at 8,000. With `p->next` for `*p`, `2000 1` still passes 12 GB.

README.md's table of costly shapes doesn't have this one. The nearest is its remark about many functions that walk one structure and store objects of their own in it, but no function here loops or recurses.

### Bug 2: a third allocation of one big struct makes a run 100 times slower
One big struct is passed down through the program, and each function sets one of its fields and loads three. The arguments are the numbers of functions, field names and allocations of the struct, and the percentage of functions that have a test. Save this as app.py:

    import random, sys
    (N, F, A, T), R = map(int, sys.argv[1:]), random.Random(1).randrange
    print("fn main()\nmain: f0(app)", *(f"main: app = new App{k}" for k in range(A)), sep="\n")
    for i in range(N):
        body = [f"o = new O{i}", f"app->m{R(F)} = o"] + [f"x{k} = app->m{R(F)}" for k in range(3)]
        print(f"fn f{i}(app)", *(f"f{i}: {fact}" for fact in body), sep="\n")
        if i: print(f"f{R(i)}: f{i}(app)\nf{R(i)}: f{i}(app)")
        if i % 100 < T: print(f"fn test_{i}()\ntest_{i}: a = new Mock{i}\ntest_{i}: f{i}(a)")

Then run `python3 app.py 250000 10000 3 0 > app.facts` and `whocan writers app.facts App0.m1`.

| Arguments | Facts | What the program did |
|-|-:|-|
| `25000 10000 2 0` | 200,002 | 3 writers, 0.24 s |
| `25000 10000 3 0` | 200,003 | 3 writers, 21 s. `calls` takes as long. |
| `250000 10000 2 0` | 2,000,002 | 28 writers, 2.4 s, 1.0 GB |
| `250000 10000 3 0` | 2,000,003 | 28 writers, 236 s, 1.4 GB |
| `250000 1000 3 0` | 2,000,003 | 260 writers, 67 s, 1.5 GB |

The only fact that's added is `main: app = new App2`. The ticket on fields began "Old code hangs everything on a few big structs", and asked for seconds and under 1 GB on two million facts with 10,000 field names. test/fixpoint.py solves the second row in 3 s.

### Bug 3: tests that each make their own struct take a run from 0.25 s to two minutes
This uses app.py and the same command. Each test allocates a struct, and passes it to one function.

| Arguments | Facts | What the program did |
|-|-:|-|
| `32000 500 1 0` | 256,001 | 60 writers, 0.25 s, 0.13 GB |
| `32000 500 1 25` | 280,001 | 60 writers, 111 s, 2.8 GB |
| `8000 500 1 0` | 64,001 | 24 writers, 0.08 s, 0.04 GB |
| `8000 500 1 25` | 70,001 | 24 writers, 17 s, 0.4 GB. `--skip test_` takes 13 s, and `calls` 12 s. |

The tests add no writer of App0, and they're the kind of code that `--skip` was asked for. With `*app` for every field, the second row's shape takes 0.5 s. This is the least clear of the three. test/fixpoint.py didn't finish that row either, and it's near README.md's row on sets that each add to the one before. But here the calls aren't a long row, and the fields are shared.

### For the owner to decide
I ran these too, and count none as a bug. The first two add to the last review's ways to lose a writer without warning.
- **An array inside a struct, passed to a function.** README.md says to write `g(p->a)` as `t = p->a` and `g(t)`. For C's `strcpy(p->name, s)`, that gives `fn f() / f: p = new Box / f: t = p->name / f: strcpy(t, 0) / fn strcpy(d, s) / strcpy: *d = 0`, and "0 functions may change Box". The row for `&p->a` is the right one, but the C has no `&`, and the table doesn't say so.
- **A union.** `fn f() / f: p = new Box / f: u = new U / f: u->a = p / f: q = u->b / f: *q = 0` gives 0, as rule 9 says. README.md doesn't say that a union's members need one name, or `*`.
- **A comment hides what follows a Unicode line separator** (U+2028), which some editors show as a new line. A CR there is refused.

### What else I tried
- 38,000 random programs of up to 200 functions, many with repeated bodies, so that they have large shared sets and many walkers. Some had globals as parameters. `points-to`, and the writers of objects and fields, agreed with test/fixpoint.py, and every chain was valid. That file and test/reference.py drop the `@` from a parameter, so I used mended copies.
- 6,700 files of up to five programs, some joined only by a global or an object, with huge comments to spread them over the 256 KB pieces. They had odd spacing, repeated declarations, and names that were up to 140 bytes long, had `$` or `@` inside, or began with a keyword. The targets and their order, the stores and the cited line numbers were right.
- 33,000 copies of those with a few bytes changed. None panicked, and indenting them, which avoids the quick reading of a line, changed no answer.
- About 25 other shapes, at 600,000 facts or more. They included event loops, tables of methods, an interpreter, chained hooks, a shared allocator, hash table or memcpy, doubly linked lists and one huge function. Each took under 3 s. A state machine's `writers` was slow only because its chains are long: 8 GB for 8,000 states.
- Bug 3's last row, shuffled, on 1, 3 and 256 threads. Only line numbers changed.
