# Reviews

## 2027-01-08, at e535065
I found one bug, which is about cost, and no wrong answer or panic.

### Bug: under 100,000 ordinary facts with fields take over 12 GB
The input is like C with 50 struct types, each with eight pointer fields and one global. Each function takes one struct, sets one field, loads one, and calls two or three functions of the right types. The second argument is the percentage of functions that also call a shared `memcpy`. Save this as structs.py:

    import random, sys
    N, M, R = int(sys.argv[1]), int(sys.argv[2]), random.Random(1).randrange
    print("fn memcpy(d, s)\nmemcpy: t = *s\nmemcpy: *d = t")
    callee = lambda t: f"f{R(N // 50) * 50 + t % 50}"
    for i in range(N):
        t, k, j = i % 50, R(8), R(8)
        body = [f"n = new O{i}", f"a->m{t}_{k} = n", f"{callee(t * 8 + k)}(n)"]
        body += [f"c = a->m{t}_{j}", f"{callee(t * 8 + j)}(c)"]
        body += [f"{callee(t)}(@g{t})"] * (R(4) == 0) + [f"@g{t} = a"] * (R(5) == 0)
        body += [f"memcpy(a, @g{t})"] * (R(100) < M)
        print(f"fn f{i}(a)", *(f"f{i}: {fact}" for fact in body), sep="\n")

Then run `python3 structs.py 15000 1 > app.facts`, and `whocan writers app.facts O1` or `whocan calls app.facts`. These are on four cores:

| Arguments | Facts | Command | What the program did |
|-|-:|-|-|
| `5000 1` | 32,284 | `calls` | 4 s, 0.4 GB |
| `10000 1` | 64,591 | either | 25 s, 2.5 GB |
| `15000 1` | 96,958 | either | No answer. I stopped it at 12 GB, after 28 s. |
| `10000 0` | 64,473 | `calls` | 1.5 s, 0.15 GB |
| `20000 0` | 128,954 | `calls` | 6 s, 0.5 GB |
| `40000 0` | 257,924 | `calls` | 34 s, 3.9 GB |
| `60000 0` | 387,181 | `writers` | No answer. I stopped it at 12 GB, after 41 s. |

It should answer in seconds. NOTES.md says that the time and memory of both commands keep in step with the facts, for a few million facts in ordinary shapes. The ticket on fields asked for under 1 GB on two million. For `15000 1`, the right answer has 10,047 writers, which a plain solver in Python found in 7 s and 200 MB. For `10000 1`, that took 3 s and 110 MB, and gave the same 6,812 writers as the program. It didn't finish the last two rows in 100 s.

The answer's size doesn't explain it, since `calls` has nothing to print here. README.md's table of costly shapes doesn't have this one. It says only that "hundreds of large sets that all flow into each other can also be costly", and that those tried took under a second.

### For the owner to decide
README.md or NOTES.md gives each of these, so none is counted as a bug. I ran them all. ` / ` is a line's end.
- **A chain can cite a skipped line, and isn't marked.** This is NOTES.md's open question, and the ticket says that none is cited. It reaches real code too, as when a value passes through a skipped wrapper. With `--skip debug_`, `fn f() / f: p = new Box / f: q = debug_id(p) / f: *q = 0 / fn debug_id(x) / debug_id: return x` cites line 6.
- **An "And at" line can be a store that only skipped code leads to.** Nothing shows that, so it reads as if the real program got there.
- **A missing `&` loses a writer without warning.** `fn f() / f: p = new Box / f: h = g / f: (*h)(p) / fn g(a) / g: *a = 0` gives "0 functions may change Box". C allows `h = g`, and `(*g)(p)` too, which is lost in the same way. So is a store through a misspelled variable.
- **So does an extra argument,** as to a variadic function. `fn f() / f: p = new Box / f: g(0, p) / fn g(a) / g: *a = 0` gives 0, and README.md doesn't say how to write `...`.
- **So does a pointer into an object.** If C's `g(&p->a)` is written `g(p)`, and g has `q->b = 0`, then g isn't listed for `Box.a`. The user has to know beforehand where such pointers go, and write `*q` there.
- **Some everyday walks are quadratic.** Both of these are close to rows in README.md's table. Take test/generate.py's next_walks with 8,000 walkers, which needs 0.1 s. An inner loop in each (`q = p->next` and `q = q->next`) makes that 30 s and 7 GB. A test for each, which calls it on one link (`x = makeI()` and `walkI(x)`), makes it 20 s and over 3 GB, even with `--skip test_`.

### What else I tried
- 5,600 random programs, with fields, indirect calls and walks. `points-to`, `calls` and the writers agreed with test/fixpoint.py. With random prefixes, 66,000 chains were valid, and cited a skipped line only where they had to. The heading and the `Skipped:` line were right. Shuffling and repeating facts and options, and changing the thread count, changed only line numbers.
- `--skip` before, among and after the operands. Prefixes that were empty, missing, mistyped or not UTF-8, or that matched every writer. `--skip` with the other commands, and with a wrong object or field.
- `--skip` on 29 of the generator's shapes, at 300,000 facts. It at most doubled the time.
- 30 kinds of list walk, such as unlinking, reversing and appending. Apart from those above, they were slow only where the answer was itself huge.
- 200,000 facts with a byte-order mark, mixed line endings, stray bytes and facts inside comments. The same facts twice over, and a file that was replaced during 100 runs.
- A file cut short, a link, a pipe, a folder, a full disk, closed input and output, and the program's own output as its input.
