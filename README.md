# whocan
Tells you which functions may change an object in a large program, and gives a chain of facts for each. It runs Andersen's points-to analysis. Each thread owns a shard of the variables, the threads exchange only new facts between rounds, and loops of copies are collapsed as they appear. If the sets overlap in too many ways for that to be quick, it turns to the bitset solver that compares whole sets of bits. Every line is checked, but `writers` solves only the part of the program that shares functions, objects or globals with the object.

    stet build -o tmp/whocan
    tmp/whocan writers examples/bank.facts Savings   # who may change it, and why
    tmp/whocan writers app.facts Config.timeout      # the same, for one of its fields
    tmp/whocan writers app.facts Config --skip test_ # without the functions named test_...
    tmp/whocan points-to examples/bank.facts         # what each reference may point to
    tmp/whocan calls examples/bank.facts --threads 2 # what each indirect call may reach

The first of those prints this, where `->` means "may point to":

    2 functions may change Savings

    charge_fee
      1. main.savings -> Savings               by line 3: main: savings = new Savings
      2. month_end.account -> Savings          by 1 and line 9: main: month_end(savings)
      3. main.hook -> charge_fee()             by line 7: main: hook = &charge_fee
      4. register.callback -> charge_fee()     by 3 and line 8: main: register(hook)
      5. @hooks -> HookTable                   by line 17: register: @hooks = new HookTable
      6. *HookTable -> charge_fee()            by 4, 5 and line 18: register: *@hooks = callback
      7. month_end.hook -> charge_fee()        by 6, 5 and line 21: month_end: hook = *@hooks
      8. charge_fee.account -> Savings         by 2, 7 and line 22: month_end: (*hook)(account)
      So it may change Savings at line 25: charge_fee: *account = 5

    deposit
      1. main.savings -> Savings               by line 3: main: savings = new Savings
      2. deposit.account -> Savings            by 1 and line 6: main: deposit(savings, 100)
      So it may change Savings at line 14: deposit: *account = amount

Write `-` for the file to read standard input. It exits with 1 for a mistake in the facts, an unknown object, a field that no fact names or a prefix that no function has, 2 for a wrong option or a file that can't be read or is written while it's being read, and 3 if output was lost.

## Skipping functions
`--skip PREFIX` skips each function whose name begins with the prefix, matching case. It's only for `writers`, and may be repeated:

    tmp/whocan writers app.facts Config.timeout --skip test_ --skip debug_

A skipped writer gets no block, but the heading counts it, and a last line names it, as in `Skipped: debug_dump test_timeout`. The other writers' chains go round the skipped functions' lines. If a writer has several stores, its chain is for the first where that can be done.

There's one exception. If a writer gets the object only through a skipped function, as a setter that only tests call does, it's still listed, and its chain does cite skipped lines. So when you see one cited, that writer can't get the object without them.

A prefix that no function in the file begins with is refused as a typo, after any mistake in the facts, the object or the field. An empty one is a wrong option.

## Facts
There's one on each line, in any order, and `#` starts a comment. Lines end in LF or CR LF. A comment may hold bytes that aren't UTF-8, and elsewhere they're a mistake like any other. One byte-order mark at the very start is ignored, and isn't counted in columns. A CR in the middle of a comment is refused, since facts may follow it.

| Line | Meaning |
|-|-|
| `fn f(a, b)` | Declares a function. Every function that's named needs one. |
| `f: p = new Box` | In f, p is given the object Box. |
| `f: p = &g` | p is given the function g. Without the `&`, g would be a variable. |
| `f: p = q` | A copy |
| `f: p = q->a` | A load of what was stored in the field a, or by `*` |
| `f: p = *q` | A load of all that was stored, in any field |
| `f: p->a = q` | A store to the field a, which makes f a writer of each object that p may point to |
| `f: *p = q` | A store that may be to any field, as by a cast or a memcpy |
| `f: r = g(a, b)` | A call. `r =` may be left out. |
| `f: r = (*p)(a, b)` | An indirect call |
| `f: return p` | f may return p. |

Names are made of ASCII letters, digits, `_`, `$` and `@`. A variable belongs to its function, unless it begins with `@`. A number is a value that points nowhere, as in `*p = 0`. As usual for this analysis, it doesn't tell apart the calls of one function.

### Fields
A field's name is any name, even `fn`, `new` or `return`. It needs no declaration, and means the same in every function. Spaces may surround `->`.

`writers FACTS Config` counts a store to any field. `writers FACTS Config.timeout` lists only the stores to `timeout` and those by `*`. In `points-to` and in chains, `*App.config` has what was stored in that field by name, and `*App` only what was stored by `*`.

A field anywhere but in those two facts is refused. Write these instead, with a new `t` each time. If the field is an array, a struct or a union, look in the next section first.

| For | Write |
|-|-|
| `q = p->a->b` | `t = p->a` and `q = t->b` |
| `p->a->b = q` | `t = p->a` and `t->b = q` |
| `q = *p->a` | `t = p->a` and `q = *t` |
| `*p->a = q` | `t = p->a` and `*t = q` |
| `p->a = q->b` | `t = q->b` and `p->a = t` |
| `p->a = new Box` | `t = new Box` and `p->a = t`, and likewise for `&g`, `*q` or a call |
| `g(p->a)`, `return p->a` | `t = p->a`, and then `g(t)` or `return t` |
| `p->a()` | `t = p->a` and `(*t)()` |
| `p->a.b = q`, `p->a[i] = q` | `p->a = q`, if a is a struct or an array inside the object. A load is `q = p->a`. |
| `q = &p->a` | `q = p`, and then use only `*` through q and its copies, as below |

A pointer into an object has to point to that object, so `&p->a` is `p`, and not `p->a`. `*q = 0` then counts as a store to each of its fields, a among them. Write C's `q->b = 0` as `*q = 0` too, wherever q may be such a pointer, even in a function that it's passed to. `q->b` would be taken for the outer object's own field b, and so be left out of the writers of a.

### Arrays, structs and unions inside an object
C's `p->a` doesn't always load a pointer, and the facts can't show that. If you write it as a load when it isn't one, a writer is lost without warning.

| If a is | For | Write |
|-|-|-|
| an array | `g(p->a)` | `g(p)` |
| an array | `q = p->a`, `q = &p->a[i]` | `q = p` |
| an array | `return p->a` | `return p` |
| an array | `r->b = p->a` | `r->b = p` |
| a struct or a union | `g(&p->a)` | `g(p)` |
| a struct or a union | `q = &p->a` | `q = p` |
| a struct or a union | `g(p->a)` | `t = p->a` and `g(t)` |
| a struct or a union | `q = p->a` | `q = p->a` |
| a struct or a union | `return p->a` | `t = p->a` and `return t` |
| a struct or a union | `r->b = p->a` | `t = p->a` and `r->b = t` |
| a struct or a union | `*r = p->a` | `t = p->a` and `*r = t` |
| a union's member, as b is | `p->a = q`, `p->b = q` | `p->value = q` |
| a union's member, as b is | `r = p->a`, `r = p->b` | `r = p->value` |

**An array's name is its address,** even with no `&`. So `strcpy(p->name, s)` is `strcpy(p, 0)`. The first six rows each make a pointer into the object, so use only `*` through it, wherever it goes. If that leaves no fact that names the field, ask about the whole object.

**A struct that's passed or assigned whole is a copy,** and one variable stands for all the pointers in it. So after `q = p->a`, write C's `q.b` as just `q`. Copying into the field is a store, so `p->a = *r` is `t = *r` and `p->a = t`. If the copy's own address is taken, or an array in it is passed on, it has to be an object: `q = new Copy`, `t = p->a` and `*q = t`.

**A union's members are one field.** Give them all one name, such as `value`, in every function, or use `*` for them all. That goes for an unnamed union inside a struct too. If the union is the field a, then `p->a.b` is `p->a` for each member b.

## What's proved and what's tested
The program divides a file into parts that share no function, object or global, and loads those that it needs. The proofs about answers start from a loaded part, and "derivable" means that it follows from that part's facts by Andersen's rules with fields, in src/rules.stet. Those rules rely on the program's own numbering of objects and functions, and the grammar on its lists of the bytes in a name or a space.

The proofs are about runs that give an answer. That a good file always gets one is only tested, and so are time and memory.

**Proved**
- Nothing is found that isn't derivable, whichever solver answers and however the work is divided. So no line of `points-to` or `calls` names a target that can't reach its reference. Every store that `writers` lists, including an "And at" line, may change the object or field that you asked about.
- A named field has only what some store to that very field puts there. By the rules, a load of a field takes only from that field and from what was stored by `*`.
- If a solution passes its check (src/hub/completeness.stet, or the end of `attempt` in src/bitset/bitset_solver.stet), nothing derivable is left out of it. A line is then prepared for each indirect call, and for each reference or field that points somewhere, with all of its callees or targets. Each store that may change the object or the field, by name or by `*`, is put under its own function.
- If a chain passes its check (src/chain.stet), each step follows from one fact and earlier steps, and it ends at a store that may change the object or the field. A writer's block shows exactly the chain that was checked.
- A function is skipped if, and only if, its name begins with one of the prefixes. A skipped writer is set apart for the `Skipped:` line, and gets no block. Any other writer keeps all of its stores.
- A writer's chain is allowed to cite a skipped line only if none of its stores has a valid chain without one.
- A file is refused if any line that was read from it breaks the grammar (src/grammar.stet).
- Reordering or repeating loaded facts doesn't change what's derivable.
- Functions that were seen to mention the same function, object or global are put in the same part.

**Checked on every run**
- Each solution and each chain has to pass its check before it's used. If one didn't, the program would stop. So it's checked, and not proved, that the solvers leave nothing out.
- A chain cites no skipped line, unless it's allowed to as above.

**Checked by the compiler**
- The code between reading the file and printing the answer can't see the number of threads or their timing, so its results can't depend on them.

**Only tested**
- Noticing that the file has changed, cutting it into pieces, dropping its byte-order mark, decoding stray bytes, numbering its lines, taking the right names from a line, refusing an undeclared or redeclared function, and matching each name to its variable, object, field or function.
- Taking `Config.timeout` apart, and refusing a field that no fact names.
- Reading `--skip`, refusing a prefix that no function has, the words of the `Skipped:` line, which store a chain is for, and that the options' order changes no chain.
- Choosing the part to load: that every shared name and call is seen, that all of a part's lines are loaded, and that nothing flows between parts.
- That a solver gives up in good time when it's the wrong one for a program.
- That a chain is always found, and that the count of writers is right.
- Printing: that no line or writer that was found is lost on its way to the output, and that the lines, their targets and the writers are sorted and each printed once.
- That the lines' order changes neither how names are numbered nor which chains are found, but only the line numbers that are cited.

Random programs are compared with a plain model (src/model.tests), the loader with a plain one (src/plain_loading.tests), and the quick reading of a line with the parser. The scripts in test/ run the built program on real threads. On up to two million facts, they check each printed step against the facts' text, and compare every writer, store and line of `points-to` and `calls` with those of a solver in Python. With fields, that comparison is on up to 12,000 facts, and on 600,000 in slow/exact_fields.py. test/skip.py does the same for `--skip`, where that solver says which chains need a skipped line. test/growth.py and test/field_growth.py check that the time and memory of `writers` and `calls` keep in step with the facts, in the generator's shapes. test/walks.py checks that 100,000 walkers take under 1 GB, as do two million facts with 10,000 field names. test/allocations.py checks that a big struct costs about the same with 1 to 100 allocations. test/overlaps.py runs the shapes whose sets overlap, within limits on time and memory. test/drawn.py draws such shapes at random, and compares their answers with Python's too. test/readme.py writes C by the table of arrays, structs and unions, and checks that the writer is found. The scripts in slow/ take minutes or 10 GB, so run them by hand, with the built program in `PROGRAM`.

## Speed
These are on four cores, with programs from test/generate.py and the output thrown away.

| Shape | Facts | `writers` | `calls` | `points-to` |
|-|-:|-:|-:|-:|
| modules | 2,000,000 | 0.09 s, 85 MB | 0.22 s, 115 MB | 0.42 s, 165 MB |
| modules | 20,000,000 | 0.98 s, 740 MB | 2.3 s, 1.0 GB | |
| tangle | 200,000 | 0.08 s, 65 MB | 0.05 s, 55 MB | 0.28 s, 65 MB |
| tangle | 2,000,000 | 1.2 s, 460 MB | 0.73 s, 440 MB | |
| walks | 800,000 | 0.6 s, 225 MB | 0.5 s, 225 MB | |
| writing_walks | 900,000 | 1.2 s, 320 MB | 0.6 s, 245 MB | |
| field_modules | 2,000,000 | 0.7 s, 125 MB | 1.0 s, 175 MB | |
| field_tangle | 2,000,000 | 9.5 s, 950 MB | 4.6 s, 840 MB | |
| next_walks | 800,000 | 0.9 s, 370 MB | 0.7 s, 365 MB | |
| binary_walks | 900,000 | 0.9 s, 400 MB | 0.9 s, 400 MB | |

A large set is stored once, and other sets refer to it. Functions that walk a tree or a list from the same reference, by the same fields, share one walk. A large set that's used with many fields keeps them in only a few of its objects. So in these shapes the cost grows little faster than the facts. `points-to` has to spell the sets out, and prints 2.8 GB and 4.3 GB here. A file whose lines are shuffled takes about three times as long, and four times the memory. The search for loops uses one thread, and the search for chains at most four.

The last four rows have fields, and were timed on a machine that's about a third slower. The first two of them have 10,000 names. With fields, the answer itself can be far larger. `points-to` has a line for each field of each object, which for field_modules is well over 100 GB. In field_tangle, `writers` prints about 2 GB. If that shape has no `*` at all, chains run to thousands of steps, and `writers` takes 16 s and 1.4 GB.

### Sets that overlap in many ways
In some programs, thousands of sets each have much in common with the others, and none can stand for the rest. The hub solver counts its work, and gives up on those. The bitset solver keeps each different set as bits, and needs a round for each load in a row. It gives up too if it must, and then they take turns, with four times the allowance each time. So a program that the hub solver could just have finished may take up to about five times as long as it needs. The counts don't depend on the machine.

These cost more than in step with the facts. They're from test/generate.py's functions, on a machine that takes about twice as long as the one for the rows with fields. `calls` costs about as much as `writers`.

| Shape | Function | Facts | `writers` |
|-|-|-:|-:|
| Each function hangs a new object on its argument, loads from it, and passes one of the three on | `hand_me_downs(2000)` | 12,000 | 0.3 s, 85 MB |
| | `hand_me_downs(8000)` | 48,000 | 2.8 s, 165 MB |
| | `hand_me_downs(16_000)` | 96,000 | 35 s, 460 MB |
| Fifty struct types, and a memcpy that 1% of the functions call | `structs(15_000, 1)` | 97,000 | 2.7 s, 385 MB |
| | `structs(30_000, 1)` | 194,000 | 11 s, 1.4 GB |
| The same with no call of memcpy | `structs(40_000, 0)` | 258,000 | 7 s, 425 MB |
| | `structs(80_000, 0)` | 516,000 | 38 s, 1.8 GB |
| One big struct is passed everywhere, and a quarter of the functions have a test that makes its own | `app(32_000, 500, 1, 25)` | 280,000 | 2 s, 460 MB |
| | `app(128_000, 500, 1, 25)` | 1,120,000 | 20 s, 4.7 GB |

Without those tests, the big struct does keep in step. `app(250_000, 10_000, n)` is two million facts, and takes 3.5 to 5 s and at most 1 GB for n from 1 to 100 allocations.

### Skipping
If `--skip` matches a function in the object's part, that part is solved a second time, so `writers` takes about twice as long and up to a third more memory. On two million facts, that's 0.3 s for modules, 4.5 s and 660 MB for tangle, and 15 to 20 s and 1.1 GB for field_tangle, all on the slower machine. Each prefix is compared with each function, so 5,000 prefixes add about 3 s.

### Other costly shapes
The cost can still grow with the square of the facts. These shapes are known to do that. The examples that say "slowest" are from the machine in the table above.

| Shape | Example |
|-|-|
| Many functions walk one long list, each from a different link | 2,000 functions and links take 1.5 s and 170 MB. |
| Many functions walk one structure, but each gets its start by `new`, by an indirect call, or through a variable of its own that has other sources too | 2,000 functions and links of a list take 2.6 s and 280 MB (slowest). |
| The same, but a step is two loads, or goes through a variable that has other sources too, as in `q = 0`, `q = *p` and `p = q` | 2,000 take 3.3 s and 310 MB (slowest). |
| Many functions walk a second large structure too, but under half as many as walk the first | Each of them keeps all of the second. |
| Many functions walk one structure, but few of them by just the same fields | 20,000 functions and nodes of a tree take 1.9 s and 600 MB (slowest). |
| Many functions walk one long list, and each has an inner loop over the rest of it | 2,000 take 8 s and 640 MB (slowest). |
| Many references each reach a large set by 16 or more loads in a row, or by as few as 3 if several fields are loaded on the way | The set is copied to each. |
| Each set in a long row adds to the one before it, and is used with a field of its own | 20,000 take 0.7 s and 280 MB (slowest). |
| For `calls`, many different large sets of functions lead to a call | 133,000 functions, each adding to the set before it, take 0.8 GB. |
| An indirect call has thousands of arguments | 100,000 take 15 s. |

The first five grow faster still if each function also stores an object of its own in the nodes. Then 400 on a list take 2.7 s and 340 MB (slowest). The worst programs are both deep and overlapping, since neither solver suits them.

## The code
| In src/ | What it does |
|-|-|
| reading, syntax, scanning | Read the file in pieces, and take its lines apart |
| survey, mistakes, excerpt | Check every line, divide the program into independent parts, and copy one out |
| loading, program | Number one part's names and facts, in an order that doesn't depend on the file's |
| analysis | Have the two solvers take turns, and give one face to their answers |
| wiring, ports | Turn facts into flows between nodes |
| solver, shard, mail, layout, loops | The hub solver, which runs the rounds and collapses the loops. Start with hub/hub_solver.stet. |
| walks | Find the references that walk a structure from the same start, and give them one walk to share |
| crowds | Let a large set that's used with many fields keep them in only a few of its objects |
| completeness | Check that a solution leaves nothing out |
| dense, transfers, channels, offers, sets, pool | The bitset solver, for sets that overlap. Start with bitset/bitset_solver.stet. |
| network, routes, retracing, writers, chain | Find the writers, build their chains and check them |
| skipping | Set the skipped writers apart, and solve again without the skipped lines |
| hubs, targets, listing | Spell out the sets, and make the lines of `points-to` and `calls` |
| main, report, output | The command line and the output |
| small_set, sparse_set, rows | Containers |
| rules, grammar, wording, meaning | Say what's derivable, what a line and an answer look like, and what a solution means. These are only for claims. |
| bounds, proofs/ | The proofs' own terms and lemmas. bounds.stet says why the hub solver finds nothing extra. |
