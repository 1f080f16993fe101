# whocan
whocan tells you which functions may change an object in a large, old program, and why. You describe the program in a file of simple facts about its allocations, copies, loads, stores and calls. whocan works out what each reference may point to, by Andersen's analysis. It then lists the *writers*, which are the functions that have a store to the object, each with a chain of facts that shows how it gets there.

## Running it
Build it with `stet build -o tmp/whocan`. Then give it a file of facts and an object's name. In the answer, `->` means "may point to".

    $ tmp/whocan writers examples/bank.facts Savings
    2 functions may change Savings

    charge_fee
      1. main.savings -> Savings               by line 3: main: savings = new Savings
      2. month_end.account -> Savings          by 1 and line 9: main: month_end(savings)
      3. main.hook -> charge_fee()             by line 7: main: hook = &charge_fee
      4. register.callback -> charge_fee()     by 3 and line 8: main: register(hook)
      5. @hooks -> HookTable                   by line 17: register: @hooks = new HookTable
      6. *HookTable -> charge_fee()            by 4, 5 and line 18: register: *@hooks = callback
      7. month_end.hook -> charge_fee()        by 6, 5 and line 21: month_end: hook = *@hooks
      8. charge_fee.account -> Savings         by 2, 7 and line 22: month_end: (*hook)(account)
      So it may change Savings at line 25: charge_fee: *account = 5

    deposit
      1. main.savings -> Savings               by line 3: main: savings = new Savings
      2. deposit.account -> Savings            by 1 and line 6: main: deposit(savings, 100)
      So it may change Savings at line 14: deposit: *account = amount

You can ask about one field, and skip the functions whose names begin with a prefix.

    $ tmp/whocan writers examples/config.facts Config.timeout --skip test_
    2 functions may change Config.timeout

    set_timeout
      1. main.config -> Config                 by line 3: main: config = new Config
      2. set_timeout.config -> Config          by 1 and line 4: main: set_timeout(config, 30)
      So it may change Config.timeout at line 8: set_timeout: config->timeout = seconds

    Skipped: test_timeout

Two other commands list what each reference may point to, and what each indirect call may reach.

    $ tmp/whocan points-to examples/config.facts
    main.config -> Config
    set_timeout.config -> Config
    test_timeout.config -> Config

    $ tmp/whocan calls examples/bank.facts --threads 2
    line 22: month_end: (*hook)(account) -> charge_fee()

Write `-` for the file to read standard input. It exits with 1 for a mistake in the facts, an unknown object, a field that no fact names or a prefix that no function has. It exits with 2 for a wrong option, or a file that can't be read or is written while it's being read, and with 3 if output was lost.

### Skipping functions
`--skip` is only for `writers`. It may be repeated, and its prefix matches case and can't be empty. It changes what's shown, and not what follows from the facts. A skipped writer is counted and named, but gets no block.

The other writers' chains go round the skipped functions' lines. If a writer has several stores, its chain is for the first where that can be done. A writer that gets the object only through a skipped function, as a setter that only tests call does, is still listed, and its chain does cite skipped lines.

## Facts
There's one fact on each line, in any order, and `#` starts a comment. Lines end in LF or CR LF. A comment may hold bytes that aren't UTF-8, and elsewhere they're a mistake like any other. One byte-order mark at the very start is ignored, and isn't counted in columns. A CR in the middle of a comment is refused, since facts may follow it.

| Line | Meaning |
|-|-|
| `fn f(a, b)` | Declares a function. Every function that's named needs one. |
| `f: p = new Box` | In f, p is given the object Box. |
| `f: p = &g` | p is given the function g. Without the `&`, g would be a variable. |
| `f: p = q` | A copy |
| `f: p = q->a` | A load of what was stored in the field a, or by `*` |
| `f: p = *q` | A load of all that was stored, in any field |
| `f: p->a = q` | A store to the field a, which makes f a writer of each object that p may point to |
| `f: *p = q` | A store that may be to any field, as by a cast or a memcpy |
| `f: r = g(a, b)` | A call. `r =` may be left out. |
| `f: r = (*p)(a, b)` | An indirect call |
| `f: return p` | f may return p. |

Names are made of ASCII letters, digits, `_`, `$` and `@`. A variable belongs to its function, unless it begins with `@`. A number is a value that points nowhere, as in `*p = 0`. As usual for this analysis, it doesn't tell apart the calls of one function.

Two kinds of slip lose a writer without any warning.
- **A misspelled variable silently points nowhere,** since variables need no declaration. So does a function's name without its `&`.
- **A call's extra arguments are dropped,** as they would be for a variadic function. Any call, direct or indirect, pairs its arguments with the parameters from the left, however many of each there are. So give such a function a parameter for each argument that it may get.

### Fields
A field's name is any name, even `fn`, `new` or `return`. It needs no declaration, and means the same in every function. Spaces may surround `->`.

`writers FACTS Config` counts a store to any field. `writers FACTS Config.timeout` lists only the stores to `timeout` and those by `*`. In `points-to` and in chains, `*App.config` has what was stored in that field by name, and `*App` only what was stored by `*`.

A field anywhere but in those two facts is refused. Write these instead, with a new `t` each time. If the field is an array, a struct or a union, look in the next section first.

| For | Write |
|-|-|
| `q = p->a->b` | `t = p->a` and `q = t->b` |
| `p->a->b = q` | `t = p->a` and `t->b = q` |
| `q = *p->a` | `t = p->a` and `q = *t` |
| `*p->a = q` | `t = p->a` and `*t = q` |
| `p->a = q->b` | `t = q->b` and `p->a = t` |
| `p->a = new Box` | `t = new Box` and `p->a = t`, and likewise for `&g`, `*q` or a call |
| `g(p->a)`, `return p->a` | `t = p->a`, and then `g(t)` or `return t` |
| `p->a()` | `t = p->a` and `(*t)()` |
| `p->a.b = q`, `p->a[i] = q` | `p->a = q`, if a is a struct or an array inside the object. A load is `q = p->a`. |
| `q = &p->a` | `q = p`, and then use only `*` through q and its copies, as below |

A pointer into an object has to point to that object, so `&p->a` is `p`, and not `p->a`. `*q = 0` then counts as a store to each of its fields, a among them. Write C's `q->b = 0` as `*q = 0` too, wherever q may be such a pointer, even in a function that it's passed to. `q->b` would be taken for the outer object's own field b, and so be left out of the writers of a.

### Arrays, structs and unions inside an object
C's `p->a` doesn't always load a pointer, and the facts can't show that. If you write it as a load when it isn't one, a writer is lost without warning.

| If a is | For | Write |
|-|-|-|
| an array | `g(p->a)` | `g(p)` |
| an array | `q = p->a`, `q = &p->a[i]` | `q = p` |
| an array | `return p->a` | `return p` |
| an array | `r->b = p->a` | `r->b = p` |
| a struct or a union | `g(&p->a)` | `g(p)` |
| a struct or a union | `q = &p->a` | `q = p` |
| a struct or a union | `g(p->a)` | `t = p->a` and `g(t)` |
| a struct or a union | `q = p->a` | `q = p->a` |
| a struct or a union | `return p->a` | `t = p->a` and `return t` |
| a struct or a union | `r->b = p->a` | `t = p->a` and `r->b = t` |
| a struct or a union | `*r = p->a` | `t = p->a` and `*r = t` |
| a union's member, as b is | `p->a = q`, `p->b = q` | `p->value = q` |
| a union's member, as b is | `r = p->a`, `r = p->b` | `r = p->value` |

**An array's name is its address,** even with no `&`. So `strcpy(p->name, s)` is `strcpy(p, 0)`. The first six rows each make a pointer into the object, so use only `*` through it, wherever it goes. If that leaves no fact that names the field, ask about the whole object.

**A struct that's passed or assigned whole is a copy,** and one variable stands for all the pointers in it. So after `q = p->a`, write C's `q.b` as just `q`. Copying into the field is a store, so `p->a = *r` is `t = *r` and `p->a = t`. If the copy's own address is taken, or an array in it is passed on, it has to be an object: `q = new Copy`, `t = p->a` and `*q = t`.

**A union's members are one field.** Give them all one name, such as `value`, in every function, or use `*` for them all. That goes for an unnamed union inside a struct too. If the union is the field a, then `p->a.b` is `p->a` for each member b.

## What's proved and what's tested
The program divides a file into parts that share no function, object or global, and loads the parts that it needs. The proofs about answers start from a loaded part, and are about the runs that give an answer. "Follows from the facts" means by Andersen's rules with fields, as src/rules.stet states them. Those rules rely on the program's own numbering of objects and functions, and the grammar in src/grammar.stet on its lists of the bytes in a name or a space.

**These are proved.**
- Nothing is found that doesn't follow from the facts. So `points-to` and `calls` name no target that can't reach its reference, and every store that `writers` lists may change the object or field that you asked about.
- A named field has only what some store to that very field puts there. A load of it takes only that, and what was stored by `*`.
- A solution that passes its check leaves out nothing that follows from the facts. Each store that may change the object or field is then put under its own function. A line is prepared for each indirect call, and for each reference or field that points somewhere, with all of its targets.
- In a chain that passes its check, each step follows from one fact and earlier steps, and the last leads to such a store. A writer's block shows exactly the chain that was checked.
- A function is skipped if, and only if, its name begins with one of the prefixes. A skipped writer gets no block, and any other keeps all of its stores. A chain is allowed to cite a skipped line only if none of its writer's stores has a valid chain without one.
- A file is refused if any line that was read from it breaks the grammar.
- Reordering or repeating loaded facts doesn't change what follows from them.
- Functions that were seen to mention the same function, object or global are put in the same part.

**These are checked on every run,** and the program would stop if one failed. Each solution and each chain has to pass its check, so it's checked, and not proved, that the solvers leave nothing out. A chain may cite no skipped line unless it's allowed to.

**The compiler checks** that the code between reading and printing can't see the number of threads or their timing.

**These are only tested.**
- A good file always gets an answer and each writer a chain, in the time and memory below. A solver that doesn't suit a program gives up in good time.
- The file is read rightly. That covers noticing that it has changed, its byte-order mark and stray bytes, its lines' numbers, what each name stands for, and refusing an undeclared or redeclared function.
- The object, the field and the prefixes that you ask about are read rightly, and unknown ones are refused.
- The right part is loaded, with all of its lines, and nothing flows between parts.
- All that was found is counted and printed, once each and in order, and a chain is for the right store.
- The order of the lines and of the options changes nothing but the line numbers that are cited.

`stet prove` checks the proofs, and `stet test --scripts` runs the tests. They compare random programs with a plain model, and the built program with two solvers in Python, on up to two million facts. With fields, that's on up to 12,000, and on 600,000 in slow/. The scripts in slow/ take minutes or 10 GB, so run them by hand, with the built program's path in `PROGRAM`.

## Speed
All of these times are from one machine with four cores, and slow/speeds.py takes them again. The shapes are made by test/generate.py, as in `python3 test/generate.py modules 2000000 > tmp/big.facts`.

In ordinary shapes, the cost grows little faster than the facts.

| Shape | Facts | `writers` | `calls` |
|-|-:|-:|-:|
| modules | 2,000,000 | 0.13 s, 95 MB | 0.34 s, 120 MB |
| field_modules | 2,000,000 | 0.5 s, 130 MB | 0.7 s, 170 MB |
| tangle | 2,000,000 | 1.5 s, 485 MB | 1.1 s, 475 MB |
| field_tangle | 2,000,000 | 5.8 s, 790 MB | 2.9 s, 755 MB |
| walks | 800,000 | 0.5 s, 230 MB | 0.5 s, 235 MB |
| next_walks | 800,000 | 0.9 s, 370 MB | 0.6 s, 360 MB |
| `app 250000 10000 3` | 2,000,000 | 2.0 s, 790 MB | 1.8 s, 790 MB |

`writers` is so quick on modules and field_modules because those fall into separate parts, and it solves only the object's. When every function calls one helper, there's a single part, and it takes 1.1 s against 0.13 s, and 4.5 s against 0.5 s.

`--skip` solves the object's part a second time, so it takes up to twice as long and about a third more memory. A file whose lines are shuffled takes several times the time and memory. `points-to` has to spell every set out, which comes to 2.8 GB for modules, and to well over 100 GB for field_modules.

### Costly shapes
These cost more than in step with the facts, and most grow with their square. In the first four, thousands of sets overlap in many ways. The examples are for `writers`, except where they say.

| Shape | Example |
|-|-|
| Each function hangs a new object on its argument, loads from it, and passes one of the three on. | `hand_me_downs 8000` (48,000 facts) takes 1.6 s and 160 MB. Twice as many take 12 s and 450 MB. |
| There are fifty struct types, and a memcpy that 1% of the functions call. | `structs 15000 1` (97,000 facts) takes 1.1 s and 385 MB. Twice as many take 6 s and 1.4 GB. |
| There are the same types, and no call of memcpy. | `structs 40000 0` (258,000 facts) takes 2.7 s and 425 MB. Twice as many take 19 s and 1.8 GB. |
| One big struct is passed everywhere, and a quarter of the functions have a test that makes its own. | `app 32000 500 1 25` (280,000 facts) takes 0.8 s and 460 MB. Four times as many take 10 s and 4.7 GB. |
| Many functions walk one long list, each from a different link. | 2,000 functions and links take 0.8 s and 185 MB. |
| Many functions walk one structure, but each gets its start by `new`, by an indirect call, or through a variable of its own that has other sources too. | 2,000 take 1.3 s and 280 MB. |
| Many functions walk one structure, but a step is two loads, or goes through a variable that has other sources too, as in `q = 0`, `q = *p` and `p = q`. | 2,000 take 1.4 s and 330 MB. |
| Many functions walk a second large structure too, but under half as many as walk the first. | Each of them keeps all of the second. |
| Many functions walk one structure, but few of them by just the same fields. | 20,000 functions and nodes of a tree take 1.1 s and 600 MB. |
| Many functions walk one long list, and each has an inner loop over the rest of it. | 2,000 take 3.9 s and 625 MB. |
| Functions walk in one of those ways, and each also stores an object of its own in the nodes. | This grows faster still. 400 on a list take 2.6 s and 120 MB. |
| Many references each reach a large set by 16 or more loads in a row, or by as few as 3 if several fields are loaded on the way. | The set is copied to each. |
| Each set in a long row adds to the one before it, and is used with a field of its own. | 20,000 take 0.4 s and 270 MB. |
| Many different large sets of functions lead to a call. | For `calls`, 133,000 that each add to the one before take 0.4 s and 790 MB. |
| An indirect call has thousands of arguments. | 100,000 take 30 s. |
| One tangle has fields, and no `*` at all. | Chains run to thousands of steps. |
| There are thousands of `--skip` prefixes. | Each is compared with each function. |

The worst programs are both deep and overlapping, since neither solver suits them.

## The code
There are two solvers. The *hub solver* lets a large set stand for its members, and its threads each own a shard of the variables and exchange only new facts between rounds. The *bitset solver* keeps each different set as bits, which suits sets that overlap. They take turns, each with an allowance of work that grows until one of them finishes.

| In src/ | What it does |
|-|-|
| main, output | These have the command line and the output. |
| reading, syntax, scanning, survey, mistakes, excerpt | These check every line, and divide the program into parts. |
| loading, program | These number one part's names and facts, in an order that doesn't depend on the file's. |
| analysis, allowance, solving, targets, evidence, loops | These have the solvers take turns, and hold what they share. |
| hub/, bitset/ | Each is one solver. Start with hub_solver.stet or bitset_solver.stet. |
| writers, skipping, groups, explainer, chain, blocks, report | These find the writers, and build, check and print their chains. |
| listing | This makes the lines of `points-to` and `calls`. |
| small_set, sparse_set, rows | These are containers. |
| rules, grammar, wording, proofs/ | These say what's right, and are only for claims. |
| command/ | These tests run the whole command, by topic. |
