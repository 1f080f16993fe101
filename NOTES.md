# Notes

## Rules that must always hold
1. No function that could change the object or the field that I ask about is left out, whether it names the field or not. Nor is anything else that follows from my facts.
2. I'm told nothing that doesn't follow from my facts. So an indirect call gets a target only when that function can reach the reference that's called, and a function that walks a structure gets only what it can reach from where it starts.
3. I get the same answer however my facts are ordered, however many threads I use, and however I reorder or repeat the `--skip` options.
4. Every step of an explanation follows from one of my facts and from steps before it.
5. A line that can't be understood is refused, and never skipped. No byte-order mark or stray byte hides a fact, or shifts a line's number.
6. What's stored in one named field never comes out of a load of another, unless some other fact puts it there too.
7. A writer that gets the object only through a skipped function keeps its block and a whole chain.

## Other rules
- A large program is a few million facts in ordinary shapes, which include thousands of field names, and many functions walking one tree or list, but not one tangle with no `*` at all. There the time and memory of `writers` and `calls` keep in step with the facts, and a struct that's passed everywhere costs about the same whether 1 or 100 places allocate it. A rarer shape may be quadratic, if README.md lists it once it's known.
- At the sizes in slow/overlaps.py, `writers` and `calls` take under 15 s and 1.5 GB on four cores, or twice as long and a third more memory with `--skip`.
- Any store counts as a change to its object, even if its value points nowhere. Allocating an object doesn't, and nor does calling a writer.
- Code that nothing calls counts, since the facts name no entry point.
- Allocations with the same name are the same object, even in different functions.
- A load or a store through a reference to a function does nothing, and nor does a call through a reference to an object.
- Any value that begins with a digit is a number, such as `0x1f` or `2d_point`. A field's name can't begin with one, and `q = 0->a` is refused as `q = *0` is.
- `&` only takes a function. A variable whose address is taken has to be written as an object.
- A function may be declared twice only with the same parameters. A repeated fact is cited by its first line, but one that's spaced differently is listed as another fact.
- A mistake in the facts is reported first, then an unknown field, then an unknown object, and then a prefix that no function has. `Config.` and `Config.a.b` are reported as unknown fields.
- Columns count characters. A stray byte in a comment counts as one, and so does a UTF-8 character that's cut short.
- A file that's replaced by a rename during a run is read as it was when it was opened. One that's written in place is refused if its size or its time has changed.
- Output is sorted by name or by a fact's text, and never by line. A writer's chain is for the first of its stores in that order, unless `--skip` picks a later one, and the "And at" lines have all the others.
- A skipped function's lines are those that begin with its name. Another function's call to it may be cited.
- A prefix may match a function anywhere in the file, even one that has nothing to do with the object. If several match none, they're all named, sorted and each once.
- Any valid chain will do for a writer, and it may change from one version to the next. It prefers plain copies and calls to routes through pointers, unless looking for them takes too long, and it isn't always the shortest.
