# Notes

## Rules that must always hold
1. No function that could change the object or the field that I ask about is left out, whether it names the field or not. Nor is anything else that follows from my facts.
2. I'm told nothing that doesn't follow from my facts. So an indirect call gets a target only when that function can reach the reference that's called, and a function that walks a structure gets only what it can reach from where it starts.
3. I get the same answer however my facts are ordered, however many threads I use, and however I reorder or repeat the `--skip` options.
4. Every step of an explanation follows from one of my facts and from steps before it.
5. A line that can't be understood is refused, and never skipped. No byte-order mark or stray byte hides a fact, or shifts a line's number.
6. What's stored in one named field never comes out of a load of another, unless some other fact puts it there too.
7. A writer that gets the object only through a skipped function keeps its block and a whole chain.

## Other rules
- A large program is a few million facts in ordinary shapes, which include thousands of field names, and many functions walking one tree or list, but not one tangle with no `*` at all. There the time and memory of `writers` and `calls` keep in step with the facts. A rarer shape may be quadratic, if README.md lists it once it's known.
- A struct that's passed everywhere costs about the same whether 1 or 100 places allocate it.
- Programs whose sets overlap in many ways may cost more than in step with the facts. But at the sizes in slow/overlaps.py, `writers` and `calls` take under 15 s and 1.5 GB on four cores, or twice as long and a third more memory with `--skip`.
- A writer has a store of its own. A function that only calls a writer isn't one.
- Code that nothing calls counts, since the facts name no entry point.
- An indirect call reaches a function whatever its number of parameters, since old C makes such calls.
- Allocations with the same name are the same object, even in different functions.
- Any store counts as a change to its object, whatever its field, and even if its value points nowhere. Allocating an object doesn't.
- A load or a store through a reference to a function does nothing, and nor does a call through a reference to an object.
- In any call, arguments and parameters are paired from the left, and those left over are ignored.
- A variable needs no declaration, and one that nothing is assigned to points nowhere.
- Any value that begins with a digit is a number, such as `0x1f` or `2d_point`.
- A field's name can't begin with a digit either, and `q = 0->a` is refused as `q = *0` is.
- If `writers` is given both an unknown object and an unknown field, it reports the field. `Config.` and `Config.a.b` are reported as unknown fields.
- Columns count characters. A stray byte in a comment counts as one, and so does a UTF-8 character that's cut short.
- `&` only takes a function. A variable whose address is taken has to be written as an object.
- A function may be declared twice only with the same parameters. A repeated fact is cited by its first line, but one that's spaced differently is listed as another fact.
- A file that's replaced by a rename during a run is read as it was when it was opened. One that's written in place is refused if its size or its time has changed.
- Output is sorted by name or by a fact's text, and never by line. A writer's chain is for the first of its stores in that order. With `--skip`, it's for the first that can be explained without a skipped line, if any can, and the "And at" lines still have all the others.
- `--skip` changes what's shown, and not what follows from the facts. A skipped writer is counted, and named on the last line.
- A skipped function's lines are those that begin with its name. Another function's call to it may be cited.
- A prefix may match a function anywhere in the file, even one that has nothing to do with the object. If several match none, they're all named, sorted and each once.
- Any valid chain will do for a writer, and it may change from one version to the next.
- A chain prefers plain copies and calls to routes through pointers, unless looking for them takes too long. It isn't always the shortest.
