import ../loading
import ./wiring

// Returns the number of walks that are shared, when each of `count` functions has these facts.
// Each _ is a number that 20 functions have in common.
fn walk_count(count: Int, facts: [Str], steps: Int = 1) -> Int {
  var text = "fn f()\nf: @a = new A\nf: @b = new B\n"
  for n in 0..count {
    text.add("fn g{n}()\n")
    for fact in facts { text.add("g{n}: {fact.replace("_", "{n / 20}")}\n") }
  }

  var (flows, nodes) = wiring.wire(loading.load(text), Tuning {}.listed_fields)
  _ = share(flows, Tuning {}, edit nodes)
  nodes.heads.count(head => head.is_pinned) / (1 + steps)
}

test "a walk is shared only by enough walkers" {
  expect walk_count(8, ["p = @a", "p = *p"]) == 0
  expect walk_count(9, ["p = @a", "p = *p"]) == 1
  expect walk_count(50, ["p = @a", "p = new Own", "q = *p"]) == 0
}

test "walkers with several starts share a walk from each, if there are enough for each" {
  expect walk_count(16, ["p = @a", "p = @b", "p = *p"]) == 0
  expect walk_count(17, ["p = @a", "p = @b", "p = *p"]) == 2
}

test "walkers that may all be merged don't get a walk from each of their lesser starts" {
  facts = ["p = @s_", "@s_ = new S_", "p = *p", "*@a = p", "p = *@a"]
  expect walk_count(100, facts) == 1
}

test "a walk is shared by those that take the same steps, however they're written" {
  expect walk_count(9, ["p = @a", "p = p->next", "d = p->data"]) == 1
  expect walk_count(9, ["p = @a", "q = p->right", "p = q", "p = p->left"], steps: 2) == 1
  expect walk_count(40, ["p = @s_", "@s_ = @a", "@s_ = @b", "p = p->next_"]) == 2
}
