import ../loading

// Each of these facts adds something.
const sample = """
  fn f()
  fn id(x)
  fn set(y)
  f: a = new Box
  f: cell = new Cell
  f: *cell = a
  f: b = *cell
  f: c = id(b)
  id: return x
  f: hook = &set
  f: (*hook)(c)
  f: d = (*hook)()
  set: return y
  """

test "a solution that overlooked any one fact is refused" {
  program = loading.load(sample)
  expect passes(program, hub_solver.solve(program))

  var fewer = copy program
  fewer.facts.remove(each(0..10))
  expect not passes(program, hub_solver.solve(fewer))
}

test "a solution that took one field for another is refused" {
  // With these, p is a crowd.
  more = "\nf: p = new B\nf: p = new C\nf: t = p->c\nf: u = p->d\nf: v = p->e"
  facts = "fn f()\nf: p = new Box\nf: p->a = p\nf: q = p->a\nf: r = *p\nf: s = p->b{each("", more)}"
  program = loading.load(facts)
  expect passes(program, hub_solver.solve(program))

  (right, wrong) = each(("p->a = p", "p->b = p"), ("q = p->a", "q = p->b"), ("*p", "p->b"))
  other = facts.replace(right, wrong)
  expect not passes(program, hub_solver.solve(loading.load(other)))
}
