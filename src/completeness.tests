import ./loading

// Each of these facts adds something.
const sample = """
  fn f()
  fn id(x)
  fn set(y)
  f: a = new Box
  f: cell = new Cell
  f: *cell = a
  f: b = *cell
  f: c = id(b)
  id: return x
  f: hook = &set
  f: (*hook)(c)
  f: d = (*hook)()
  set: return y
  """

test "a solution that overlooked any one fact is refused" {
  program = loading.load(sample)
  expect passes(program, solver.solve(program))

  var fewer = copy program
  fewer.facts.remove(each(0..10))
  expect not passes(program, solver.solve(fewer))
}
