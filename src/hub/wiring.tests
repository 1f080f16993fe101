import ../loading

// Returns the variables that share each node, apart from those that point nowhere.
fn groups(facts: [Str]) -> List<Text> {
  text = loading.file_of_f(facts) + "\nfn g(x)"
  program = loading.load(text)
  (_, nodes) = wire(program, listed_fields: 8)
  program.places_by_label()
    .filter(place => Int(place) >= program.object_count and nodes.of(place) != nowhere)
    .group_by(place => nodes.of(place))
    .values()
    .map(group => group.map(place => program.place_names[place]).join(" "))
}

test "a place with one source shares its node" {
  expect groups(["a = new Box", "b = a", "c = b", "d = a", "d = b"]) == ["a b c", "d"]
  expect groups(["a = new Box", "g(a)"]) == ["a x"]
}

test "loads through one node share a node" {
  expect groups(["p = new Box", "q = p", "a = *p", "b = *q", "c = *a", "d = *b"])
    == ["a b", "c d", "p q"]
}

test "a parameter has its own node if its function may be called indirectly" {
  expect groups(["a = new Box", "g(a)", "h = &g"]) == ["a", "h", "x"]
}

test "what nothing can enter points nowhere" {
  expect groups(["a = b", "b = a", "c = *c", "d = 0", "e = *d"]) == []
}

test "uses of one kind share a port" {
  text = "fn f()\nf: p = new Box\nf: q = p\nf: *p = p\nf: *q = q\nf: a = *p\nf: *p = 0\nf: b = *x"
  program = loading.load(text)
  (wiring, nodes) = wire(program, listed_fields: 8)
  expect wiring.at_ports.size == 3 and nodes.ports.map(port => port.role) == [:read, :write]
}
