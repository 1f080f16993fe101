import graph { Graph }
import ./loading

// Returns the flows that are requested when f.p, which has these uses, gains A, B and C.
fn requested(uses: [Str], has_loop: Bool = false) -> List<Text> {
  text =
    "fn f()\nf: p = new A\nf: p = new B\nf: p = new C\n" + uses.map(use => "f: {use}").join("\n")
  program = loading.load(text)
  var layout = Layout.new(program.place_names.size, 1)
  if has_loop {
    layout.regroup(Graph.from_edges(layout.place_count(), [(0, 1), (1, 0)]) else panic("in range"))
  }

  var news = SparseSet.new(), opener = Opener.new(), found = List<Text>()
  for object in 0..3 { news.add(u32(object)) }
  facts = List.filled_by(program.facts.size, n => FactId(n))
  opener.open(program, layout, facts, news, opened => {
    found.push("{program.place_label(opened.from)}>{program.place_label(opened.to)}")
  })

  found.sorted()
}

test "each object gets a flow" {
  expect requested(["x = *p"]) == ["*A>f.x", "*B>f.x", "*C>f.x"]
}

test "objects whose contents are on a loop share a flow" {
  expect requested(["x = *p"], has_loop: true) == ["*A>f.x", "*C>f.x"]
}

test "beside a round trip, another use needs only one object" {
  expect requested(["x = *p", "*p = x", "y = *p"])
    == ["*A>f.x", "*A>f.y", "*B>f.x", "*C>f.x", "f.x>*A", "f.x>*B", "f.x>*C"]
}
