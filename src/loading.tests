const sample = """
  main: r = id(p)  # A function may be used before it's declared.
  main: p = new B

  main: @g = new A
  main: p = new B
  fn main()
  fn id(p)
    id: return p
  """

test "names are numbered in sorted order, and each function has its own variables" {
  loaded = load(sample)
  expect List.filled_by(loaded.place_names.size, n => loaded.place_label(Place(n))).join(" ")
    == "*A *B @g id.p id.return main.p main.r main.return"
  expect List.filled_by(loaded.target_names.size, n => loaded.target_label(Target(n))).join(" ")
    == "A B id() main()"
  expect loaded.find_object("B") == Target(1) and loaded.find_object("id") is none
  expect loaded.functions[0].parameters == [Place(3)] and loaded.functions[0].result == Place(4)
}

test "facts are sorted, and a repeated one keeps its first line" {
  expect load(sample).facts.map(fact => "{fact.line_number} {fact.text}")
    == ["8 id: return p", "4 main: @g = new A", "2 main: p = new B", "1 main: r = id(p)"]
}

expect load("").facts.is_empty()
expect load("fn f()\r\nf: p = q\r\n").facts[0].text == "f: p = q"

fn complaint(text: Str) -> Text {
  _ = load(text) catch e { return "{e.line_number}: {e.message}" }
  "accepted"
}

test "a mistake is reported with its line" {
  expect complaint("fn f()\n\nf: p =\nf: ?") == "3: expected a name at column 7"
  expect complaint("f: p = q") == "1: no fn line declares f"
  expect complaint("fn f()\nf: g()") == "2: no fn line declares g"
  expect complaint("fn f()\nf: p = &g") == "2: no fn line declares g"
  expect complaint("fn f(a)\nfn f(b)") == "2: f is declared again with other parameters"
  expect complaint("fn f(a)\nfn f( a )") == "accepted"
}
