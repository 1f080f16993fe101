test "each kind of line is read" {
  expect parse("fn f()") == ("f", :declare([]))
  expect parse("fn f(a, b)") == ("f", :declare(["a", "b"]))
  expect parse("f: p = new Box") == ("f", :allocate("p", "Box"))
  expect parse("f: p = &g") == ("f", :address("p", "g"))
  expect parse("f: p = @q") == ("f", :assign("p", "@q"))
  expect parse("f: return q") == ("f", :assign("return", "q"))
  expect parse("f: p = *q") == ("f", :load("p", "q", ""))
  expect parse("f: *p = 0") == ("f", :store("p", "0", ""))
  expect parse("f: q = @p->a") == ("f", :load("q", "@p", "a"))
  expect parse("f: p->a = 0") == ("f", :store("p", "0", "a"))
  expect parse("f: g()") == ("f", :call(none, "g", []))
  expect parse("f: r = g(a, 1)") == ("f", :call("r", "g", ["a", "1"]))
  expect parse("f: (*p)(a)") == ("f", :call_through(none, "p", ["a"]))
  expect parse("f: r = (*p)()") == ("f", :call_through("r", "p", []))
}

test "spaces between tokens don't matter" {
  expect parse(" \tf :r= ( * p ) ( a,b ) ") == parse("f: r = (*p)(a, b)")
  expect parse("f:p \t->  a=q") == parse("f: p->a = q")
  expect parse("f: q = p -> a ") == parse("f: q = p->a")
}

test "a field's name may be a keyword" {
  name = each("fn", "new", "return", "@x", "$")
  expect parse("f: q = p->{name}") == ("f", :load("q", "p", name))
  expect parse("f: p->{name} = q") == ("f", :store("p", "q", name))
}

test "a name may begin with a keyword" {
  expect parse("fnord: returned = newest") == ("fnord", :assign("returned", "newest"))
}

expect without_comment("f: p = q  # why\r") == "f: p = q"

fn complaint(line: Str) -> Text {
  _ = parse(line) catch e { return "{e.expected} at {e.column}" }
  "accepted"
}

test "a mistake is reported with its column" {
  expect complaint("p = q") == "':' at 3"
  expect complaint("f: p =") == "a name at 7"
  expect complaint("f: p.next = q") == "'=' at 5"
  expect complaint("f: *p = *q") == "a name at 9"
  expect complaint("f: p = q r") == "the end of the line at 10"
  expect complaint("f: g(a") == "',' or ')' at 7"
  expect complaint("f: g(a,)") == "a name at 8"
  expect complaint("f: 0 = p") == "a name at 4"
  expect complaint("fn f(0)") == "a name at 6"
  expect complaint("f: p = return") == "a name at 8"
  expect complaint("f: é = p") == "a name at 4"
}

test "a field anywhere but in a plain load or store is refused" {
  expect complaint("f: q = p->a->b") == "the end of the line at 12"
  expect complaint("f: p->a->b = q") == "'=' at 8"
  expect complaint("f: q = &p->a") == "the end of the line at 10"
  expect complaint("f: q = *p->a") == "the end of the line at 10"
  expect complaint("f: *p->a = q") == "'=' at 6"
  expect complaint("f: p->a = q->b") == "the end of the line at 12"
  expect complaint("f: p->a = *q") == "a name at 11"
  expect complaint("f: p->a = new Box") == "a name at 11"
  expect complaint("f: p->a = g()") == "the end of the line at 12"
  expect complaint("f: g(p->a)") == "',' or ')' at 7"
  expect complaint("f: p->a()") == "'=' at 8"
  expect complaint("f: q = p->a()") == "the end of the line at 12"
  expect complaint("f: (*p->a)()") == "')' at 7"
  expect complaint("f: return p->a") == "the end of the line at 12"
}

test "a split arrow is refused, and so is one without a name on each side" {
  expect complaint("f: p - > a = q") == "'=' at 6"
  expect complaint("f: q = p- >a") == "the end of the line at 9"
  expect complaint("f: q = p->") == "a name at 11"
  expect complaint("f: p-> = q") == "a name at 8"
  expect complaint("f: q = p->0") == "a name at 11"
  expect complaint("f: q = 0->a") == "the end of the line at 9"
  expect complaint("f: 0->a = q") == "a name at 4"
}

test "a damaged line is read or refused, with no panic" (position: u8, inserted: Text) {
  line = each("f: r = (*p)(a, b)", "f: q = p->a", "f: p->a = q")
  at = Int(position) % line.size
  _ = complaint("{line[..at]}{inserted}{line[at + 1..]}")
}
