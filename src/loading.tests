import ./model
import ./naming { place_label, target_label }
import ./plain_loading
import ./survey { Survey }

pub fn load(text: Str) -> Program {
  program_of(Survey.new([text]).all_parts(least_size: text.size + 1).flatten())
}

// Returns a file that has one function, f, with these facts.
pub fn file_of_f(facts: [Str]) -> Text { "fn f()\n" + facts.map(fact => "f: {fact}").join("\n") }

const sample = """
  main: r = id(p)  # A function may be used before it's declared.
  main: p = new B

  main: @g = new A
  main: p = new B
  fn main()
  fn id(p)
    id: return p
  """

test "names are listed in sorted order, and each function has its own variables" {
  loaded = load(sample)
  expect loaded.places_by_label().map(place => place_label(loaded, place)).join(" ")
    == "*A *B @g id.p id.return main.p main.r main.return"
  expect List.filled_by(loaded.target_names.size, n => target_label(loaded, Target(n))).join(" ")
    == "A B id() main()"
  expect loaded.find_object("B") == Target(1) and loaded.find_object("id") is none
  expect loaded.functions[0].parameters == [Place(4)] and loaded.functions[0].result == Place(3)
  expect place_label(loaded, Place(4)) == "id.p" and place_label(loaded, Place(3)) == "id.return"
}

test "facts are sorted, and a repeated one keeps its first line" {
  expect load(sample).facts.map(fact => "{fact.line_number} {fact.text}")
    == ["8 id: return p", "4 main: @g = new A", "2 main: p = new B", "1 main: r = id(p)"]
}

expect load("").facts.is_empty()
expect load("fn f()\r\nf: p = q\r\n").facts[0].text == "f: p = q"

fn complaint(text: Str) -> Text {
  _ = load(text) catch e { return "{e.line_number}: {e.message}" }
  "accepted"
}

test "a mistake is reported with its line" {
  expect complaint("fn f()\n\nf: p =\nf: ?") == "3: expected a name at column 7"
  expect complaint("f: p = q") == "1: no fn line declares f"
  expect complaint("fn f()\nf: g()") == "2: no fn line declares g"
  expect complaint("fn f()\nf: p = &g") == "2: no fn line declares g"
  expect complaint("fn f(a)\nfn f(b)") == "2: f is declared again with other parameters"
  expect complaint("fn f(a)\nfn f( a )") == "accepted"
}

test "however its lines end, a file is refused or all of its facts are loaded" (
  lines: List<(u8, u8)>,
) {
  var text = "fn f()\n", has_lone_cr = false
  for at, (comment, choice) in lines {
    ending = ["\n", "\r\n", "\r\r\n", "\n# note\r\n", "\r", "\n# note\r"][choice % 6]
    has_lone_cr |= ending.ends_with("\r")
    text.add("f: *p = {at}{["", "#", " # why "][comment % 3]}{ending}")
  }

  if has_lone_cr and complaint(text) != "accepted" { return }
  expect load(text).facts.size == lines.size
}

// Describes all of a program, by its labels and not its numbers.
fn describe(program: Program) -> List<Text> {
  var parts = program.places_by_label().map(place => place_label(program, place))
  for target: Target, _ in program.target_names { parts.push(target_label(program, target)) }
  parts.push(program.field_names.join(" "))
  for function in program.functions {
    parts.push("{function.name} {labels(program, function.parameters + [function.result])}")
  }

  for fact in program.facts {
    parts.push("{fact.line_number} {fact.text} in {Int(fact.function)}")
    parts.push(match fact.action {
      :point(to, target) => "point {labels(program, [to])} {Int(target)}"
      :assign(to, from) => "assign {labels(program, [to, from])}"
      :load(to, pointer, field) => "load {labels(program, [to, pointer])} {Int(field)}"
      :store(pointer, from, field) => "store {labels(program, [pointer, from])} {Int(field)}"
      :call(function, call) => "call {Int(function)} {call_labels(program, call)}"
      :call_through(pointer, call) => "{labels(program, [pointer])} {call_labels(program, call)}"
    })
  }

  parts
}

fn labels(program: Program, places: [Place]) -> Text {
  places.map(place => place_label(program, place)).join(" ")
}

fn call_labels(program: Program, id: CallId) -> Text {
  call = program.calls[id]
  "{call.result.map(to => place_label(program, to)) else ""}({labels(program, call.arguments)})"
}

test "the loader agrees with the plain one on random programs" (seed: u32, order: u32) {
  text = model.random_model(seed, 200).file(order)
  expect describe(load(text)) == describe(plain_loading.load(text))
}

test "the loader agrees with the plain one on odd lines, and on many functions" {
  var text = "fn f( a,@g,a )\r\n\tf :r= ( * p ) ( a,0,@h ) # why\nfn @g()\n@g: @g = new @g\n"
  for n in 0..3 * functions_in_batch {
    text.add("fn function_{n}(a)\nf: variable_{n} = function_{n}(@global_{n % 7}, 1)\n")
    text.add("function_{n}: a = new object_{n % 9}\nfunction_{n}: *a = @global_{n % 5}\n")
    text.add("function_{n}: a->field_{n % 11} = 0\nfunction_{n}: b = @g -> field_{n}\n")
    text.add("function_{n}: b = &function_{n / 2}\nfunction_{n}: return b\nfunction_{n}: (*b)(a)\n")
  }

  expect describe(load(text)) == describe(plain_loading.load(text))
}

fn without_line_numbers(take program: Program) -> Program {
  for edit fact in program.facts { fact.line_number = 0 }
  program
}

test "the order of the lines changes only their numbers" (seed: u32, order: u32) {
  source = model.random_model(seed, 200)
  (text, reordered) = (source.file(0), source.file(order))
  expect without_line_numbers(load(reordered)) == without_line_numbers(load(text))
}
