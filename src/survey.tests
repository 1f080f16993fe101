import ./analysis
import ./loading
import ./model
import ./plain_loading
import ./program { Subject }
import ./writers

// Cuts the text into pieces of this many lines.
fn pieces_of(text: Str, lines_in_piece: Int) -> List<Text> {
  text.split_inclusive('\n').chunks(lines_in_piece).map(some_lines => some_lines.join(""))
}

// Returns the functions in Box's part, if main allocates it and f has these facts.
fn part_of_box(main_fact: Str, f_fact: Str, lines_in_piece: Int) -> Text {
  text = "fn main()\nmain: p = new Box\nmain: {main_fact}\nfn f()\nfn g()\nf: {f_fact}\ng: x = y"
  texts = pieces_of(text, lines_in_piece)
  sections = Survey.new(texts.map(piece => piece[..])).part_with("Box")
  Set.of(sections.map(section => section.function)).keys().sorted().join(" ")
}

test "functions are in one part if they share a function, an object or a global" {
  size = each(1, 2, 9)
  expect part_of_box("f()", "a = b", size) == "f main"
  expect part_of_box("a = b", "a = &main", size) == "f main"
  expect part_of_box("g()", "g()", size) == "f g main"
  expect part_of_box("a = b", "a = new Box", size) == "f main"
  for use in ["@x = a", "a = *@x", "*@x = 0", "return @x", "(*@x)()", "@x = f()", "f(a, @x)"] {
    expect part_of_box("@x = p", use, size) == "f main"
  }
}

test "a global joins parts wherever it stands in a line, however that line is read" {
  use = each([
    "fn h(@x)", "fn h(a, @x)", "h: @x = new Other", "h: @x = &h", "h: @x = a", "h: a = @x",
    "h: @x = *a", "h: a = *@x", "h: *@x = a", "h: *a = @x", "h: return @x", "h: @x = h()",
    "h: h(@x)", "h: h(0, @x)", "h: @x = (*a)()", "h: (*@x)()", "h: (*a)(@x)", "h: (*a)(0, @x)",
  ])

  // Only a line that's far enough from the end of its piece is read quickly.
  declaration = if use.starts_with("fn") { "" } else { "fn h()" }
  piece = "{declaration}\n{use}\n{"#".repeat(each(0, 150))}"
  sections = Survey.new(["fn main()\nmain: @x = new Box\n", piece[..]]).part_with("Box")
  expect sections.map(section => section.function) == ["main", "h"]
}

test "names that only look alike don't join parts" {
  size = each(1, 2, 9)
  expect part_of_box("a = f", "p = main", size) == "main"
  expect part_of_box("@x = p", "a = new @x", size) == "main"
  expect part_of_box("@x = p", "@y = Box", size) == "main"
}

test "each object's part has all of its writers" (seed: u32, size: u8, lines_in_piece: u8) {
  // With so few facts for each function, a part often hangs together by just one of them.
  var source = model.random_model(seed, 200)
  source.rules.truncate(10 + Int(size) % 50)
  world = source.solve()

  // The quick readings leave the end of a piece to the grammar, so a comment goes there.
  texts = pieces_of(source.file(seed), 1 + lines_in_piece % 30)
    .map(piece => "{piece}\n{"#".repeat(150)}\n")
  survey = Survey.new(texts.map(piece => piece[..]))
  for (_, rule) in source.rules {
    :allocate(_, name) = rule else continue
    program = loading.program_of(survey.part_with(name))
    object = program.find_object(name) else panic("the part allocates it")
    found = writers.find(program, analysis.of(program), Subject { object })
    expect found.map(writer => "{program.functions[writer.function].name}")
      == source.writers(world, name)
  }
}

test "a section has its function's consecutive lines, and their numbers" {
  sections =
    Survey.new(["# top\nfn f()\nf: a = b\n\nfn g()\n", "", "g: f()\nf: g()"]).all_parts()[0]
  expect sections.map(section => {
    Passage { text, size, first_line } = section.passage
    "{section.function} {first_line} {text[..size]}"
  }) == ["f 2 fn f()\nf: a = b\n\n", "g 5 fn g()\n", "g 6 g: f()\n", "f 7 f: g()"]
}

test "each fact is cited by its own line, wherever blank lines and the ends of pieces fall" (
  choices: List<u8>,
  size: u8,
) {
  var text = "fn f()\n", expected = List<(Text, Int)>()
  for at, choice in choices {
    fact = "f: *p = {at}"
    text.add(["\n", "\r\n", "{"#".repeat(150)}\n", "{fact}\n"][choice % 4])
    if choice % 4 == 3 { expected.push((fact, at + 2)) }
  }

  texts = pieces_of(text, 1 + size % 8)
  program = loading.program_of(Survey.new(texts.map(piece => piece[..])).all_parts()[0])
  expect program.facts.map(fact => ("{fact.text}", fact.line_number)) == expected.sorted()
}

test "each of many objects is found in its own part" {
  text = List.filled_by(2000, n => "fn f{n}()\nf{n}: p = new o{n}\n").join("")
  survey = Survey.new([text])
  for n in 0..2000 {
    expect survey.part_with("o{n}").map(section => "{section.function}") == ["f{n}"]
  }
}

test "parts are kept whole, and small ones are put together" {
  survey = Survey.new(["fn a()\nfn b()\nfn c()\nfn d()\nfn e()\nb: d()\nd: x = y\n"])
  names = survey.all_parts(10).map(part => part.map(section => section.function).join(""))
  expect names == ["bdbd", "ac", "e"]
}

const lines = [
  "fn f(a)", "fn f( a )", "fn f(b)", "fn g()", "fn g(a)", "fn h()", "", "f: a = b", "f: g()",
  "f: a = &h", "g: h()", "g: a = 5()", "h: k()", "h: f(a)", "k: a = b", "f: ?",
]

fn complaint(read: fn() fails scanning.LoadError) -> Text {
  read() catch e { return "{e.line_number}: {e.message}" }
  "accepted"
}

test "the same mistake is reported as by the plain loader" (choices: List<u8>, size: u8) {
  chosen = choices.first_items(9).map(choice => lines[Int(choice) % lines.size]).join("\n")
  for text in [chosen, "fn f(a)\nfn g()\n{chosen}", "{chosen}\nfn f(a)\nfn g()\nfn h()"] {
    texts = pieces_of(text, 1 + size % 4)
    expect complaint(() => _ = Survey.new(texts.map(piece => piece[..])))
      == complaint(() => _ = plain_loading.load(text))
  }
}

test "functions with the same hash aren't taken for each other" {
  (a, b) = ("functionabeabdda", "f0000302LCZyCXxX")
  expect hash_of(a) == hash_of(b)
  expect complaint(() => _ = Survey.new(["fn {a}()\n", "fn {b}()\n"])) == "accepted"
  expect complaint(() => _ = Survey.new(["fn {a}()\n", "{a}: {b}()\n"]))
    == "2: no fn line declares {b}"
}
