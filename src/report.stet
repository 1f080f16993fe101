// Words the answers, and passes them to `print` a piece at a time.
import ./chain { Chain, Step }
import ./network { Network }
import ./program { Fact, Place, Program, Target }
import ./solver { Solution }
import ./targets { Targets }
import ./writers { Explainer }

const conclusion_width = 40

// Prints each function that may change the object, with a chain for one of its stores.
pub fn writers_of<E>(
  program: Program,
  solution: Solution,
  object: Target,
  print: fn([u8]) fails E,
) {
  network = Network.new(program, solution)
  var explainer = Explainer.new(network, object)
  found = explainer.writers(program)
  name = program.target_label(object)
  print("{found.size.with_noun("function", "functions")} may change {name}\n")
  for writer in found {
    print("\n{program.functions[writer.function].name}\n")
    print(chain_text(program, explainer.explain(program, writer.stores[0])))
    for store in writer.stores[1..] { print("  And at {cite(program.facts[store])}\n") }
  }
}

fn chain_text(program: Program, explained: Chain) -> Text {
  proved require explained.is_valid(program)

  var text = ""
  for at, step in explained.steps {
    place = program.place_label(step.conclusion.place)
    target = program.target_label(step.conclusion.target)
    conclusion = "{at + 1}. {place} -> {target}".pad_end(conclusion_width)
    text.add("  {conclusion} by {premises(step)}{cite(program.facts[step.fact])}\n")
  }

  name = program.target_label(explained.object)
  text.add("  So it may change {name} at {cite(program.facts[explained.store])}\n")
  text
}

fn premises(step: Step) -> Text {
  source = step.source else return ""
  pointer = step.pointer else return "{source + 1} and "
  "{source + 1}, {pointer + 1} and "
}

fn cite(fact: Fact) -> Text { "line {fact.line_number}: {fact.text}" }

// Prints a line for each reference that may point to something.
pub fn points_to<E>(program: Program, solution: Solution, print: fn([u8]) fails E) {
  sets = Targets.new(solution)
  var targets = ""
  for place in program.places_by_label() {
    targets.clear()
    sets.of(place).each_member(target => targets.add(" {program.target_label(Target(target))}"))
    if not targets.is_empty() { print("{program.place_label(place)} ->{targets}\n") }
  }
}

// Prints a line for each indirect call, with the functions that it may call.
pub fn calls<E>(program: Program, solution: Solution, print: fn([u8]) fails E) {
  functions = Targets.new(solution, first: Target(program.object_count))
  for fact in program.facts {
    :call_through(pointer, _) = fact.action else continue
    var callees = ""
    functions.of(pointer)
      .each_member(target => { callees.add(" {program.target_label(Target(target))}") })

    print("{cite(fact)} ->")
    print(if callees.is_empty() { " nothing\n" } else { "{callees}\n" })
  }
}
