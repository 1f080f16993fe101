// Words the answers, and passes them to `print` a piece at a time.
import ./chain { Chain, Step }
import ./program { Fact, Place, Program, Target }
import ./solver { Solution }
import ./writers { Explainer }

const conclusion_width = 40

// Prints each function that may change the object, with a chain for one of its stores.
pub fn writers_of<E>(
  program: Program,
  solution: Solution,
  object: Target,
  print: fn([u8]) fails E,
) {
  found = writers.find(program, solution, object)
  name = program.target_label(object)
  print("{found.size.with_noun("function", "functions")} may change {name}\n")
  if found.is_empty() { return }

  var explainer = Explainer.new(program, solution)
  for writer in found {
    print("\n{program.functions[writer.function].name}\n")
    print(chain_text(program, explainer.explain(program, solution, writer.stores[0], object)))
    for store in writer.stores[1..] { print("  And at {cite(program.facts[store])}\n") }
  }
}

fn chain_text(program: Program, explained: Chain) -> Text {
  proved require explained.is_valid(program)

  var text = ""
  for at, step in explained.steps {
    place = program.place_label(step.conclusion.place)
    target = program.target_label(step.conclusion.target)
    conclusion = "{at + 1}. {place} -> {target}".pad_end(conclusion_width)
    text.add("  {conclusion} by {premises(step)}{cite(program.facts[step.fact])}\n")
  }

  name = program.target_label(explained.object)
  text.add("  So it may change {name} at {cite(program.facts[explained.store])}\n")
  text
}

fn premises(step: Step) -> Text {
  source = step.source else return ""
  pointer = step.pointer else return "{source + 1} and "
  "{source + 1}, {pointer + 1} and "
}

fn cite(fact: Fact) -> Text { "line {fact.line_number}: {fact.text}" }

// Prints a line for each reference that may point to something.
pub fn points_to<E>(program: Program, solution: Solution, print: fn([u8]) fails E) {
  var targets = ""
  for place in program.places_by_label() {
    targets.clear()
    solution.each_target(place, target => targets.add(" {program.target_label(target)}"))
    if not targets.is_empty() { print("{program.place_label(place)} ->{targets}\n") }
  }
}

// Prints a line for each indirect call, with the functions that it may call.
pub fn calls<E>(program: Program, solution: Solution, print: fn([u8]) fails E) {
  for fact in program.facts {
    :call_through(pointer, _) = fact.action else continue
    var callees = ""
    solution.each_target(pointer, target => {
      if program.callee(target) is some(callee) { callees.add(" {callee.name}()") }
    })

    print("{cite(fact)} ->")
    print(if callees.is_empty() { " nothing\n" } else { "{callees}\n" })
  }
}
