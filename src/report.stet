// Words the answers, and passes them to `print` a piece at a time.
import ./program { Place, Program }
import ./solver { Solution }

// Prints a line for each reference that may point to something.
pub fn points_to<E>(program: Program, solution: Solution, print: fn([u8]) fails E) {
  var targets = ""
  for place: Place, _ in program.place_names {
    targets.clear()
    solution.each_target(place, target => targets.add(" {program.target_label(target)}"))
    if not targets.is_empty() { print("{program.place_label(place)} ->{targets}\n") }
  }
}

// Prints a line for each indirect call, with the functions that it may call.
pub fn calls<E>(program: Program, solution: Solution, print: fn([u8]) fails E) {
  for fact in program.facts {
    :call_through(pointer, _) = fact.action else continue
    var callees = ""
    solution.each_target(pointer, target => {
      if program.callee(target) is some(callee) { callees.add(" {callee.name}()") }
    })

    print("line {fact.line_number}: {fact.text} ->")
    print(if callees.is_empty() { " nothing\n" } else { "{callees}\n" })
  }
}
