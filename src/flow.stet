// Turns facts into flows, which are the edges of the graph that targets spread along.
import ./program { Action, Call, FactId, Function, Place, Program, Target }

// Whatever `from` may point to, `to` may too, because of a fact. If that fact goes through a
// pointer, the flow only exists once the pointer may point to `through`.
pub data Flow { from: Place, to: Place, fact: FactId, through: Target? }

// A flow, and the round of the solver that added it. Direct flows have round 0. The flows of
// earlier rounds are enough to show that its pointer may point to `through`, so an explanation that
// follows the rounds back can't go in a circle.
pub data DatedFlow { flow: Flow, round: Int }

// Returns the pointer that a load, a store or an indirect call goes through.
pub fn pointer_of(action: Action) -> Place? {
  match action {
    :load(_, pointer) | :store(pointer, _) | :call_through(pointer, _) => pointer
    :point(_, _) | :assign(_, _) | :call(_, _) => none
  }
}

// Visits the flows that exist whatever anything points to.
pub fn each_direct(program: Program, fact: FactId, visit: fn(Flow)) {
  match fact.action {
    :assign(to, from) => visit(Flow { from, to, fact, through: none })
    :call(function, call) => each_binding(
      program.calls[call],
      program.functions[function],
      (from, to) => { visit(Flow { from, to, fact, through: none }) },
    )
    :point(_, _) | :load(_, _) | :store(_, _) | :call_through(_, _) => {}
  }
}

// Visits the flows that a fact gains when its pointer may point to `through`.
pub fn each_through(program: Program, fact: FactId, through: Target, visit: fn(Flow)) {
  match fact.action {
    :load(to, _) => if program.contents(through) is some(from) {
      visit(Flow { from, to, fact, through })
    }
    :store(_, from) => if program.contents(through) is some(to) {
      visit(Flow { from, to, fact, through })
    }
    :call_through(_, call) => if program.callee(through) is some(callee) {
      each_binding(program.calls[call], callee, (from, to) => visit(Flow {
        from,
        to,
        fact,
        through,
      }))
    }
    :point(_, _) | :assign(_, _) | :call(_, _) => {}
  }
}

// A call may have more or fewer arguments than its callee has parameters. Those that are left over
// aren't bound.
fn each_binding(call: Call, callee: Function, visit: fn(Place, Place)) {
  for position in 0..min(call.arguments.size, callee.parameters.size) {
    visit(call.arguments[position], callee.parameters[position])
  }

  if call.result is some(to) { visit(callee.result, to) }
}
