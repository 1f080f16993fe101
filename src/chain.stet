// An explanation of why a store may change an object, and the check that each one has to pass. The
// check reads only the facts, so it doesn't share either solver's mistakes.
import ./program {
  Action, CallId, FactId, Field, Function, Place, Program, Subject, any_field, may_be_same,
}
import ./rules { PointsTo, World, is_derivable_in, obeys_all }

// A conclusion, drawn from one fact and up to two earlier steps, which are named by position.
pub data Step {
  conclusion: PointsTo,
  fact: FactId,
  source: Int?,   // shows the same target in the place that it's copied from
  pointer: Int?,  // shows which object or function a load, a store or an indirect call reaches
}

// The last step shows that the store's pointer may point to the object.
pub data Chain { steps: List<Step>, store: FactId, subject: Subject }

pub fn Chain.is_valid(self, program: Program) -> Bool {
  claim result == (@ends_at_store(program) and steps_follow(program, @steps, @steps.size))

  for at in 0..@steps.size {
    if not follows(program, @steps[..at], @steps[at]) { return false }
  }

  @ends_at_store(program)
}

fn Chain.ends_at_store(self, program: Program) -> Bool {
  fact = program.facts.get(Int(@store)) else return false
  fact.action is :store(pointer, _, field)
    and may_be_same(field, @subject.field)
    and @steps.last()?.conclusion == PointsTo { place: pointer, target: @subject.object }
}

fn follows(program: Program, earlier: [Step], step: Step) -> Bool {
  fact = program.facts.get(Int(step.fact)) else return false
  PointsTo { place: to, target, field } = step.conclusion
  if field != stored_field(fact.action) { return false }

  source_at = step.source else return step.pointer is none and fact.action == :point(to, target)
  source = earlier.get(source_at) else return false
  if source.conclusion.target != target or not may_take_from(fact.action, source.conclusion.field) {
    return false
  }

  from = source.conclusion.place
  pointer_at = step.pointer else return copies(program, fact.action, from, to)
  pointer = earlier.get(pointer_at) else return false
  pointer.conclusion.field == any_field
    and copies_through(program, fact.action, pointer.conclusion, from, to)
}

// Only a store puts anything in a named field, and only a load takes anything from one.
fn stored_field(action: Action) -> Field {
  if action is :store(_, _, field) { field } else { any_field }
}

fn may_take_from(action: Action, stored: Field) -> Bool {
  if action is :load(_, _, field) { may_be_same(field, stored) } else { stored == any_field }
}

fn copies(program: Program, action: Action, from: Place, to: Place) -> Bool {
  match action {
    :assign(left, right) => left == to and right == from
    :call(function, call) => program.functions.get(Int(function)) is some(callee)
      and passes(program, call, callee, from, to)
    :point(_, _) | :load(_, _, _) | :store(_, _, _) | :call_through(_, _) => false
  }
}

fn copies_through(
  program: Program,
  action: Action,
  known: PointsTo,
  from: Place,
  to: Place,
) -> Bool {
  match action {
    :load(left, pointer, _) =>
      pointer == known.place and left == to and program.contents(known.target) == from
    :store(pointer, right, _) =>
      pointer == known.place and right == from and program.contents(known.target) == to
    :call_through(pointer, call) => pointer == known.place
      and program.callee(known.target) is some(callee)
      and passes(program, call, callee, from, to)
    :point(_, _) | :assign(_, _) | :call(_, _) => false
  }
}

fn passes(program: Program, id: CallId, callee: Function, from: Place, to: Place) -> Bool {
  call = program.calls.get(Int(id)) else return false
  for position, argument in call.arguments {
    if argument == from and callee.parameters.get(position) == to { return true }
  }

  callee.result == from and call.result == to
}

spec fn steps_follow(program: Program, steps: [Step], count: Int) -> Bool {
  every at in 0..min(count, steps.size) { follows(program, steps[..at], steps[at]) }
}

// Every conclusion in a chain that passes the check can be derived from the facts, and its store
// may change its subject.
pub proof fn a_valid_chain_is_derivable(program: Program, chain: Chain) {
  require chain.is_valid(program)
  claim every step in chain.steps {
    is_derivable_in(program, step.conclusion.place, step.conclusion.field, step.conclusion.target)
  }

  claim rules.may_change(program, chain.store, chain.subject)

  prove every world: World {
    if obeys_all(program, world) {
      every step in chain.steps { world.has(step.conclusion) }
    }
  } by {
    first_steps_are_derivable(program, chain.steps, chain.steps.size, world)
  }
}

proof fn first_steps_are_derivable(program: Program, steps: [Step], count: Int, world: World) {
  require 0 <= count <= steps.size, steps_follow(program, steps, count)
  require obeys_all(program, world)
  claim every at in 0..count { world.has(steps[at].conclusion) }

  if count > 0 { first_steps_are_derivable(program, steps, count - 1, world) }
}
