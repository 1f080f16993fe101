// Andersen's rules, which say what follows from a program's facts. Every claim about an answer is
// stated in these terms. None of this runs.
import ./program {
  Action, CallId, FactId, Field, Function, Place, Program, Subject, Target, any_field,
}

// An object's contents are kept apart by the field that they were stored in, which is `any_field`
// for a store by `*`. A variable has only that one.
pub data PointsTo { place: Place, target: Target, field: Field = any_field }

// Some conclusions, of any number.
pub type World = SpecSet<PointsTo>

pub spec fn is_derivable(program: Program, place: Place, target: Target) -> Bool {
  is_derivable_in(program, place, any_field, target)
}

// What can be derived is just what's in every world that obeys all of the facts.
pub spec fn is_derivable_in(program: Program, place: Place, field: Field, target: Target) -> Bool {
  opaque
  every world: World {
    if obeys_all(program, world) { points_in(world, place, field, target) }
  }
}

// Whether a fact is a store through a reference that may point to the object, and may be to the
// field.
pub spec fn may_change(program: Program, fact: FactId, subject: Subject) -> Bool {
  Int(fact) < program.facts.size
    and program.facts[fact].action is :store(pointer, _, field)
    and is_derivable(program, pointer, subject.object)
    and may_meet(field, subject.field)
}

// Two accesses to an object may be to the same field, unless they name different ones.
pub spec fn may_meet(a: Field, b: Field) -> Bool {
  not (a != any_field and b != any_field and a != b)
}

pub spec fn obeys_all(program: Program, world: World) -> Bool {
  every fact in program.facts { obeys(program, world, fact.action) }
}

pub spec fn obeys(program: Program, world: World, action: Action) -> Bool {
  match action {
    :point(to, target) => points(world, to, target)
    :assign(to, from) => includes(world, to, from)
    :load(to, pointer, field) => every target: Target {
      if points(world, pointer, target) and program.contents(target) is some(contents) {
        loads(world, to, contents, field)
      }
    }
    :store(pointer, from, field) => every target: Target {
      if points(world, pointer, target) and program.contents(target) is some(contents) {
        stores(world, contents, field, from)
      }
    }
    :call(function, call) => if program.functions.get(Int(function)) is some(callee) {
      binds(program, world, call, callee)
    } else {
      true
    }
    :call_through(pointer, call) => every target: Target {
      if points(world, pointer, target) and program.callee(target) is some(callee) {
        binds(program, world, call, callee)
      }
    }
  }
}

pub spec fn points(world: World, place: Place, target: Target) -> Bool {
  points_in(world, place, any_field, target)
}

pub spec fn points_in(world: World, place: Place, field: Field, target: Target) -> Bool {
  world.has(PointsTo { place, target, field })
}

pub spec fn loads(world: World, to: Place, contents: Place, field: Field) -> Bool {
  every stored: Field {
    every target: Target {
      if may_meet(stored, field) and points_in(world, contents, stored, target) {
        points(world, to, target)
      }
    }
  }
}

pub spec fn stores(world: World, contents: Place, field: Field, from: Place) -> Bool {
  every target: Target {
    if points(world, from, target) { points_in(world, contents, field, target) }
  }
}

pub spec fn includes(world: World, to: Place, from: Place) -> Bool {
  every target: Target {
    if points(world, from, target) { points(world, to, target) }
  }
}

pub spec fn binds(program: Program, world: World, id: CallId, callee: Function) -> Bool {
  call = program.calls.get(Int(id)) else return true
  passes_arguments = every at in 0..min(call.arguments.size, callee.parameters.size) {
    includes(world, callee.parameters[at], call.arguments[at])
  }

  to = call.result else return passes_arguments
  passes_arguments and includes(world, to, callee.result)
}

// Reordering the facts, or repeating some, doesn't change what can be derived.
pub proof fn order_changes_nothing(program: Program, reordered: Program) {
  require identical(reordered, Program { ..program, facts: reordered.facts })
  require every fact in program.facts {
    any other in reordered.facts { other.action == fact.action }
  }

  require every fact in reordered.facts {
    any other in program.facts { other.action == fact.action }
  }

  claim every place: Place {
    every target: Target {
      every field: Field {
        is_derivable_in(reordered, place, field, target)
          == is_derivable_in(program, place, field, target)
      }
    }
  }
}

// A named field has only what some store to that very field puts there.
pub proof fn a_field_has_only_its_own_stores(program: Program, known: PointsTo) {
  require known.field != any_field, is_derivable_in(program, known.place, known.field, known.target)
  claim any fact in program.facts { puts(program, fact.action, known) }

  // Otherwise the facts would be obeyed without it.
  without = least_world(program).filter(other => other != known)
  prove every at, fact in program.facts {
    puts(program, fact.action, known) or obeys(program, without, fact.action)
  } by {
    the_least_world_obeys(program, at)
  }
}

spec fn puts(program: Program, action: Action, known: PointsTo) -> Bool {
  action is :store(pointer, from, field)
    and field == known.field
    and is_derivable(program, from, known.target)
    and any object: Target {
      is_derivable(program, pointer, object) and program.contents(object) == known.place
    }
}

pub spec fn least_world(program: Program) -> World {
  opaque

  claim every place: Place {
    every target: Target {
      every field: Field {
        points_in(result, place, field, target) == is_derivable_in(program, place, field, target)
      }
    }
  }

  everything().filter(known => is_derivable_in(program, known.place, known.field, known.target))
}

// Applying a fact to what's derivable gives nothing more.
pub proof fn the_least_world_obeys(program: Program, at: Int) {
  require 0 <= at < program.facts.size
  claim obeys(program, least_world(program), program.facts[at].action)
}

// The world that has every conclusion, for a proof to pick from.
pub spec fn everything() -> World {
  opaque

  claim every known: PointsTo { result.has(known) }

  first_conclusions(1 << 96)
}

spec fn first_conclusions(count: Int) -> World {
  require 0 <= count <= 1 << 96
  claim every known: PointsTo {
    if Int(known.field) * (1 << 64) + Int(known.place) * (1 << 32) + Int(known.target) < count {
      result.has(known)
    }
  }

  if count == 0 { return SpecSet<PointsTo>() }
  rest = (count - 1) % (1 << 64)
  last = PointsTo {
    place: Place(rest / (1 << 32)),
    target: Target(rest % (1 << 32)),
    field: Field((count - 1) / (1 << 64)),
  }

  first_conclusions(count - 1).with_key(last)
}
