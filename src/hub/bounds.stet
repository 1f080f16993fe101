// Why the hub solver finds nothing that isn't derivable. None of this runs.
//
// Each node is given a bound when it's made, which is the most that it may ever hold. A place's is
// what can be derived for it, and a port's is worked out from its node's. Every member, edge and
// piece of mail is then proved to be allowed by the bounds.
import ../program { Field, Place, Program, Target, any_field }
import ../rules { is_derivable, is_derivable_in }
import ../solving { Cell }
import ./ports { Role }

// A set of targets, with a Bool for each.
pub spec data Bound { targets: List<Bool> }

pub spec fn Bound.has(self, target: Target) -> Bool {
  Int(target) < @targets.size and @targets[Int(target)]
}

pub spec fn Bound.includes(self, other: Bound) -> Bool {
  opaque
  @targets.size == other.targets.size and every at in 0..@targets.size {
    if other.targets[at] { @targets[at] }
  }
}

// Whether the link that has this role may join a port to another place, given their bounds.
pub spec fn may_link(role: Role, port: Bound, other: Bound) -> Bool {
  if role.is_read() { port.includes(other) } else { other.includes(port) }
}

pub spec fn target_count(program: Program) -> Int { min(program.target_names.size, 1 << 32) }

pub spec fn nothing(program: Program) -> Bound {
  opaque

  claim every place: Place { of_place(program, place).includes(result) }

  Bound { targets: range_list(0, target_count(program)).map(_ => false) }
}

pub spec fn of_place(program: Program, place: Place) -> Bound {
  opaque

  claim result.targets.size == target_count(program)
  claim every at, is_in in result.targets { is_in == is_derivable(program, place, Target(at)) }

  Bound {
    targets: range_list(0, target_count(program))
      .map(at => is_derivable(program, place, Target(at))),
  }
}

pub spec fn of_cell(program: Program, cell: Cell) -> Bound {
  opaque

  claim result.targets.size == target_count(program)
  claim every at, is_in in result.targets { is_in == may_keep(program, cell, Target(at)) }

  Bound {
    targets: range_list(0, target_count(program)).map(at => may_keep(program, cell, Target(at))),
  }
}

pub spec fn may_keep(program: Program, cell: Cell, kept: Target) -> Bool {
  any field: Field {
    (cell.field == field or cell.field == any_field)
      and is_derivable_in(program, cell.contents, field, kept)
  }
}

pub spec fn of_port(program: Program, pointer: Bound, role: Role) -> Bound {
  opaque

  claim result.targets.size == target_count(program)
  claim every at, is_in in result.targets { is_in == may_pass(program, pointer, role, Target(at)) }

  Bound {
    targets: range_list(0, target_count(program))
      .map(at => may_pass(program, pointer, role, Target(at))),
  }
}

// A port may read what any of its pointer's targets may have, and write what all of them may.
pub spec fn may_pass(program: Program, pointer: Bound, role: Role, passed: Target) -> Bool {
  if role.is_read() {
    any target: Target {
      pointer.has(target)
        and ((role.place_in(program, target) is some(place)
            and is_derivable(program, place, passed))
          or (role.cell_in(program, target) is some(cell) and may_keep(program, cell, passed)))
    }
  } else {
    every target: Target {
      if pointer.has(target) {
        (if role.place_in(program, target) is some(place) { is_derivable(program, place, passed) })
          and (if role.cell_in(program, target) is some(cell) { may_keep(program, cell, passed) })
      }
    }
  }
}

// Whether a walk that may hold this much can't get any further.
pub spec fn is_closed(program: Program, bound: Bound, steps: [Role]) -> Bool {
  every step in steps { bound.includes(of_port(program, bound, step)) }
}

// A start, and all that's any number of steps away from it.
pub spec fn of_walk(program: Program, start: Bound, steps: [Role]) -> Bound {
  opaque

  claim result.targets.size == target_count(program)
  claim every at, is_in in result.targets { is_in == may_reach(program, start, steps, Target(at)) }

  Bound {
    targets: range_list(0, target_count(program))
      .map(at => may_reach(program, start, steps, Target(at))),
  }
}

pub spec fn may_reach(program: Program, start: Bound, steps: [Role], target: Target) -> Bool {
  every bound: Bound {
    if bound.includes(start) and is_closed(program, bound, steps) { bound.has(target) }
  }
}

pub proof fn a_port_may_link_to_a_target(
  program: Program,
  pointer: Bound,
  role: Role,
  target: Target,
) {
  require pointer.has(target)
  claim if role.place_in(program, target) is some(place) {
    may_link(role, of_port(program, pointer, role), of_place(program, place))
  }

  claim if role.cell_in(program, target) is some(cell) {
    may_link(role, of_port(program, pointer, role), of_cell(program, cell))
  }
}

pub proof fn a_port_may_link_to_a_smaller_one(
  program: Program,
  pointer: Bound,
  role: Role,
  smaller: Bound,
) {
  require pointer.includes(smaller)
  claim may_link(role, of_port(program, pointer, role), of_port(program, smaller, role))
}

pub proof fn a_walk_goes_on(program: Program, start: Bound, steps: [Role]) {
  require start.targets.size == target_count(program), every step in steps { step.is_load() }
  claim of_walk(program, start, steps).includes(start)
  claim is_closed(program, of_walk(program, start, steps), steps)
}

pub proof fn a_walker_has_the_whole_walk(
  program: Program,
  start: Bound,
  steps: [Role],
  walker: Bound,
) {
  require walker.includes(start), is_closed(program, walker, steps), steps.size > 0
  claim walker.includes(of_walk(program, start, steps))
}

pub proof fn a_bound_includes_itself(bound: Bound) {
  about bound.includes(bound)
  claim bound.includes(bound)
}

pub proof fn inclusion_carries_on(large: Bound, middle: Bound, small: Bound) {
  about large.includes(middle), middle.includes(small)

  require large.includes(middle), middle.includes(small)

  claim large.includes(small)
}

pub proof fn inclusion_both_ways_is_equality(a: Bound, b: Bound) {
  require a.includes(b), b.includes(a)
  claim a == b
}
