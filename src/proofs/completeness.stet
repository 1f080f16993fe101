// Why a solution that passes the check has all that's derivable.
part of completeness

// Whether `user` is linked to the place and the cell that have the role in the target, if any do.
spec fn reaches(
  program: Program,
  solution: Solution,
  user: Place,
  role: Role,
  target: Target,
) -> Bool {
  if role.place_in(program, target) is some(other)
      and not carries(solution, role.link(user, other)) {
    return false
  }

  cell = role.cell_in(program, target) else return true
  solution.layout.nodes.find_cell(cell) is some(place) and carries(solution, role.link(user, place))
}

spec fn ports_reach_their_targets(program: Program, solution: Solution) -> Bool {
  opaque
  every port in solution.layout.nodes.ports {
    every target: Target {
      if solution.holds(port.node, target) {
        reaches(program, solution, port.place, port.role, target)
      }
    }
  }
}

proof fn ports_stand_for_their_targets(program: Program, solution: Solution) {
  require every port in solution.layout.nodes.ports { is_linked(program, solution, port) }
  claim ports_reach_their_targets(program, solution)

  prove every depth: solver.Depth { reach_within(program, solution, depth.hubs) } by {
    ports_reach_through_hubs(program, solution, depth.hubs)
  }
}

spec fn reach_within(program: Program, solution: Solution, hubs: Int) -> Bool {
  every port in solution.layout.nodes.ports {
    every target: Target {
      if solution.holds_within(port.node, target, hubs) {
        reaches(program, solution, port.place, port.role, target)
      }
    }
  }
}

proof fn ports_reach_through_hubs(program: Program, solution: Solution, hubs: Int) {
  require every port in solution.layout.nodes.ports { is_linked(program, solution, port) }
  decreases hubs + 1
  claim reach_within(program, solution, hubs)

  if hubs >= 0 { ports_reach_through_hubs(program, solution, hubs - 1) }
}

spec fn is_world_of(solution: Solution, world: World) -> Bool {
  every place: Place {
    every target: Target {
      rules.points(world, place, target) == solution.points(place, target)
    }
  }
}

proof fn obedient_sets_are_complete(program: Program, solution: Solution) {
  require ports_reach_their_targets(program, solution)
  require every fact in program.facts { is_obeyed(program, solution, fact.action) }
  claim solution.is_complete(program)

  world = rules.everything().filter(known => solution.points(known.place, known.target))
  prove every fact in program.facts { rules.obeys(program, world, fact.action) } by {
    the_world_obeys(program, solution, world, fact.action)
  }
}

proof fn the_world_obeys(program: Program, solution: Solution, world: World, action: Action) {
  require ports_reach_their_targets(program, solution), is_world_of(solution, world)
  require is_obeyed(program, solution, action)
  claim rules.obeys(program, world, action)

  if action is :load(to, pointer, _) { a_user_reaches_all(program, solution, pointer, :read, to) }
  if action is :store(pointer, from, _) {
    a_user_reaches_all(program, solution, pointer, :write, from)
  }

  if action is :call_through(pointer, id) {
    call = program.calls[id]
    if call.result is some(to) { a_user_reaches_all(program, solution, pointer, :result, to) }
    prove every at, argument in call.arguments {
      at <= u32.max_value()
        and reaches_all(program, solution, pointer, :argument(u32(at)), argument)
    }
  }
}

spec fn reaches_all(
  program: Program,
  solution: Solution,
  pointer: Place,
  role: Role,
  user: Place,
) -> Bool {
  every target: Target {
    if solution.points(pointer, target) { reaches(program, solution, user, role, target) }
  }
}

proof fn a_user_reaches_all(
  program: Program,
  solution: Solution,
  pointer: Place,
  role: Role,
  user: Place,
) {
  require ports_reach_their_targets(program, solution), has_role(solution, pointer, role, user)
  claim reaches_all(program, solution, pointer, role, user)
}
