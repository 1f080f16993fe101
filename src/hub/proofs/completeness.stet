// Why a solution that passes the check has all that's derivable.
part of completeness

// Whether `user` is linked to the place that has the role in the target, if there is one.
spec fn reaches_place(
  program: Program,
  solution: HubSolution,
  user: Place,
  role: Role,
  target: Target,
) -> Bool {
  other = role.place_in(program, target) else return true
  carries(solution, role.link(user, other))
}

// A cell that was never added is taken to have what the crowds store there.
spec fn keeps(solution: HubSolution, census: [Crowd], cell: Cell, kept: Target) -> Bool {
  opaque
  if solution.layout.nodes.find_cell(cell) is some(place) { return solution.points(place, kept) }
  any crowd in census {
    crowd.found.objects.has(Target(Int(cell.contents)))
      and crowd.ports.get(:write_field(cell.field)) is some(port)
      and solution.points(port, kept)
  }
}

spec fn reaches_cell(
  program: Program,
  solution: HubSolution,
  census: [Crowd],
  user: Place,
  role: Role,
  target: Target,
) -> Bool {
  opaque
  cell = role.cell_in(program, target) else return true
  every kept: Target {
    if role.is_read() {
      solution.points(user, kept) or not keeps(solution, census, cell, kept)
    } else {
      keeps(solution, census, cell, kept) or not solution.points(user, kept)
    }
  }
}

spec fn reaches(
  program: Program,
  solution: HubSolution,
  census: [Crowd],
  user: Place,
  role: Role,
  target: Target,
) -> Bool {
  reaches_place(program, solution, user, role, target)
    and reaches_cell(program, solution, census, user, role, target)
}

spec fn are_all_linked(program: Program, solution: HubSolution, census: [Crowd]) -> Bool {
  every port in solution.layout.nodes.ports {
    is_linked(program, solution, port) or any crowd in census { crowd.has_port(port) }
  }
}

spec fn are_all_served(program: Program, solution: HubSolution, census: [Crowd]) -> Bool {
  crowds.share_stand_ins(census) and every crowd in census {
    crowd.is_right(program, solution) and is_served(program, solution, crowd)
  }
}

spec fn ports_reach_their_targets(
  program: Program,
  solution: HubSolution,
  census: [Crowd],
) -> Bool {
  opaque
  every port in solution.layout.nodes.ports {
    every target: Target {
      if solution.holds(port.node, target) {
        reaches(program, solution, census, port.place, port.role, target)
      }
    }
  }
}

proof fn ports_stand_for_their_targets(program: Program, solution: HubSolution, census: [Crowd]) {
  require are_all_linked(program, solution, census), are_all_served(program, solution, census)
  claim ports_reach_their_targets(program, solution, census)

  prove every depth: hub_solver.Depth { reach_within(program, solution, census, depth.hubs) } by {
    ports_reach_through_hubs(program, solution, census, depth.hubs)
  }
}

spec fn reach_within(program: Program, solution: HubSolution, census: [Crowd], hubs: Int) -> Bool {
  every port in solution.layout.nodes.ports { port_reaches(program, solution, census, port, hubs) }
}

spec fn port_reaches(
  program: Program,
  solution: HubSolution,
  census: [Crowd],
  port: Port,
  hubs: Int,
) -> Bool {
  every target: Target {
    if solution.holds_within(port.node, target, hubs) {
      reaches(program, solution, census, port.place, port.role, target)
    }
  }
}

spec fn crowd_reaches(
  program: Program,
  solution: HubSolution,
  census: [Crowd],
  crowd: Crowd,
  hubs: Int,
) -> Bool {
  every role, port in crowd.ports {
    every hub in crowd.found.hubs {
      every target: Target {
        if solution.holds_within(hub, target, hubs) {
          reaches_cell(program, solution, census, port, role, target)
        }
      }
    }
  }
}

proof fn ports_reach_through_hubs(
  program: Program,
  solution: HubSolution,
  census: [Crowd],
  hubs: Int,
) {
  require are_all_linked(program, solution, census), are_all_served(program, solution, census)
  decreases hubs + 1
  claim reach_within(program, solution, census, hubs)
  claim every crowd in census { crowd_reaches(program, solution, census, crowd, hubs) }

  if hubs < 0 { return }
  ports_reach_through_hubs(program, solution, census, hubs - 1)
  prove every at in 0..census.size {
    crowd_reaches(program, solution, census, census[at], hubs)
  } by {
    a_crowd_reaches_one_hub_deeper(program, solution, census, at, hubs)
  }

  prove every port in solution.layout.nodes.ports {
    if is_linked(program, solution, port) { port_reaches(program, solution, census, port, hubs) }
  } by {
    a_port_reaches_one_hub_deeper(program, solution, census, port, hubs)
  }

  prove every port in solution.layout.nodes.ports {
    port_reaches(program, solution, census, port, hubs)
  } by {
    a_port_of_a_crowd_reaches(program, solution, census, port, hubs)
  }
}

proof fn a_port_reaches_one_hub_deeper(
  program: Program,
  solution: HubSolution,
  census: [Crowd],
  port: Port,
  hubs: Int,
) {
  require is_linked(program, solution, port), reach_within(program, solution, census, hubs - 1)
  claim port_reaches(program, solution, census, port, hubs)
}

// A crowd's port gets what was stored by `*` from an ordinary one.
proof fn a_port_of_a_crowd_reaches(
  program: Program,
  solution: HubSolution,
  census: [Crowd],
  port: Port,
  hubs: Int,
) {
  require are_all_linked(program, solution, census), are_all_served(program, solution, census)
  require solution.layout.nodes.ports.has(port)
  require every crowd in census { crowd_reaches(program, solution, census, crowd, hubs) }
  require every other in solution.layout.nodes.ports {
    if is_linked(program, solution, other) { port_reaches(program, solution, census, other, hubs) }
  }

  claim port_reaches(program, solution, census, port, hubs)
}

proof fn a_crowd_reaches_one_hub_deeper(
  program: Program,
  solution: HubSolution,
  census: [Crowd],
  at: Int,
  hubs: Int,
) {
  require 0 <= at < census.size, are_all_served(program, solution, census)
  require reach_within(program, solution, census, hubs - 1)
  require crowd_reaches(program, solution, census, census[at], hubs - 1)
  claim crowd_reaches(program, solution, census, census[at], hubs)

  prove every role, port in census[at].ports {
    every object in census[at].found.objects {
      reaches_cell(program, solution, census, port, role, object)
    }
  } by {
    a_crowd_reaches_an_object(program, solution, census, at, role, port, object)
  }

  prove every role, port in census[at].ports {
    every hub in census[at].found.hubs {
      every target: Target {
        if solution.holds_within(hub, target, hubs) {
          reaches_cell(program, solution, census, port, role, target)
        }
      }
    }
  } by {
    a_crowd_reaches_a_target(program, solution, census, census[at], role, port, hub, target, hubs)
  }
}

proof fn a_crowd_reaches_a_target(
  program: Program,
  solution: HubSolution,
  census: [Crowd],
  crowd: Crowd,
  role: Role,
  port: Place,
  hub: NodeId,
  target: Target,
  hubs: Int,
) {
  require crowd.found.has_all_of(program, solution, hub)
  require every object in crowd.found.objects {
    reaches_cell(program, solution, census, port, role, object)
  }

  require every other in crowd.found.hubs {
    if solution.holds_within(other, target, hubs - 1) {
      reaches_cell(program, solution, census, port, role, target)
    }
  }

  require every other in crowd.found.larger { uses_port(solution, other, role, port) }
  require reach_within(program, solution, census, hubs - 1)
  claim if solution.holds_within(hub, target, hubs) {
    reaches_cell(program, solution, census, port, role, target)
  }

  prove every other in solution.layout.nodes.ports {
    if other.role == role
        and carries(solution, role.link(port, other.place))
        and solution.holds_within(other.node, target, hubs - 1) {
      reaches_cell(program, solution, census, port, role, target)
    }
  }
}

proof fn a_crowd_reaches_an_object(
  program: Program,
  solution: HubSolution,
  census: [Crowd],
  at: Int,
  role: Role,
  port: Place,
  object: Target,
) {
  require 0 <= at < census.size, are_all_served(program, solution, census)
  require census[at].ports.get(role) == port, census[at].found.objects.has(object)
  claim reaches_cell(program, solution, census, port, role, object)

  :read_field(field) = role else return
  prove every other in 0..census.size {
    if census[other].found.objects.has(object)
        and census[other].ports.get(:write_field(field)) is some(from) {
      carries(solution, Link { from, to: port })
    }
  } by {
    crowds_meet_at_a_stand_in(program, solution, census, other, at, field, object)
  }
}

proof fn crowds_meet_at_a_stand_in(
  program: Program,
  solution: HubSolution,
  census: [Crowd],
  writer: Int,
  reader: Int,
  field: Field,
  object: Target,
) {
  require 0 <= writer < census.size,
    0 <= reader < census.size,
    are_all_served(program, solution, census)
  require census[writer].found.objects.has(object), census[reader].found.objects.has(object)
  claim are_joined(solution, census[writer], census[reader], field)

  (earlier, later) = (census[min(writer, reader)], census[max(writer, reader)])
  prove any stand_in in later.stand_ins { earlier.found.objects.has(stand_in) }

  prove every stand_in in later.stand_ins {
    if earlier.found.objects.has(stand_in) {
      are_joined(solution, census[writer], census[reader], field)
    }
  } by {
    a_cell_joins_two_crowds(program, solution, census[writer], census[reader], field, stand_in)
  }
}

spec fn are_joined(solution: HubSolution, writer: Crowd, reader: Crowd, field: Field) -> Bool {
  from = writer.ports.get(:write_field(field)) else return true
  to = reader.ports.get(:read_field(field)) else return true
  carries(solution, Link { from, to })
}

proof fn a_cell_joins_two_crowds(
  program: Program,
  solution: HubSolution,
  writer: Crowd,
  reader: Crowd,
  field: Field,
  object: Target,
) {
  require is_served(program, solution, writer), is_served(program, solution, reader)
  require writer.found.objects.has(object), reader.found.objects.has(object)
  require writer.stand_ins.has(object) or reader.stand_ins.has(object)
  claim are_joined(solution, writer, reader, field)

  from = writer.ports.get(:write_field(field)) else return
  to = reader.ports.get(:read_field(field)) else return
  prove has_cell(program, solution, object, :read_field(field))
  cell = Role.read_field(field).cell_in(program, object) else return
  place = solution.layout.nodes.find_cell(cell) else return
  prove carries(solution, Link { from, to: place }), carries(solution, Link { from: place, to })
}

// What's stored by name is kept twice: for its own field, and for loads by `*`.
spec fn is_held(program: Program, solution: HubSolution, census: [Crowd], known: PointsTo) -> Bool {
  PointsTo { place: contents, target, field } = known
  if field == any_field { return solution.points(contents, target) }
  program.has_fields()
    and keeps(solution, census, Cell { contents, field }, target)
    and keeps(solution, census, Cell { contents, field: any_field }, target)
}

spec fn is_world_of(
  program: Program,
  solution: HubSolution,
  census: [Crowd],
  world: World,
) -> Bool {
  every known: PointsTo {
    world.has(known) == is_held(program, solution, census, known)
  }
}

proof fn obedient_sets_are_complete(program: Program, solution: HubSolution, census: [Crowd]) {
  require ports_reach_their_targets(program, solution, census),
    are_all_served(program, solution, census)
  require every fact in program.facts { is_obeyed(program, solution, fact.action) }
  claim solution.is_complete(program)

  world = rules.everything().filter(known => is_held(program, solution, census, known))
  prove every fact in program.facts { rules.obeys(program, world, fact.action) } by {
    the_world_obeys(program, solution, census, world, fact.action)
  }

  prove every cell: Cell {
    every target: Target {
      if solution.detail is :fields and keeps(solution, census, cell, target) {
        solution.layout.nodes.find_cell(cell) is some(place) and solution.points(place, target)
      }
    }
  }
}

proof fn the_world_obeys(
  program: Program,
  solution: HubSolution,
  census: [Crowd],
  world: World,
  action: Action,
) {
  require ports_reach_their_targets(program, solution, census),
    is_world_of(program, solution, census, world)
  require is_obeyed(program, solution, action)
  claim rules.obeys(program, world, action)

  if action is :load(to, pointer, field) {
    a_user_reaches_all(program, solution, census, pointer, Role.of_load(program, field), to)
  }

  if action is :store(pointer, from, field) {
    if field == any_field {
      a_user_reaches_all(program, solution, census, pointer, :write, from)
    } else {
      a_user_reaches_all(program, solution, census, pointer, :write_field(field), from)
      a_user_reaches_all(program, solution, census, pointer, :write_field(any_field), from)
    }
  }

  if action is :call_through(pointer, id) {
    call = program.calls[id]
    if call.result is some(to) {
      a_user_reaches_all(program, solution, census, pointer, :result, to)
    }

    prove every at, argument in call.arguments {
      at <= u32.max_value()
        and reaches_all(program, solution, census, pointer, :argument(u32(at)), argument)
    }
  }
}

spec fn reaches_all(
  program: Program,
  solution: HubSolution,
  census: [Crowd],
  pointer: Place,
  role: Role,
  user: Place,
) -> Bool {
  every target: Target {
    if solution.points(pointer, target) { reaches(program, solution, census, user, role, target) }
  }
}

proof fn a_user_reaches_all(
  program: Program,
  solution: HubSolution,
  census: [Crowd],
  pointer: Place,
  role: Role,
  user: Place,
) {
  require ports_reach_their_targets(program, solution, census),
    has_role(solution, pointer, role, user)
  claim reaches_all(program, solution, census, pointer, role, user)
}
