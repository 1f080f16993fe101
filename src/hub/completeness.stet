// The check that a solution leaves nothing out, which each one has to pass. It goes through the
// facts again, and tests that the sets obey each. So it trusts nothing about how they were found:
// not the wiring, the nodes that places share, the mail or the collapsing of loops. It
// takes a census of the crowds for itself, which is proved to leave out none of their objects.
part proofs/completeness

import parallel
import ../program { Action, Call, Field, Function, Place, Program, Target, any_field }
import ../rules { PointsTo, World }
import ../small_set { SmallSet }
import ../solving { Cell }
import ./crowds { Crowd }
import ./hub_solver { HubSolution }
import ./layout { Member }
import ./ports { Link, NodeId, Port, Role }

pub fn passes(program: Program, solution: HubSolution) -> Bool {
  claim if result { solution.is_complete(program) }

  census = crowds.census(program, solution)
  if not crowds_pass(program, solution, census) { return false }
  if not ports_pass(program, solution, census) { return false }
  proof ports_stand_for_their_targets(program, solution, census)
  if not facts_pass(program, solution) { return false }
  proof obedient_sets_are_complete(program, solution, census)
  true
}

fn ports_pass(program: Program, solution: HubSolution, census: [Crowd]) -> Bool {
  claim if result { are_all_linked(program, solution, census) }

  positions = Map.of_pairs(List.filled_by(census.size, at => (census[at].node, at)))
  all_pass(solution.layout.nodes.ports, port => {
    (positions.get(port.node) is some(at) and census[at].has_port(port))
      or port_passes(program, solution, port)
  })
}

fn crowds_pass(program: Program, solution: HubSolution, census: [Crowd]) -> Bool {
  claim if result {
    every crowd in census { is_served(program, solution, crowd) }
  }

  all_pass(census, crowd => crowd_passes(program, solution, crowd))
}

// A crowd's ports are linked to the cells that its objects have, and its stand-ins have them all.
spec fn is_served(program: Program, solution: HubSolution, crowd: Crowd) -> Bool {
  opaque
  (every object in crowd.found.objects { has_linked_cells(program, solution, crowd, object) })
    and (every role, port in crowd.ports { has_its_wants(program, solution, crowd, role, port) })
}

fn crowd_passes(program: Program, solution: HubSolution, crowd: Crowd) -> Bool {
  claim if result { is_served(program, solution, crowd) }

  for object in crowd.found.objects {
    if not cells_pass(program, solution, crowd, object) { return false }
  }

  for role, port in crowd.ports {
    if not wants_pass(program, solution, crowd, role, port) { return false }
  }

  true
}

spec fn has_its_wants(
  program: Program,
  solution: HubSolution,
  crowd: Crowd,
  role: Role,
  port: Place,
) -> Bool {
  (every hub in crowd.found.larger { uses_port(solution, hub, role, port) })
    and (not role.is_read() or uses_port(solution, crowd.node, :read, port))
    and (every object in crowd.owners(role, solution.detail) {
      has_cell(program, solution, object, role)
    })
}

fn wants_pass(
  program: Program,
  solution: HubSolution,
  crowd: Crowd,
  role: Role,
  port: Place,
) -> Bool {
  claim if result { has_its_wants(program, solution, crowd, role, port) }

  crowd.found.larger.all(hub => use_passes(solution, hub, role, port))
    and (not role.is_read() or use_passes(solution, crowd.node, :read, port))
    and crowd.owners(role, solution.detail).all(object => has_cell(program, solution, object, role))
}

fn has_cell(program: Program, solution: HubSolution, object: Target, role: Role) -> Bool {
  role.cell_in(program, object) is some(cell) and solution.layout.nodes.find_cell(cell) is not none
}

spec fn has_linked_cells(
  program: Program,
  solution: HubSolution,
  crowd: Crowd,
  object: Target,
) -> Bool {
  every role, port in crowd.ports {
    if role.cell_in(program, object) is some(cell)
        and solution.layout.nodes.find_cell(cell) is some(place) {
      carries(solution, role.link(port, place))
    }
  }
}

fn cells_pass(program: Program, solution: HubSolution, crowd: Crowd, object: Target) -> Bool {
  claim if result { has_linked_cells(program, solution, crowd, object) }

  contents = program.contents(object) else return true
  cells = solution.layout.nodes.cells.get(contents) else return true
  if crowd.ports.size < cells.size {
    for role, port in crowd.ports {
      cell = cells.get(role.field() else continue) else continue
      if not link_passes(solution, role.link(port, cell)) { return false }
    }

    return true
  }

  for field, cell in cells {
    if crowd.ports.get(:read_field(field)) is some(to)
        and not link_passes(solution, Link { from: cell, to }) {
      return false
    }

    if crowd.ports.get(:write_field(field)) is some(from)
        and not link_passes(solution, Link { from, to: cell }) {
      return false
    }
  }

  true
}

fn use_passes(solution: HubSolution, node: NodeId, role: Role, user: Place) -> Bool {
  claim if result { uses_port(solution, node, role, user) }

  port_of(solution, node, role) is some(port) and link_passes(solution, role.link(user, port))
}

fn facts_pass(program: Program, solution: HubSolution) -> Bool {
  claim if result {
    every fact in program.facts { is_obeyed(program, solution, fact.action) }
  }

  all_pass(program.facts, fact => action_passes(program, solution, fact.action))
}

inline fn all_pass<T>(items: [T], passes_one: pure fn(T) -> Bool) -> Bool {
  parallel.find_where(items, item => not passes_one(item)) is none
}

// A port is linked to the place and the cell that have its role in each member of its node.
spec fn is_linked(program: Program, solution: HubSolution, port: Port) -> Bool {
  opaque
  every member in solution.members_of(port.node) { is_linked_to(program, solution, port, member) }
}

spec fn is_linked_to(program: Program, solution: HubSolution, port: Port, member: Member) -> Bool {
  match solution.layout.meaning(member) {
    :target(target) => reaches_place(program, solution, port.place, port.role, target)
      and if port.role.cell_in(program, target) is some(cell) {
        solution.layout.nodes.find_cell(cell) is some(place)
          and carries(solution, port.role.link(port.place, place))
      } else {
        true
      }
    :hub(hub) => uses_port(solution, hub, port.role, port.place)
  }
}

fn port_passes(program: Program, solution: HubSolution, port: Port) -> Bool {
  claim if result { is_linked(program, solution, port) }

  // Many members may lead to one node, and comparing its set for each could take quadratic time.
  var compared = SmallSet<4>.new()
  members = solution.members(port.node)
  for position in 0..Int(members.count) {
    invariant every at in 0..position { is_linked_to(program, solution, port, members.items()[at]) }
    invariant are_linked(solution, port, compared.items())

    meaning = solution.layout.meaning(members.at(position))
    if meaning is :target(target) and port.role.cell_in(program, target) is some(cell) {
      place = solution.layout.nodes.find_cell(cell) else return false
      if not end_passes(solution, port, place, edit compared) { return false }
    }

    other = match meaning {
      :target(target) => port.role.place_in(program, target) else continue
      :hub(hub) => port_of(solution, hub, port.role) else return false
    }

    if not end_passes(solution, port, other, edit compared) { return false }
  }

  true
}

// A port is linked to each place that has one of these nodes.
spec fn are_linked(solution: HubSolution, port: Port, nodes: [u32]) -> Bool {
  every place: Place {
    if nodes.has(u32(solution.layout.nodes.node_of(place))) {
      carries(solution, port.role.link(port.place, place))
    }
  }
}

inline fn end_passes(
  solution: HubSolution,
  port: Port,
  other: Place,
  edit compared: SmallSet<4>,
) -> Bool {
  proved require are_linked(solution, port, compared.items())
  claim if result {
    are_linked(solution, port, compared.items())
      and carries(solution, port.role.link(port.place, other))
  }

  is_new = compared.add(u32(solution.layout.nodes.of(other)))
  not is_new or link_passes(solution, port.role.link(port.place, other))
}

// This is what rules.obeys asks, with a pointer's port in place of its targets.
spec fn is_obeyed(program: Program, solution: HubSolution, action: Action) -> Bool {
  opaque
  match action {
    :point(to, target) => solution.points(to, target)
    :assign(to, from) => carries(solution, Link { from, to })
    :load(to, pointer, field) => has_role(solution, pointer, Role.of_load(program, field), to)
    :store(pointer, from, field) => if field == any_field {
      has_role(solution, pointer, :write, from)
    } else {
      program.has_fields()
        and has_role(solution, pointer, :write_field(field), from)
        and has_role(solution, pointer, :write_field(any_field), from)
    }
    :call(function, id) => program.functions.get(Int(function)) is some(callee)
      and program.calls.get(Int(id)) is some(call)
      and is_bound(solution, call, callee)
    :call_through(pointer, id) =>
      program.calls.get(Int(id)) is some(call) and is_bound_through(solution, call, pointer)
  }
}

inline fn action_passes(program: Program, solution: HubSolution, action: Action) -> Bool {
  claim if result { is_obeyed(program, solution, action) }

  match action {
    :point(to, target) => solution.has_member(solution.layout.nodes.of(to), target)
    :assign(to, from) => link_passes(solution, Link { from, to })
    :load(to, pointer, field) => role_passes(solution, pointer, Role.of_load(program, field), to)
    :store(pointer, from, field) => if field == any_field {
      role_passes(solution, pointer, :write, from)
    } else {
      program.has_fields()
        and role_passes(solution, pointer, :write_field(field), from)
        and role_passes(solution, pointer, :write_field(any_field), from)
    }
    :call(function, id) => call_passes(solution, program.calls[id], program.functions[function])
    :call_through(pointer, id) => indirect_call_passes(solution, program.calls[id], pointer)
  }
}

spec fn is_bound(solution: HubSolution, call: Call, callee: Function) -> Bool {
  passes_arguments = every at in 0..min(call.arguments.size, callee.parameters.size) {
    carries(solution, Link { from: call.arguments[at], to: callee.parameters[at] })
  }

  to = call.result else return passes_arguments
  passes_arguments and carries(solution, Link { from: callee.result, to })
}

fn call_passes(solution: HubSolution, call: Call, callee: Function) -> Bool {
  claim if result { is_bound(solution, call, callee) }

  for at in 0..min(call.arguments.size, callee.parameters.size) {
    if not link_passes(solution, Link { from: call.arguments[at], to: callee.parameters[at] }) {
      return false
    }
  }

  to = call.result else return true
  link_passes(solution, Link { from: callee.result, to })
}

spec fn is_bound_through(solution: HubSolution, call: Call, pointer: Place) -> Bool {
  passes_arguments = every at, argument in call.arguments {
    at <= u32.max_value() and has_role(solution, pointer, :argument(u32(at)), argument)
  }

  to = call.result else return passes_arguments
  passes_arguments and has_role(solution, pointer, :result, to)
}

fn indirect_call_passes(solution: HubSolution, call: Call, pointer: Place) -> Bool {
  claim if result { is_bound_through(solution, call, pointer) }

  for at, argument in call.arguments {
    if not role_passes(solution, pointer, :argument(u32(at)), argument) { return false }
  }

  to = call.result else return true
  role_passes(solution, pointer, :result, to)
}

// A variable uses a pointer's port, unless there's nothing for it to carry.
spec fn has_role(solution: HubSolution, pointer: Place, role: Role, variable: Place) -> Bool {
  opaque
  nodes = solution.layout.nodes
  solution.members_of(nodes.node_of(pointer)).is_empty()
    or (not role.is_read() and solution.members_of(nodes.node_of(variable)).is_empty())
    or uses_port(solution, nodes.node_of(pointer), role, variable)
}

fn role_passes(solution: HubSolution, pointer: Place, role: Role, variable: Place) -> Bool {
  claim if result { has_role(solution, pointer, role, variable) }

  nodes = solution.layout.nodes
  if port_of(solution, nodes.of(pointer), role) is some(port) {
    return link_passes(solution, role.link(variable, port))
  }

  solution.members(nodes.of(pointer)).count == 0
    or (not role.is_read() and solution.members(nodes.of(variable)).count == 0)
}

spec fn uses_port(solution: HubSolution, node: NodeId, role: Role, user: Place) -> Bool {
  any port in solution.layout.nodes.ports {
    port.node == node and port.role == role and carries(solution, role.link(user, port.place))
  }
}

inline fn port_of(solution: HubSolution, node: NodeId, role: Role) -> Place? {
  claim if result is some(place) {
    any port in solution.layout.nodes.ports {
      port.node == node and port.role == role and port.place == place
    }
  }

  port = try solution.layout.nodes.find_port(node, role)
  if port.node == node { port.place } else { none }
}

spec fn carries(solution: HubSolution, link: Link) -> Bool {
  solution.covers(solution.layout.nodes.node_of(link.to), solution.layout.nodes.node_of(link.from))
}

inline fn link_passes(solution: HubSolution, link: Link) -> Bool {
  claim if result { carries(solution, link) }

  (to, from) = (solution.layout.nodes.of(link.to), solution.layout.nodes.of(link.from))
  to == from or has_all(solution, to, from) or a_hub_has_all(solution, to, from)
}

// A walker's port gets most of what it loads by way of a shared walk.
fn a_hub_has_all(solution: HubSolution, to: NodeId, from: NodeId) -> Bool {
  claim if result { solution.covers(to, from) }

  proof solution.a_set_is_its_members(to)
  members = solution.members(to)
  for position in 0..Int(members.count) {
    :hub(hub) = solution.layout.meaning(members.at(position)) else continue
    if has_all(solution, hub, from) { return true }
  }

  false
}

// One set has all of another if it names it as a hub, or has each of its members.
simd fn has_all(solution: HubSolution, to: NodeId, from: NodeId) -> Bool {
  claim if result { solution.covers(to, from) }

  proof {
    solution.a_set_is_its_members(to)
    solution.a_set_is_its_members(from)
  }

  had = solution.members(to)
  if had.has(solution.layout.hub_member(from)) { return true }

  wanted = solution.members(from)
  itself = solution.layout.hub_member(to)
  for position in 0..Int(wanted.count) {
    member = wanted.at(position)
    if member != itself and not had.has(member) { return false }
  }

  true
}
