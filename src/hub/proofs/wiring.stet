// Why the nodes' bounds allow all of the wiring (see bounds.stet).
part of wiring

// ## What follows from the facts

spec fn may_copy(program: Program, from: Place, to: Place) -> Bool {
  bounds.of_place(program, to).includes(bounds.of_place(program, from))
}

spec fn may_use(program: Program, pointer: Place, role: Role, variable: Place) -> Bool {
  port = bounds.of_port(program, bounds.of_place(program, pointer), role)
  bounds.may_link(role, bounds.of_place(program, variable), port)
}

spec fn may_bind(program: Program, call: Call, callee: Function) -> Bool {
  passes_arguments = every at in 0..min(call.arguments.size, callee.parameters.size) {
    may_copy(program, call.arguments[at], callee.parameters[at])
  }

  to = call.result else return passes_arguments
  passes_arguments and may_copy(program, callee.result, to)
}

spec fn may_bind_through(program: Program, call: Call, pointer: Place) -> Bool {
  passes_arguments = every at: u32 {
    if at < call.arguments.size { may_use(program, pointer, :argument(at), call.arguments[at]) }
  }

  to = call.result else return passes_arguments
  passes_arguments and may_use(program, pointer, :result, to)
}

spec fn Batch.follows(self, program: Program) -> Bool {
  opaque
  (every seed in @seeds { bounds.of_place(program, seed.to).has(seed.target) })
    and (every flow in @direct { flow_follows(program, flow) })
    and (every use in @uses { use.follows(program) })
}

spec fn flow_follows(program: Program, flow: Flow) -> Bool {
  program.has(flow.from) and may_copy(program, flow.from, flow.to)
}

spec fn Use.follows(self, program: Program) -> Bool {
  program.has(@pointer) and program.has(@variable) and may_use(program, @pointer, @role, @variable)
}

proof fn a_fact_bounds_its_places(program: Program, fact: FactId) {
  require Int(fact) < program.facts.size

  spec action = program.facts[fact].action
  claim if action is :point(to, target) { is_derivable(program, to, target) }
  claim if action is :assign(to, from) { may_copy(program, from, to) }
  claim if action is :load(to, pointer, field) {
    may_use(program, pointer, Role.of_load(program, field), to)
  }

  claim if action is :store(pointer, from, field) {
    may_use(program, pointer, :write_field(field), from)
      and may_use(program, pointer, :write_field(any_field), from)
      and (field != any_field or may_use(program, pointer, :write, from))
  }

  claim if action is :call(function, id)
      and program.calls.get(Int(id)) is some(call)
      and program.functions.get(Int(function)) is some(callee) {
    may_bind(program, call, callee)
  }

  claim if action is :call_through(pointer, id) and program.calls.get(Int(id)) is some(call) {
    may_bind_through(program, call, pointer)
  }

  rules.the_least_world_obeys(program, Int(fact))
}

// ## Each place's sources

spec fn Source.is_true(self, program: Program, place: Place) -> Bool {
  match self {
    :copy_of(from) => program.has(from) and may_copy(program, from, place)
    :load_through(pointer, role) =>
      program.has(pointer) and role.is_load() and may_use(program, pointer, role, place)
    :nothing | :several => true
  }
}

spec fn Source.comes_from(self, place: Place) -> Bool {
  self is :copy_of(from) | :load_through(from, _) and from == place
}

spec fn are_true(program: Program, sources: [Source]) -> Bool {
  sources.size == program.place_names.size and every place: Place {
    if program.has(place) { sources[Int(place)].is_true(program, place) }
  }
}

// Any object's contents may be stored to.
spec fn are_contents_open(program: Program, sources: [Source]) -> Bool {
  program.object_count <= sources.size
    and every at in 0..program.object_count { sources[at] is :several }
}

spec fn has_source(sources: [Source], place: Place, source: Source) -> Bool {
  Int(place) < sources.size and (sources[Int(place)] == source or sources[Int(place)] is :several)
}

spec fn grew(program: Program, earlier: [Source], later: [Source]) -> Bool {
  are_true(program, later) and later.size == earlier.size and every at in 0..later.size {
    earlier[at] is :nothing or later[at] == earlier[at] or later[at] is :several
  }
}

spec fn Batch.is_counted(self, program: Program, sources: [Source]) -> Bool {
  (every seed in @seeds { seed.is_counted(program, sources) })
    and (every flow in @direct { is_flow_counted(sources, flow) })
    and (every use in @uses { use.is_counted(sources) })
}

spec fn Seed.is_counted(self, program: Program, sources: [Source]) -> Bool {
  if not has_source(sources, @to, :several) { return false }
  callee = program.callee(@target) else return true
  program.has(callee.result)
    and every parameter in callee.parameters { has_source(sources, parameter, :several) }
}

spec fn is_flow_counted(sources: [Source], flow: Flow) -> Bool {
  has_source(sources, flow.to, :copy_of(flow.from))
}

spec fn Use.is_counted(self, sources: [Source]) -> Bool {
  match @role {
    :read | :read_field(_) => has_source(sources, @variable, :load_through(@pointer, @role))
    :result => has_source(sources, @variable, :several)
    :write | :write_field(_) | :argument(_) => true
  }
}

// ## Giving places their nodes

// A place's node has room for all that its source can bring.
spec fn is_settled(nodes: Nodes, place: Place, source: Source) -> Bool {
  if nodes.node_of(place) == nowhere { return source is not :several }
  match source {
    :nothing => true
    :several => nodes.bound_at(place) == bounds.of_place(nodes.program, place)
    :copy_of(from) => nodes.node_of(from) == nodes.node_of(place)
    :load_through(pointer, role) => nodes.node_of(pointer) != nowhere
      and nodes.bound_at(place) == bounds.of_port(nodes.program, nodes.bound_at(pointer), role)
  }
}

// Sources are only taken away, and each place is settled unless it still waits for a node of its
// own.
spec fn is_underway(all: [Source], left: [Source], nodes: Nodes) -> Bool {
  left.size == all.size and every place: Place {
    if Int(place) < all.size {
      (left[Int(place)] == all[Int(place)] or left[Int(place)] is :nothing)
        and (left[Int(place)] is :several or is_settled(nodes, place, all[Int(place)]))
    }
  }
}

spec fn only_lost(earlier: [Source], later: [Source]) -> Bool {
  later.size == earlier.size and every at in 0..later.size {
    if earlier[at] is :nothing { later[at] is :nothing }
  }
}

// Each place on the path has the next as its only source.
spec fn leads_to(all: [Source], path: [(Place, Source)], end: Place) -> Bool {
  (place, source) = path.last() else return true
  all.get(Int(place)) == source
    and source.comes_from(end)
    and leads_to(all, path[..path.size - 1], place)
}

spec fn only_settles(earlier: Nodes, later: Nodes, settled: Place) -> Bool {
  every place: Place {
    if earlier.has_place(place) and place != settled {
      later.node_of(place) == earlier.node_of(place)
        and later.bound_at(place) == earlier.bound_at(place)
    }
  }
}

// ## What the nodes then allow

spec fn Batch.fits(self, nodes: Nodes) -> Bool {
  opaque
  allows_seeds(nodes, @seeds)
    and (every flow in @direct { flow_fits(nodes, flow) })
    and (every use in @uses { use.fits(nodes) })
}

spec fn flow_fits(nodes: Nodes, flow: Flow) -> Bool {
  is_left_out(nodes, flow.from, flow.to) or nodes.allows_link(Link { from: flow.from, to: flow.to })
}

spec fn Use.fits(self, nodes: Nodes) -> Bool {
  is_left_out(nodes, @pointer, @variable)
    or (nodes.has_place(@pointer) and nodes.allows_use(nodes.node_of(@pointer), @role, @variable))
}

spec fn is_left_out(nodes: Nodes, a: Place, b: Place) -> Bool {
  nodes.has_place(a)
    and nodes.has_place(b)
    and (nodes.node_of(a) == nowhere or nodes.node_of(b) == nowhere)
}

spec fn are_settled(nodes: Nodes, sources: [Source]) -> Bool {
  sources.size == nodes.program.place_names.size and every place: Place {
    if Int(place) < sources.size { is_settled(nodes, place, sources[Int(place)]) }
  }
}

proof fn a_batch_fits_its_nodes(batch: Batch, sources: [Source], nodes: Nodes) {
  require batch.follows(nodes.program), batch.is_counted(nodes.program, sources)
  require are_contents_open(nodes.program, sources), are_settled(nodes, sources)
  claim batch.fits(nodes)

  prove allows_seeds(nodes, batch.seeds)
}
