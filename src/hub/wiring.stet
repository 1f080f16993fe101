// Turns facts into flows, which are the edges of the graph that targets spread along, and gives
// each place a node. Most places have only one source, and those share its node.
part proofs/wiring

import parallel
import ../program { Action, Call, FactId, Function, Place, Program, Target, any_field }
import ../rules { is_derivable }
import ../solving { Flow }
import ./bounds
import ./ports { Link, NodeId, Nodes, Role, nowhere }

// A fact that points a place straight at a target.
pub data Seed { to: Place, target: Target, fact: FactId }

// Flows to or from places that point nowhere are left out.
pub data Wiring {
  seeds: List<Seed>,
  direct: List<Flow>,    // copies, and the arguments and results of direct calls
  at_ports: List<Flow>,  // loads, stores and indirect calls
}

// A variable that has a role in a pointer's targets, as the one that's loaded into does.
type Use { pointer: Place, role: Role, variable: Place, fact: FactId }

// What some consecutive facts say.
type Batch { seeds: List<Seed> = [], direct: List<Flow> = [], uses: List<Use> = [] }

const facts_in_batch = 4096

type Source = nothing | copy_of(Place) | load_through(Place, Role) | several
type Sources = SideTable<Place, Source>

pub fn wire(program: Program, listed_fields: u8) -> (Wiring, Nodes) {
  claim identical(result.1.program, program) and result.0.is_allowed(result.1)

  batches = batches_of(program)
  sources = sources_in(program, batches)
  spec all_sources = sources.items
  var nodes = nodes_for(program, sources, listed_fields)
  prove every batch in batches { batch.fits(nodes) } by {
    a_batch_fits_its_nodes(batch, all_sources, nodes)
  }

  wiring = Wiring.new(batches, edit nodes)
  (wiring, nodes)
}

pub spec fn Wiring.is_allowed(self, nodes: Nodes) -> Bool {
  allows_seeds(nodes, @seeds) and allows_flows(nodes, @direct) and allows_flows(nodes, @at_ports)
}

pub spec fn allows_seeds(nodes: Nodes, seeds: [Seed]) -> Bool {
  every seed in seeds {
    nodes.has_place(seed.to) and nodes.allows_target(nodes.node_of(seed.to), seed.target)
  }
}

pub spec fn allows_flows(nodes: Nodes, flows: [Flow]) -> Bool {
  every flow in flows { nodes.allows_link(Link { from: flow.from, to: flow.to }) }
}

fn Wiring.new(take batches: List<Batch>, edit nodes: Nodes) -> Wiring {
  proved require every batch in batches { batch.fits(nodes) }
  claim result.is_allowed(nodes) and nodes.only_adds_to(old nodes)

  var wiring = Wiring { seeds: [], direct: [], at_ports: [] }
  wiring.direct.reserve_exact(batches.sum(batch => batch.direct.size))
  wiring.at_ports.reserve_exact(batches.sum(batch => batch.uses.size))
  for batch in take batches {
    invariant wiring.is_allowed(nodes) and nodes.only_adds_to(old nodes)

    wiring.add(batch, edit nodes)
  }

  wiring
}

fn Wiring.add(edit self, batch: Batch, edit nodes: Nodes) {
  proved require @is_allowed(nodes), batch.fits(nodes)
  claim @is_allowed(nodes) and nodes.only_adds_to(old nodes)

  @seeds.extend(batch.seeds)
  for flow in batch.direct {
    if nodes.of(flow.from) != nowhere and nodes.of(flow.to) != nowhere { @direct.push(flow) }
  }

  for use in batch.uses { connect(use, edit nodes, edit @at_ports) }
}

fn batches_of(program: Program) -> List<Batch> {
  claim every batch in result { batch.follows(program) }

  parallel.filled_by(program.facts.size.ceil_div(facts_in_batch), n => Batch.new(program, n))
}

fn Batch.new(program: Program, number: Int) -> Batch {
  claim result.follows(program)

  var batch = Batch {}
  for at in number * facts_in_batch..min((number + 1) * facts_in_batch, program.facts.size) {
    batch.add(program, FactId(at))
  }

  batch
}

inline fn Batch.add(edit self, program: Program, fact: FactId) {
  proved require @follows(program)
  claim @follows(program)

  action = program.facts[fact].action
  proof a_fact_bounds_its_places(program, fact)
  match action {
    :point(to, target) => @add_seed(program, Seed { to, target, fact })
    :assign(to, from) => @add_flow(program, Flow { from, to, fact })
    :load(variable, pointer, field) =>
      @add_use(program, Use { pointer, role: Role.of_load(program, field), variable, fact })
    :store(pointer, variable, field) => if field == any_field {
      @add_use(program, Use { pointer, role: :write, variable, fact })
    } else {
      @add_use(program, Use { pointer, role: :write_field(field), variable, fact })
      @add_use(program, Use { pointer, role: :write_field(any_field), variable, fact })
    }
    :call(function, call) => @bind(program, program.calls[call], program.functions[function], fact)
    :call_through(pointer, call) => @bind_through(program, program.calls[call], pointer, fact)
  }
}

// A call may have more or fewer arguments than its callee has parameters. Those that are left over
// aren't bound.
fn Batch.bind(edit self, program: Program, call: Call, callee: Function, fact: FactId) {
  proved require @follows(program), may_bind(program, call, callee)
  claim @follows(program)

  for position in 0..min(call.arguments.size, callee.parameters.size) {
    @add_flow(program, Flow {
      from: call.arguments[position],
      to: callee.parameters[position],
      fact,
    })
  }

  if call.result is some(to) { @add_flow(program, Flow { from: callee.result, to, fact }) }
}

fn Batch.bind_through(edit self, program: Program, call: Call, pointer: Place, fact: FactId) {
  proved require @follows(program), may_bind_through(program, call, pointer)
  claim @follows(program)

  if call.result is some(variable) {
    @add_use(program, Use { pointer, role: :result, variable, fact })
  }

  for position, variable in call.arguments {
    @add_use(program, Use { pointer, role: :argument(u32(position)), variable, fact })
  }
}

inline fn Batch.add_seed(edit self, program: Program, seed: Seed) {
  require Int(seed.target) < program.target_names.size  // A later number would be taken for a hub.
  proved require @follows(program), is_derivable(program, seed.to, seed.target)
  claim @follows(program)

  @seeds.push(seed)
}

inline fn Batch.add_flow(edit self, program: Program, flow: Flow) {
  require program.has(flow.from)  // A later number would be taken for a port.
  proved require @follows(program), may_copy(program, flow.from, flow.to)
  claim @follows(program)

  @direct.push(flow)
}

inline fn Batch.add_use(edit self, program: Program, use: Use) {
  require program.has(use.pointer), program.has(use.variable)
  proved require @follows(program), may_use(program, use.pointer, use.role, use.variable)
  claim @follows(program)

  @uses.push(use)
}

fn sources_in(program: Program, batches: [Batch]) -> Sources {
  proved require every batch in batches { batch.follows(program) }
  claim are_true(program, result.items) and are_contents_open(program, result.items)
  claim every batch in batches { batch.is_counted(program, result.items) }

  var sources = Sources.filled(program.place_names, :nothing)
  sources.items[..program.object_count].fill(:several)
  for batch in batches { batch.count(program, edit sources) }

  sources
}

fn Batch.count(self, program: Program, edit sources: Sources) {
  proved require @follows(program), are_true(program, sources.items)
  claim grew(program, old sources.items, sources.items) and @is_counted(program, sources.items)

  for at, flow in @direct {
    invariant every done in @direct[..at] { is_flow_counted(sources.items, done) }

    add_source(program, flow.to, :copy_of(flow.from), edit sources)
  }

  spec with_flows = sources.items
  for at, use in @uses {
    invariant grew(program, with_flows, sources.items)
    invariant every done in @uses[..at] { done.is_counted(sources.items) }

    if use.role.is_load() {
      add_source(program, use.variable, :load_through(use.pointer, use.role), edit sources)
    }

    if use.role is :result { add_source(program, use.variable, :several, edit sources) }
  }

  spec with_uses = sources.items
  for at, seed in @seeds {
    invariant grew(program, with_uses, sources.items)
    invariant every done in @seeds[..at] { done.is_counted(program, sources.items) }

    seed.count(program, edit sources)
  }
}

inline fn Seed.count(self, program: Program, edit sources: Sources) {
  proved require are_true(program, sources.items)
  claim grew(program, old sources.items, sources.items) and @is_counted(program, sources.items)

  add_source(program, @to, :several, edit sources)
  callee = program.callee(@target) else return
  if not program.has(callee.result) { panic("a function's result is one of its variables") }
  for parameter in callee.parameters { add_source(program, parameter, :several, edit sources) }
}

inline fn add_source(program: Program, place: Place, source: Source, edit sources: Sources) {
  proved require are_true(program, sources.items), source.is_true(program, place)
  claim grew(program, old sources.items, sources.items) and has_source(sources.items, place, source)

  sources[place] = if sources[place] is :nothing { source } else { :several }
}

// Follows each place's only source back as far as it goes. If that leads round in a loop, nothing
// can enter the loop, so its places are rightly left pointing nowhere.
fn nodes_for(program: Program, take sources: Sources, listed_fields: u8) -> Nodes {
  proved require are_true(program, sources.items)
  claim identical(result.program, program)
  claim are_settled(result, sources.items)

  all: ProofOnly<List<Source>> = proof_only(sources.items)
  var nodes = Nodes.new(program, listed_fields), path = List<(Place, Source)>()
  for first in 0..sources.items.size {
    invariant every done in 0..first { sources.items[done] is :nothing }

    last = follow_back(Place(first), all, edit sources, edit nodes, edit path)
    share_along(last, all, sources, edit nodes, edit path)
  }

  nodes
}

// Adds each place that it passes to the path, takes its source away, and returns where it stopped.
inline fn follow_back(
  first: Place,
  all: ProofOnly<List<Source>>,
  edit left: Sources,
  edit nodes: Nodes,
  edit path: List<(Place, Source)>,
) -> Place {
  proved require are_true(nodes.program, all), is_underway(all, left.items, nodes), path.is_empty()
  claim identical(nodes.program, old nodes.program) and is_underway(all, left.items, nodes)
  claim leads_to(all, path, result)
  claim left[first] is :nothing and only_lost(old left.items, left.items)

  var place = first
  loop {
    invariant (place == first or left.items.get(Int(first)) == :nothing)
      and only_lost(old left.items, left.items)

    source = left[place]
    :copy_of(next) | :load_through(next, _) = source else break
    left[place] = :nothing
    path.push((place, source))
    place = next
  }

  if replace(edit left[place], :nothing) is :several {
    node = nodes.add(proof_only(bounds.of_place(nodes.program, place)))
    nodes.put(place, node)
  }

  place
}

// Gives each place on the path the node of its source, starting from the end.
inline fn share_along(
  last: Place,
  all: ProofOnly<List<Source>>,
  left: Sources,
  edit nodes: Nodes,
  edit path: List<(Place, Source)>,
) {
  proved require are_true(nodes.program, all),
    is_underway(all, left.items, nodes),
    leads_to(all, path, last)
  claim identical(nodes.program, old nodes.program)
    and is_underway(all, left.items, nodes)
    and path.is_empty()

  var from = last
  while path.pop() is some((place, source)) {
    invariant leads_to(all, path, from)

    if nodes.of(from) != nowhere { share(from, place, source, edit nodes) }
    from = place
  }
}

inline fn share(from: Place, place: Place, source: Source, edit nodes: Nodes) {
  proved require nodes.program.has(place), source.is_true(nodes.program, place)
  proved require source.comes_from(from), nodes.node_of(from) != nowhere
  claim identical(nodes.program, old nodes.program) and is_settled(nodes, place, source)
  claim (old nodes).node_of(place) == nowhere and only_settles(old nodes, nodes, place)

  var node = nodes.of(from)
  if source is :load_through(_, role) {
    port = nodes.port(node, role)
    node = nodes.of(port)
  }

  nodes.put(place, node)
}

// Joins a variable to one of a pointer's ports. It's on the other side from the pointer's targets.
fn connect(use: Use, edit nodes: Nodes, edit flows: List<Flow>) {
  proved require use.fits(nodes), allows_flows(nodes, flows)
  claim allows_flows(nodes, flows) and nodes.only_adds_to(old nodes)

  if nodes.of(use.pointer) == nowhere or nodes.of(use.variable) == nowhere { return }
  port = nodes.port(nodes.of(use.pointer), use.role)
  link = use.role.link(use.variable, port)
  flows.push(Flow { from: link.from, to: link.to, fact: use.fact })
}
