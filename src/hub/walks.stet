// Lets references that walk a structure from the same start share one walk of it.
//
// A walker is a node that takes what's loaded through it, as p does in `p = *p` or `p = p->next`.
// Those loads are its steps. By itself, each would find and keep all that it can reach. So a start
// that flows to many walkers with the same steps gets a made-up place for each step, which has all
// that's reached by ending with that step, and which flows to their ports for it.
//
// Those places and the start are hubs however small they are, so the walkers never see their
// members. And a walker's ports aren't linked to theirs, since all of that comes by the walk.
part proofs/walks

import parallel
import ../program { Place }
import ../solving { Flow }
import ./bounds
import ./layout { Tuning }
import ./ports { Link, NodeId, Nodes, Role }
import ./wiring { Wiring }

// Each walker's steps, in order of their fields.
type Walkers = Map<NodeId, List<Role>>

// Walkers have the same `gait` if they have the same steps.
type Start { node: NodeId, gait: u32 }

// A flow into a walker, other than by one of its steps.
type Entrance { start: Start, walker: NodeId }

// The load that each node is a port for, if any.
type Loads = SideTable<NodeId, Role?>

// Adds the shared walks, and returns the links that they need.
pub fn share(wiring: Wiring, tuning: Tuning, edit nodes: Nodes) -> List<Link> {
  proved require wiring.is_allowed(nodes)
  claim allows_links(nodes, result) and nodes.only_adds_to(old nodes)

  loads = loads_in(nodes)
  walkers = walkers_in(wiring, nodes, loads)
  entrances = busiest(entrances_to(walkers, wiring, nodes, loads))
  votes = votes_for_starts(entrances)
  var links = List<Link>(), walks = Map<Start, Walk>()
  for entrance in entrances {
    invariant allows_links(nodes, links) and nodes.only_adds_to(old nodes)
    invariant every from, walk in walks { walk.is_from(nodes, from.node) }

    start = entrance.start
    if votes[start] <= F64(tuning.hub_size) { continue }
    steps = walkers[entrance.walker]
    if not walks.has(start) {
      walks[start] = Walk.new(start.node, steps, edit nodes, edit links)
    }

    walks[start].add(entrance, steps, tuning, edit nodes, edit links)
  }

  links
}

fn loads_in(nodes: Nodes) -> Loads {
  var loads = Loads.with_size(nodes.count(), none)
  for port in nodes.ports {
    if port.role.is_load() { loads[nodes.of(port.place)] = port.role }
  }

  loads
}

fn walkers_in(wiring: Wiring, nodes: Nodes, loads: Loads) -> Walkers {
  proved require wiring.is_allowed(nodes)
  claim every walker, steps in result { is_walker(nodes, walker, steps) }

  var walkers = Walkers()
  for flow in flows_where(wiring, flow => step_of(flow, nodes, loads) is not none) {
    invariant every walker, steps in walkers { is_walker(nodes, walker, steps) }

    step = step_of(flow, nodes, loads) else continue
    walkers.get_or_insert(nodes.of(flow.to), []).push(step)
  }

  for _, edit steps in walkers { put_in_order(edit steps) }
  walkers
}

fn put_in_order(edit steps: List<Role>) {
  claim every step: Role { steps.has(step) == (old steps).has(step) }

  steps.sort_by_int(step => step.field().map(field => Int(field)) else 0)
  steps.dedup()
}

fn entrances_to(walkers: Walkers, wiring: Wiring, nodes: Nodes, loads: Loads) -> Set<Entrance> {
  proved require wiring.is_allowed(nodes)
  claim every entrance in result { nodes.allows_edge(entrance.start.node, entrance.walker) }

  flows = flows_where(wiring, flow => {
    to = nodes.of(flow.to)
    nodes.of(flow.from) != to and walkers.has(to) and step_of(flow, nodes, loads) is none
  })

  var numbers = Map<List<Role>, u32>(), entrances = Set<Entrance>()
  gaits = walkers.map((_, steps) => numbers.get_or_insert(steps, u32(numbers.size)))
  for flow in flows {
    walker = nodes.of(flow.to)
    gait = gaits[walkers.position(walker) else panic("it flows to a walker")]
    entrances.add(Entrance { start: Start { node: nodes.of(flow.from), gait }, walker })
  }

  entrances
}

// Returns the load by which a flow takes what's loaded through a node back to that node.
fn step_of(flow: Flow, nodes: Nodes, loads: Loads) -> Role? {
  claim if result is some(step) and nodes.allows_link(Link { from: flow.from, to: flow.to }) {
    is_step(nodes, nodes.node_of(flow.to), step)
  }

  role = try loads[nodes.of(flow.from)]
  port = try nodes.find_port(nodes.of(flow.to), role)
  if role.is_load() and nodes.of(port.place) == nodes.of(flow.from) { role } else { none }
}

inline fn flows_where(wiring: Wiring, keep: pure fn(Flow) -> Bool) -> List<Flow> {
  parallel.filter(wiring.direct, keep) + parallel.filter(wiring.at_ports, keep)
}

// Keeps each walker's busiest start, and any that are half as busy. Walkers that have one in common
// may later be merged through it, and then cost far less than a walk from each of the others.
fn busiest(entrances: Set<Entrance>) -> List<Entrance> {
  claim every entrance in result { entrances.has(entrance) }

  var walker_counts = Map<Start, Int>(), most = Map<NodeId, Int>()
  for entrance in entrances { walker_counts.increment(entrance.start) }
  for Entrance { start, walker } in entrances {
    most[walker] = max(most.get(walker) else 0, walker_counts[start])
  }

  entrances.keys().filter(entrance => 2 * walker_counts[entrance.start] >= most[entrance.walker])
}

// Each walker divides one vote among its starts, or a few walkers with many starts would get a walk
// from each, at far more cost than their own.
fn votes_for_starts(entrances: [Entrance]) -> Map<Start, F64> {
  var start_counts = Map<NodeId, Int>(), votes = Map<Start, F64>()
  for entrance in entrances { start_counts.increment(entrance.walker) }
  for Entrance { start, walker } in entrances {
    votes.get_or_insert(start, 0.0) += 1.0 / F64(start_counts[walker])
  }

  votes
}

// `reached` has a place for each step. `sources` has the start's node, and then those of the
// places.
type Walk { steps: List<Role>, reached: List<Place>, sources: List<NodeId> }

fn Walk.new(start: NodeId, steps: [Role], edit nodes: Nodes, edit links: List<Link>) -> Walk {
  proved require allows_links(nodes, links), may_walk(nodes, start, steps)
  claim allows_links(nodes, links) and nodes.only_adds_to(old nodes)
  claim result.is_from(nodes, start)

  proof bounds.a_walk_goes_on(nodes.program, nodes.bound(start), steps)
  whole: ProofOnly<bounds.Bound> =
    proof_only(bounds.of_walk(nodes.program, nodes.bound(start), steps))
  var walk = Walk { steps, reached: [], sources: [start] }
  for at, step in steps {
    invariant have_steps(nodes, walk.reached, steps[..at], whole)

    place = nodes.add_place(proof_only(bounds.of_port(nodes.program, whole, step)))
    walk.reached.push(place)
    walk.sources.push(nodes.of(place))
  }

  for source in walk.sources {
    invariant have_steps(nodes, walk.reached, steps, whole)
      and are_within(nodes, walk.sources, whole)

    walk.take_from(source, whole, edit nodes, edit links)
  }

  walk
}

fn Walk.take_from(
  self,
  source: NodeId,
  whole: ProofOnly<bounds.Bound>,
  edit nodes: Nodes,
  edit links: List<Link>,
) {
  proved require allows_links(nodes, links), have_steps(nodes, @reached, @steps, whole)
  proved require nodes.has(source), whole.includes(nodes.bound(source))
  claim allows_links(nodes, links) and nodes.only_adds_to(old nodes)

  nodes.pin(source)
  for at, step in @steps {
    proof bounds.a_port_may_link_to_a_smaller_one(nodes.program, whole, step, nodes.bound(source))
    links.push(Link { from: nodes.port(source, step, level: 1), to: @reached[at] })
  }
}

fn Walk.add(
  self,
  entrance: Entrance,
  steps: [Role],
  tuning: Tuning,
  edit nodes: Nodes,
  edit links: List<Link>,
) {
  require steps == @steps
  proved require allows_links(nodes, links), @is_from(nodes, entrance.start.node)
  proved require nodes.allows_edge(entrance.start.node, entrance.walker),
    is_walker(nodes, entrance.walker, steps)
  claim allows_links(nodes, links) and nodes.only_adds_to(old nodes)

  spec start = nodes.bound(entrance.start.node)
  spec walker = nodes.bound(entrance.walker)
  spec whole = bounds.of_walk(nodes.program, start, steps)
  proof bounds.a_walker_has_the_whole_walk(nodes.program, start, steps, walker)
  nodes.note_walker(entrance.walker)
  for at, step in steps {
    proof bounds.a_port_may_link_to_a_smaller_one(nodes.program, walker, step, whole)
    port = nodes.port(entrance.walker, step)
    links.push(Link { from: @reached[at], to: port })
    @imply_links(step, port, edit nodes)

    // As a hub, the port would get its own, which would go through the whole structure again.
    loaded = nodes.of(port)
    if steps.all(next => nodes.find_port(loaded, next) is none) {
      nodes.set_level(loaded, tuning.hub_levels)
    }
  }
}

fn Walk.imply_links(self, step: Role, port: Place, edit nodes: Nodes) {
  claim nodes.only_adds_to(old nodes)

  for source in @sources {
    own = nodes.find_port(source, step) else panic("a walk's sources have a port for each step")
    nodes.imply(Link { from: own.place, to: port })
  }
}
