// Lets references that walk a structure from the same start share one walk of it.
//
// A walker is a node that takes what's loaded through it, as p does in `p = *p`. By itself, each
// would find and keep all that it can reach. So a start that flows to many walkers gets a made-up
// place, which has all that's one or more loads away from it, and which flows to their read ports.
//
// That place and the start are hubs however small they are, so the walkers never see their members.
// And a walker's port isn't linked to theirs, since what's loaded through them comes by the walk.
part proofs/walks

import parallel
import ./bounds
import ./layout { Tuning }
import ./ports { Link, NodeId, Nodes }
import ./program { Place }
import ./wiring { Flow, Wiring }

// A flow into a walker, other than from its own read port.
type Entrance { start: NodeId, walker: NodeId }

// Adds the shared walks, and returns the links that they need.
pub fn share(wiring: Wiring, tuning: Tuning, edit nodes: Nodes) -> List<Link> {
  proved require wiring.is_allowed(nodes)
  claim allows_links(nodes, result) and nodes.only_adds_to(old nodes)

  entrances = busiest(entrances_to(walkers_in(wiring, nodes), wiring, nodes))
  votes = votes_for_starts(entrances)
  var links = List<Link>(), walks = Map<NodeId, Walk>()
  for entrance in entrances {
    invariant allows_links(nodes, links) and nodes.only_adds_to(old nodes)
    invariant every from, walk in walks { walk.is_from(nodes, from) }

    start = entrance.start
    if votes[start] <= F64(tuning.hub_size) { continue }
    if not walks.has(start) { walks[start] = Walk.new(start, edit nodes, edit links) }
    walks[start].add(entrance, tuning, edit nodes, edit links)
  }

  links
}

fn walkers_in(wiring: Wiring, nodes: Nodes) -> Set<NodeId> {
  proved require wiring.is_allowed(nodes)
  claim every walker in result { is_walker(nodes, walker) }

  var walkers = Set<NodeId>()
  for flow in flows_where(wiring, flow => is_step(flow, nodes)) { walkers.add(nodes.of(flow.to)) }
  walkers
}

fn entrances_to(walkers: Set<NodeId>, wiring: Wiring, nodes: Nodes) -> Set<Entrance> {
  proved require wiring.is_allowed(nodes), every walker in walkers { is_walker(nodes, walker) }
  claim every entrance in result { entrance.is_allowed(nodes) }

  flows = flows_where(wiring, flow => {
    to = nodes.of(flow.to)
    nodes.of(flow.from) != to and walkers.has(to) and not is_step(flow, nodes)
  })

  var entrances = Set<Entrance>()
  for flow in flows {
    entrances.add(Entrance { start: nodes.of(flow.from), walker: nodes.of(flow.to) })
  }

  entrances
}

// Whether a flow takes what's loaded through a node back to that node.
fn is_step(flow: Flow, nodes: Nodes) -> Bool {
  port = nodes.find_port(nodes.of(flow.to), :read) else return false
  nodes.of(port.place) == nodes.of(flow.from)
}

inline fn flows_where(wiring: Wiring, keep: pure fn(Flow) -> Bool) -> List<Flow> {
  parallel.filter(wiring.direct, keep) + parallel.filter(wiring.at_ports, keep)
}

// Keeps each walker's busiest start, and any that are half as busy. Walkers that have one in common
// may later be merged through it, and then cost far less than a walk from each of the others.
fn busiest(entrances: Set<Entrance>) -> List<Entrance> {
  claim every entrance in result { entrances.has(entrance) }

  var walker_counts = Map<NodeId, Int>(), most = Map<NodeId, Int>()
  for entrance in entrances { walker_counts.increment(entrance.start) }
  for Entrance { start, walker } in entrances {
    most[walker] = max(most.get(walker) else 0, walker_counts[start])
  }

  entrances.keys().filter(entrance => 2 * walker_counts[entrance.start] >= most[entrance.walker])
}

// Each walker divides one vote among its starts, or a few walkers with many starts would get a walk
// from each, at far more cost than their own.
fn votes_for_starts(entrances: [Entrance]) -> Map<NodeId, F64> {
  var start_counts = Map<NodeId, Int>(), votes = Map<NodeId, F64>()
  for entrance in entrances { start_counts.increment(entrance.walker) }
  for Entrance { start, walker } in entrances {
    votes.get_or_insert(start, 0.0) += 1.0 / F64(start_counts[walker])
  }

  votes
}

// `reached` takes from the start's read port, which is `first`, and from its own, which is `next`.
type Walk { reached: Place, first: Place, next: Place }

fn Walk.new(start: NodeId, edit nodes: Nodes, edit links: List<Link>) -> Walk {
  proved require allows_links(nodes, links)
  claim allows_links(nodes, links) and nodes.only_adds_to(old nodes)
  claim result.is_from(nodes, start)

  proof bounds.a_walk_goes_on(nodes.program, nodes.bound(start))
  first = nodes.port(start, :read)
  reached = nodes.add_place(proof_only(bounds.of_walk(nodes.program, nodes.bound(start))))
  next = nodes.port(nodes.of(reached), :read)
  nodes.pin(start)
  nodes.pin(nodes.of(reached))
  links.push(Link { from: first, to: reached })
  links.push(Link { from: next, to: reached })
  Walk { reached, first, next }
}

fn Walk.add(self, entrance: Entrance, tuning: Tuning, edit nodes: Nodes, edit links: List<Link>) {
  proved require allows_links(nodes, links)
  proved require entrance.is_allowed(nodes), @is_from(nodes, entrance.start)
  claim allows_links(nodes, links) and nodes.only_adds_to(old nodes)

  Entrance { start, walker } = entrance
  proof bounds.a_walker_loads_the_whole_walk(nodes.program, nodes.bound(start), nodes.bound(walker))
  port = nodes.port(walker, :read)
  links.push(Link { from: @reached, to: port })
  nodes.imply(Link { from: @first, to: port })
  nodes.imply(Link { from: @next, to: port })

  // As a hub, the port would get one of its own, which would go through the whole structure again.
  loaded = nodes.of(port)
  if nodes.find_port(loaded, :read) is none { nodes.set_level(loaded, tuning.hub_levels) }
}
