// All the flows that the hub solver used, as a graph. They join the program's own places and not
// their nodes, so a route through a collapsed loop is spelled out.
import parallel
import ../program { FactId, Place, Program, Target }
import ../solving { Crossing, Stage }
import ./hub_solver { Flows }
import ./ports { Link }

// Flows are numbered so that each follows from those before it: the seeds and the direct flows come
// first, then those at ports, and then the links that the hub solver opened.
pub type FlowId = Stage

// One end of a flow, as it's seen from the other.
pub data Arc { place: Place, flow: FlowId }

// The arcs of place n are arcs[starts[n]..starts[n + 1]], in order of their flows.
pub type Arcs { starts: List<u32>, arcs: List<Arc> }

// Each target has an origin, a made-up place after the ports and cells, which flows to its seeds.
pub type Network {
  flows: Flows,
  first_port: Place,
  first_origin: Int,
  pub readonly place_count: Size,
  pub readonly direct_count: FlowId,
  pub readonly forward: Arcs,
  pub readonly backward: Arcs,
}

pub fn Network.new(program: Program, take flows: Flows) -> Network {
  first_origin = flows.place_count
  place_count = first_origin + program.target_names.size
  (forward, backward) = parallel.both_complete(
    () => Arcs.new(flows, place_count, link => link),
    () => Arcs.new(flows, place_count, link => Link { from: link.to, to: link.from }),
  )

  Network {
    first_port: Place(program.place_names.size),
    first_origin,
    place_count,
    direct_count: u32(flows.wiring.seeds.size + flows.wiring.direct.size),
    flows,
    forward,
    backward,
  }
}

inline fn each_link(flows: Flows, visit: fn(Link)) {
  first_origin = flows.place_count
  for seed in flows.wiring.seeds {
    visit(Link { from: Place(first_origin + Int(seed.target)), to: seed.to })
  }

  for flow in flows.wiring.direct { visit(Link { from: flow.from, to: flow.to }) }
  for flow in flows.wiring.at_ports { visit(Link { from: flow.from, to: flow.to }) }
  for request in flows.opened { visit(request.link) }
}

fn Arcs.new(flows: Flows, place_count: Size, orient: fn(Link) -> Link) -> Arcs {
  // Each place's count begins two slots late, so that filling it in leaves its start in place.
  var starts = List.filled(place_count + 2, u32(0))
  each_link(flows, link => starts[Int(orient(link).from) + 2] += 1)
  for at in 1..starts.size { starts[at] += starts[at - 1] }

  var arcs = List.filled(starts[place_count + 1], Arc { place: Place(0), flow: 0 }), flow = u32(0)
  each_link(flows, link => {
    edit next = starts[Int(orient(link).from) + 1]
    arcs[next] = Arc { place: orient(link).to, flow }
    next += 1
    flow += 1
  })

  Arcs { starts, arcs }
}

pub inline fn Arcs.at(self, place: Place) -> [Arc] {
  @arcs[@starts[Int(place)]..@starts[Int(place) + 1]]
}

// A place's arcs take two reads to fetch, so call these some time apart.
pub inline fn Arcs.prefetch_start(self, place: Place) { @starts.prefetch(Int(place)) }
pub inline fn Arcs.prefetch(self, place: Place) { @arcs.prefetch(@starts[Int(place)]) }

pub fn Network.origin(self, target: Target) -> Place { Place(@first_origin + Int(target)) }

pub fn Network.is_made_up(self, place: Place) -> Bool {
  @first_port <= place and Int(place) < @first_origin
}

// Turns a path into crossings. Where it runs through ports, one of its flows there has the fact,
// and another has the target. So a made-up place that it reaches with both is a cell.
pub fn Network.crossings(self, start: Place, path: [Arc]) -> List<Crossing> {
  var found = List<Crossing>(), from = start, limit = u32(0)
  var fact: FactId? = none, through: Target? = none
  for arc in path {
    limit = max(limit, arc.flow)
    fact = @fact(arc.flow) else fact
    through = @through(arc.flow) else through
    if @is_made_up(arc.place) and (fact is none or through is none) { continue }
    cited = fact else panic("a way through ports starts or ends with a fact")
    found.push(Crossing { from, to: arc.place, fact: cited, through, limit })
    (from, fact, through, limit) = (arc.place, none, none, 0)
  }

  found
}

// Returns none for a link that the hub solver opened.
fn Network.fact(self, flow: FlowId) -> FactId? {
  wiring = @flows.wiring
  if flow < wiring.seeds.size { return wiring.seeds[flow].fact }
  if flow < @direct_count { return wiring.direct[flow - wiring.seeds.size].fact }
  wiring.at_ports.get(flow - @direct_count)?.fact
}

// Returns the target that a link joins a port to, or none for any other flow.
pub fn Network.through(self, flow: FlowId) -> Target? {
  first_link = Int(@direct_count) + @flows.wiring.at_ports.size
  (try @flows.opened.get(flow - first_link)).through
}
