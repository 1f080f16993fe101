// Nodes, which each keep one set for a group of places, and their ports.
//
// A port is a made-up place that all uses of one kind through a node share. For example, every load
// through a pointer copies from that pointer's `read` port, and the contents of each of its objects
// flow into that port. So a pointer needs a flow for each use and each target, and not each pair.
import ./program { Place, Program, Target }

pub type NodeId = index of Nodes.heads
pub type PortId = index of Nodes.ports

// The node of the places that plainly point nowhere. It has no edges, so it's never merged.
pub const nowhere = NodeId(0)

pub type Role = read | write | result | argument(position: u32)

// `level` is 0 for a node that the facts call for. A port that the solver adds is one level above
// its node.
pub data Head { first_port: PortId? = none, level: u8 = 0 }

// A port whose role was doubled in a merge stays with the follower, which has no places any more.
pub data Port { node: NodeId, role: Role, place: Place, next: PortId? }

// `by_place` has the program's places, and then the ports.
pub type Nodes {
  pub readonly heads: List<Head>,
  pub readonly ports: List<Port>,
  by_place: SideTable<Place, NodeId>,
}

// Whatever `from` may point to, `to` may too. One of them is a port.
pub data Link { from: Place, to: Place }

// Whether targets flow out of the place that has this role, and not into it.
pub fn Role.is_read(self) -> Bool { self is :read | :result }

// Returns the link between a port and the place that has its role in a target or another node.
pub fn Role.link(self, port: Place, other: Place) -> Link {
  if @is_read() { Link { from: other, to: port } } else { Link { from: port, to: other } }
}

// Returns none if the target has nothing in that role, as when a function is loaded from.
pub fn Role.place_in(self, program: Program, target: Target) -> Place? {
  match self {
    :read | :write => program.contents(target)
    :result => (try program.callee(target)).result
    :argument(position) => (try program.callee(target)).parameters.get(position)
  }
}

// At first, every place points nowhere.
pub fn Nodes.new(place_count: Size) -> Nodes {
  Nodes { heads: [Head {}], ports: [], by_place: SideTable.with_size(place_count, nowhere) }
}

pub fn Nodes.count(self) -> Size { @heads.size }

pub fn Nodes.place_count(self) -> Size { @by_place.items.size }

pub fn Nodes.of(self, place: Place) -> NodeId { @by_place[place] }

pub spec fn Nodes.node_of(self, place: Place) -> NodeId {
  @by_place.items.get(Int(place)) else nowhere
}

pub fn Nodes.put(edit self, place: Place, node: NodeId) { @by_place[place] = node }

pub fn Nodes.add(edit self, level: u8 = 0) -> NodeId {
  @heads.push(Head { level })
  NodeId(@heads.size - 1)
}

pub inline fn Nodes.each_port(self, node: NodeId, visit: fn(Port)) {
  var next = @heads[node].first_port
  while next is some(id) {
    visit(@ports[id])
    next = @ports[id].next
  }
}

pub fn Nodes.find_port(self, node: NodeId, role: Role) -> Port? {
  claim if result is some(port) { @ports.has(port) and port.role == role }

  var next = @heads[node].first_port
  while next is some(id) {
    if @ports[id].role == role { return @ports[id] }
    next = @ports[id].next
  }

  none
}

// Finds the port, or adds it with a node of its own.
pub fn Nodes.port(edit self, node: NodeId, role: Role, level: u8 = 0) -> Place {
  if @find_port(node, role) is some(port) { return port.place }

  place = Place(@place_count())
  @by_place.push(@add(level))
  @ports.push(Port { node, role, place, next: @heads[node].first_port })
  @heads[node].first_port = PortId(@ports.size - 1)
  place
}

// The node that each is merged into, which is usually itself.
pub type Leaders = SideTable<NodeId, NodeId>

// What became of a port when its node was merged into a leader.
pub type Move = adopted(Port) | doubled(kept: Place, other: Place)

// A leader takes over a follower's ports, in any role that it lacks.
pub fn Nodes.hand_over_ports(edit self, follower: NodeId, leader: NodeId, edit moves: List<Move>) {
  head = replace(edit @heads[follower], Head {})
  @heads[leader].level = min(@heads[leader].level, head.level)
  var next = head.first_port
  while next is some(id) {
    next = @ports[id].next
    moves.push(@hand_over(id, leader))
  }
}

fn Nodes.hand_over(edit self, id: PortId, leader: NodeId) -> Move {
  port = @ports[id]
  if @find_port(leader, port.role) is some(kept) { return :doubled(kept.place, port.place) }

  adopted = Port { ..port, node: leader, next: @heads[leader].first_port }
  @ports[id] = adopted
  @heads[leader].first_port = id
  :adopted(adopted)
}

pub fn Nodes.hand_over_places(edit self, leaders: Leaders) {
  for edit node in @by_place.items { node = leaders[node] }
}
