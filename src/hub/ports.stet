// Nodes, which each keep one set for a group of places, and their ports.
//
// A port is a made-up place that all uses of one kind through a node share. For example, every load
// through a pointer copies from that pointer's `read` port, and the contents of each of its objects
// flow into that port. So a pointer needs a flow for each use and each target, and not each pair.
//
// A cell is a made-up place for one field of one object. It's added only once a port needs it. The
// cell for `any_field` is given all that's stored in the object by name, for loads by `*`.
part proofs/ports

import ../program { Field, Place, Program, Target, any_field }
import ../solving { Cell }
import ./bounds { Bound }

pub type NodeId = index of Nodes.heads
pub type PortId = index of Nodes.ports

// The node of the places that plainly point nowhere. It has no edges, so it's never merged.
pub const nowhere = NodeId(0)

// `read` and `write` use just an object's contents. `read_field` takes from them and from a cell,
// and `write_field` gives only to a cell.
pub type Role =
  | read
  | write
  | read_field(Field)
  | write_field(Field)
  | result
  | argument(position: u32)

// `level` is 0 for a node that the facts call for. A port that the hub solver adds is at least one
// level above its node. A pinned node is a hub as soon as it has a member.
// `field_ports` counts the ports for fields on its list.
pub data Head {
  first_port: PortId? = none,
  level: u8 = 0,
  is_pinned: Bool = false,
  shares_walk: Bool = false,
  field_ports: u8 = 0,
  // for a port, the lowest level of a hub that it has waited for
  lowest_wanted: u8 = u8.max_value(),
}

// A port whose role was doubled in a merge stays with the follower, which has no places any more.
pub data Port { node: NodeId, role: Role, place: Place, next: PortId? }

// `by_place` has the program's places, and then the made-up ones. `implied` has pairs of nodes that
// need no edge, since a shared walk takes from the first and flows to the second (see walks.stet).
//
// A node may have thousands of ports for fields. Only `most_listed` go on its list, and the rest
// are spare ports, which are looked up by role.
pub type Nodes {
  pub readonly heads: List<Head>,
  pub readonly ports: List<Port>,
  pub readonly spare_ports: Map<NodeId, Map<Role, PortId>> = Map(),
  pub readonly watchers: Watchers = Map(),
  most_listed: u8,
  pub readonly cells: Map<Place, Map<Field, Place>> = Map(),
  by_place: SideTable<Place, NodeId>,
  implied: Set<(NodeId, NodeId)> = Set(),
  pub readonly program: ProofOnly<Program>,
  pub readonly bounds: ProofOnly<List<Bound>>,
}
  claim @bounds.size == @heads.size
  claim @program.place_names.size <= @by_place.items.size
  claim every node in @by_place.items { Int(node) < @bounds.size }
  // A place's node may only hold what can be derived for that place.
  claim every place: Place {
    if @program.has(place) {
      bounds.of_place(@program, place).includes(@bounds[Int(@by_place[place])])
    }
  }
  claim every port in @ports {
    @program.place_names.size <= Int(port.place) < @by_place.items.size
      and Int(port.node) < @bounds.size
      and @bounds[Int(@by_place[port.place])]
        == bounds.of_port(@program, @bounds[Int(port.node)], port.role)
  }
  claim every contents, by_field in @cells {
    every field, place in by_field {
      @program.place_names.size <= Int(place) < @by_place.items.size
        and @bounds[Int(@by_place[place])] == bounds.of_cell(@program, Cell { contents, field })
    }
  }
  // The ports on a node's list are for its bound.
  claim every node, head in @heads { is_for(@ports, @bounds, head.first_port, node) }
  claim every port in @ports { is_for(@ports, @bounds, port.next, Int(port.node)) }
  claim every node, by_role in @spare_ports { are_for(@ports, @bounds, by_role, Int(node)) }
  claim may_watch(@bounds, @watchers)

// The crowds that each node was part of at the latest census (see crowds.stet).
pub type Watchers = Map<NodeId, List<NodeId>>

spec fn may_watch(by_node: [Bound], watchers: Watchers) -> Bool {
  every hub, crowds in watchers {
    every crowd in crowds {
      hub == crowd
        or (by_node.get(Int(crowd)) is some(whole)
          and by_node.get(Int(hub)) is some(own)
          and whole.includes(own))
    }
  }
}

spec fn are_for(ports: [Port], by_node: [Bound], by_role: Map<Role, PortId>, node: Int) -> Bool {
  every _, id in by_role { is_for(ports, by_node, id, node) }
}

spec fn is_for(ports: [Port], by_node: [Bound], listed: PortId?, node: Int) -> Bool {
  id = listed else return true
  ports.get(Int(id)) is some(port) and by_node.get(Int(port.node)) == by_node.get(node)
}

// Whatever `from` may point to, `to` may too. One of them is a port.
pub data Link { from: Place, to: Place }

// Whether targets flow out of the place that has this role, and not into it.
pub fn Role.is_read(self) -> Bool { @is_load() or self is :result }

pub fn Role.is_load(self) -> Bool { self is :read | :read_field(_) }

// A program without fields needs no cells.
pub fn Role.of_load(program: Program, field: Field) -> Role {
  if field == any_field and not program.has_fields() { :read } else { :read_field(field) }
}

// Returns none if the role uses no cell.
pub fn Role.field(self) -> Field? {
  if self is :read_field(field) | :write_field(field) { field } else { none }
}

// Returns the link between a port and the place that has its role in a target or another node.
pub fn Role.link(self, port: Place, other: Place) -> Link {
  if @is_read() { Link { from: other, to: port } } else { Link { from: port, to: other } }
}

// Returns none if the target has nothing in that role, as when a function is loaded from.
pub fn Role.place_in(self, program: Program, target: Target) -> Place? {
  match self {
    :read | :write | :read_field(_) => program.contents(target)
    :write_field(_) => none
    :result => (try program.callee(target)).result
    :argument(position) => (try program.callee(target)).parameters.get(position)
  }
}

pub fn Role.cell_in(self, program: Program, target: Target) -> Cell? {
  Cell { field: try @field(), contents: try program.contents(target) }
}

// At first, every place points nowhere.
pub fn Nodes.new(program: Program, most_listed: u8) -> Nodes {
  claim identical(result.program, program)
  claim every place: Place { result.node_of(place) == nowhere }

  Nodes {
    heads: [Head {}],
    ports: [],
    most_listed,
    by_place: SideTable.with_size(program.place_names.size, nowhere),
    program: proof_only(program),
    bounds: proof_only([bounds.nothing(program)]),
  }
}

pub fn Nodes.count(self) -> Size { @heads.size }

pub fn Nodes.place_count(self) -> Size { @by_place.items.size }

pub fn Nodes.of(self, place: Place) -> NodeId { @by_place[place] }

pub spec fn Nodes.node_of(self, place: Place) -> NodeId {
  @by_place.items.get(Int(place)) else nowhere
}

// The node for one of a place's fields, or with `any_field` for the place itself.
pub spec fn Nodes.node_with(self, place: Place, field: Field) -> NodeId? {
  if field == any_field { return @node_of(place) }
  @node_of(try @find_cell(Cell { contents: place, field }))
}

// Gives one of the program's places its node.
pub fn Nodes.put(edit self, place: Place, node: NodeId) {
  require @of(place) == nowhere
  proved require @program.has(place), @has(node)
  proved require bounds.of_place(@program, place).includes(@bound(node))
  claim every other: Place {
    @node_of(other) == if other == place { node } else { (old self).node_of(other) }
  }

  @by_place[place] = node
}

pub fn Nodes.add(edit self, bound: ProofOnly<Bound>, level: u8 = 0) -> NodeId {
  claim @bounds == old @bounds + [bound] and Int(result) == old @bounds.size

  @heads.push(Head { level })
  @bounds = proof_only(@bounds + [bound])
  NodeId(@heads.size - 1)
}

// Makes up a place, with a node of its own.
pub fn Nodes.add_place(edit self, bound: ProofOnly<Bound>, level: u8 = 0) -> Place {
  @by_place.push(@add(bound, level))
  Place(@place_count() - 1)
}

pub fn Nodes.pin(edit self, node: NodeId) { @heads[node].is_pinned = true }

pub fn Nodes.note_walker(edit self, node: NodeId) { @heads[node].shares_walk = true }

pub fn Nodes.set_level(edit self, node: NodeId, level: u8) { @heads[node].level = level }

pub fn Nodes.note_want(edit self, user: Place, hub: NodeId) {
  node = @of(user)
  @heads[node].lowest_wanted = min(@heads[node].lowest_wanted, @heads[hub].level)
}

pub fn Nodes.forget_watchers(edit self) { @watchers.clear() }

pub fn Nodes.watch(edit self, hub: NodeId, crowd: NodeId) {
  proved require hub == crowd or @allows_edge(hub, crowd)

  @watchers.get_or_insert(hub, []).push(crowd)
}

pub fn Nodes.imply(edit self, link: Link) { @implied.add((@of(link.from), @of(link.to))) }

pub fn Nodes.is_implied(self, link: Link) -> Bool { @implied.has((@of(link.from), @of(link.to))) }

pub fn Nodes.find_port(self, node: NodeId, role: Role) -> Port? {
  claim if result is some(port) { @ports.has(port) and port.role == role }
  claim if result is some(port) { @is_port_of(node, role, port.place) }

  var next = @heads[node].first_port
  while next is some(id) {
    invariant is_for(@ports, @bounds, next, Int(node))

    if @ports[id].role == role { return @ports[id] }
    next = @ports[id].next
  }

  if not @is_spare(node, role) { return none }
  port = @ports[try (try @spare_ports.get(node)).get(role)]
  if port.role == role { port } else { none }
}

pub fn Nodes.field_port_count(self, node: NodeId) -> Int {
  Int(@heads[node].field_ports) + (@spare_ports.get(node)?.size else 0)
}

// Returns all of a node's ports for fields.
pub fn Nodes.field_ports(self, node: NodeId) -> Map<Role, Place> {
  claim @are_field_ports(node, result)

  var found = Map<Role, Place>(), next = @heads[node].first_port
  while next is some(id) {
    invariant @may_list(node, next) and @are_field_ports(node, found)

    if @ports[id].role.field() is not none { found[@ports[id].role] = @ports[id].place }
    next = @ports[id].next
  }

  spare = @spare_ports.get(node) else return found
  for _, id in spare {
    invariant @are_field_ports(node, found)

    if @ports[id].role.field() is not none { found[@ports[id].role] = @ports[id].place }
  }

  found
}

// Whether a port that the node doesn't list would be a spare one.
fn Nodes.is_spare(self, node: NodeId, role: Role) -> Bool {
  @heads[node].field_ports == @most_listed and role.field() is not none
}

// Finds the port, or adds it with a node of its own.
pub fn Nodes.port(edit self, node: NodeId, role: Role, level: u8 = 0) -> Place {
  claim @is_port_of(node, role, result) and @only_adds_to(old self)

  if @find_port(node, role) is some(port) { return port.place }

  place = @add_place(proof_only(bounds.of_port(@program, @bound(node), role)), level)
  @ports.push(Port { node, role, place, next: none })
  @attach(PortId(@ports.size - 1))
  place
}

// Puts a port on its node's list, or among its spare ones.
fn Nodes.attach(edit self, id: PortId) {
  Port { node, role, .. } = @ports[id]
  if @is_spare(node, role) {
    @spare_ports.get_or_insert(node, Map())[role] = id
  } else {
    @ports[id].next = replace(edit @heads[node].first_port, id)
    if role.field() is not none { @heads[node].field_ports += 1 }
  }
}

pub fn Nodes.find_cell(self, cell: Cell) -> Place? {
  (try @cells.get(cell.contents)).get(cell.field)
}

pub fn Nodes.cells_in_order(self) -> List<Cell> {
  claim every cell: Cell {
    if @find_cell(cell) is not none { result.has(cell) }
  }

  var all = List<Cell>()
  for contents, by_field in @cells {
    invariant every cell: Cell {
      if @find_cell(cell) is not none and not _rest.has(cell.contents) { all.has(cell) }
    }

    all.append(by_field.keys().map(field => Cell { contents, field }))
  }

  all.sort_by(cell => (cell.contents, cell.field))
  all
}

// Finds the cell's place, or adds it with a node of its own.
pub fn Nodes.cell(edit self, cell: Cell) -> Place {
  claim @has_place(result) and @bound_at(result) == bounds.of_cell(@program, cell)
  claim @only_adds_to(old self)

  if @find_cell(cell) is some(place) { return place }

  place = @add_place(proof_only(bounds.of_cell(@program, cell)))
  @cells.get_or_insert(cell.contents, Map())[cell.field] = place
  place
}

// The node that each is merged into, which is usually itself.
pub type Leaders = SideTable<NodeId, NodeId>

// What became of a port when its node was merged into a leader.
pub type Move = adopted(Port) | doubled(kept: Place, other: Place)

// A leader takes over a follower's ports, in any role that it lacks.
pub fn Nodes.hand_over_ports(edit self, follower: NodeId, leader: NodeId, edit moves: List<Move>) {
  proved require @may_merge(follower, leader), @allows_moves(moves)
  claim @keeps_bounds_of(old self), @allows_moves(moves)

  head = replace(edit @heads[follower], Head {})
  @heads[leader].level = min(@heads[leader].level, head.level)
  @heads[leader].is_pinned |= head.is_pinned
  var next = head.first_port
  while next is some(id) {
    next = @ports[id].next
    moves.push(@hand_over(id, leader))
  }

  spare = @spare_ports.swap_remove(follower) else return
  for _, id in spare { moves.push(@hand_over(id, leader)) }
}

fn Nodes.hand_over(edit self, id: PortId, leader: NodeId) -> Move {
  proved require is_for(@ports, @bounds, id, Int(leader))
  claim @allows_move(result)
  claim @ports.size == old @ports.size
  claim every at, port in @ports {
    @bounds.get(Int(port.node)) == @bounds.get(Int((old @ports)[at].node))
  }

  port = @ports[id]
  if @find_port(leader, port.role) is some(kept) { return :doubled(kept.place, port.place) }

  adopted = Port { ..port, node: leader, next: none }
  @ports[id] = adopted
  @attach(id)
  :adopted(adopted)
}

pub fn Nodes.hand_over_places(edit self, leaders: Leaders) {
  proved require @allows_leaders(leaders)
  claim @keeps_bounds_of(old self)

  for edit node in @by_place.items { node = leaders[node] }
  @implied = Set.of(@implied.map(((from, to)) => (leaders[from], leaders[to])))
}

// A leader may have come to follow another. This points a node, and those on the way, at the last.
pub inline fn Nodes.last_leader(self, edit leaders: Leaders, node: NodeId) -> NodeId {
  proved require @allows_leaders(leaders)
  claim @allows_leaders(leaders), @may_merge(node, result)

  var last = node, next = node
  while leaders[last] != last {
    invariant @bound(last) == @bound(node)

    last = leaders[last]
  }

  while next != last {
    invariant @allows_leaders(leaders) and @bound(next) == @bound(node)

    next = replace(edit leaders[next], last)
  }

  last
}
