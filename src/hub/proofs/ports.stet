// What the nodes' bounds allow (see bounds.stet).
part of ports

pub spec fn Nodes.has(self, node: NodeId) -> Bool { Int(node) < @bounds.size }

pub spec fn Nodes.has_place(self, place: Place) -> Bool { Int(place) < @by_place.items.size }

pub spec fn Nodes.bound(self, node: NodeId) -> Bound {
  @bounds.get(Int(node)) else Bound { targets: [] }
}

pub spec fn Nodes.bound_at(self, place: Place) -> Bound { @bound(@node_of(place)) }

// Whatever was allowed earlier still is.
pub spec fn Nodes.keeps_bounds_of(self, earlier: Nodes) -> Bool {
  identical(@program, earlier.program)
    and @bounds.size >= earlier.bounds.size
    and @by_place.items.size >= earlier.by_place.items.size
    and (every node: NodeId {
      if earlier.has(node) { @bound(node) == earlier.bound(node) }
    })
    and (every place: Place {
      if earlier.has_place(place) { @bound_at(place) == earlier.bound_at(place) }
    })
}

pub spec fn Nodes.only_adds_to(self, earlier: Nodes) -> Bool {
  @keeps_bounds_of(earlier) and every place: Place {
    if earlier.has_place(place) { @node_of(place) == earlier.node_of(place) }
  }
}

pub spec fn Nodes.allows_edge(self, from: NodeId, to: NodeId) -> Bool {
  @has(from) and @has(to) and @bound(to).includes(@bound(from))
}

pub spec fn Nodes.allows_link(self, link: Link) -> Bool {
  @has_place(link.from)
    and @has_place(link.to)
    and @bound_at(link.to).includes(@bound_at(link.from))
}

pub spec fn Nodes.allows_target(self, node: NodeId, target: Target) -> Bool {
  Int(target) < @program.target_names.size
    and @has(node)
    and @bound(node).has(target)
    and @is_open(target)
}

// Ports may be linked to a target's places. That rules out a parameter that shares its node with
// its only direct caller's argument.
pub spec fn Nodes.is_open(self, target: Target) -> Bool {
  every role: Role {
    if role.place_in(@program, target) is some(place) {
      @has_place(place)
        and bounds.may_link(role, bounds.of_place(@program, place), @bound_at(place))
    }
  }
}

pub spec fn Nodes.is_port_of(self, node: NodeId, role: Role, port: Place) -> Bool {
  @has(node)
    and @has_place(port)
    and @bound_at(port) == bounds.of_port(@program, @bound(node), role)
}

pub spec fn Nodes.are_field_ports(self, node: NodeId, by_role: Map<Role, Place>) -> Bool {
  every role, port in by_role { role.field() is not none and @is_port_of(node, role, port) }
}

pub spec fn Nodes.may_list(self, node: NodeId, port: PortId?) -> Bool {
  is_for(@ports, @bounds, port, Int(node))
}

// A place may be linked to a node's port, and so to the places of the node's members.
pub spec fn Nodes.allows_use(self, node: NodeId, role: Role, user: Place) -> Bool {
  @has(node)
    and @has_place(user)
    and bounds.may_link(role, @bound_at(user), bounds.of_port(@program, @bound(node), role))
}

pub spec fn Nodes.allows_cell(self, cell: Cell, role: Role, port: Place) -> Bool {
  @has_place(port) and bounds.may_link(role, @bound_at(port), bounds.of_cell(@program, cell))
}

pub spec fn Nodes.may_merge(self, follower: NodeId, leader: NodeId) -> Bool {
  @has(follower) and @has(leader) and @bound(follower) == @bound(leader)
}

pub spec fn Nodes.allows_leaders(self, leaders: Leaders) -> Bool {
  every node: NodeId {
    if Int(node) < leaders.items.size { @may_merge(node, leaders[node]) }
  }
}

pub spec fn Nodes.allows_move(self, move: Move) -> Bool {
  match move {
    :adopted(port) => @is_port_of(port.node, port.role, port.place)
    :doubled(kept, other) =>
      @has_place(kept) and @has_place(other) and @bound_at(kept) == @bound_at(other)
  }
}

pub spec fn Nodes.allows_moves(self, moves: [Move]) -> Bool {
  every move in moves { @allows_move(move) }
}
