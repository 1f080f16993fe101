// What the nodes' bounds allow of the hub solver's sets and mail (see bounds.stet).
part of layout

pub spec fn Layout.is_for(self, program: program.Program) -> Bool {
  identical(@nodes.program, program)
}

pub spec fn Layout.node_in(self, shard: Int, slot: Int) -> NodeId {
  node_dealt_to(@shard_bits, @tuning.stripe_bits, shard, slot)
}

pub spec fn node_dealt_to(
  shard_bits: ShardBits,
  stripe_bits: StripeBits,
  shard: Int,
  slot: Int,
) -> NodeId {
  opaque
  if not (0 <= shard < 64 and 0 <= slot <= u32.max_value()) { return NodeId(0) }
  stripe = ((slot >> stripe_bits) << shard_bits) | shard
  number = (stripe << stripe_bits) | (slot & ((1 << stripe_bits) - 1))
  if 0 <= number <= u32.max_value() { NodeId(number) } else { NodeId(0) }
}

pub spec fn Layout.allows_edge(self, from: NodeId, to: NodeId) -> Bool {
  opaque
  @nodes.allows_edge(from, to)
}

pub spec fn Layout.allows_link(self, link: ports.Link) -> Bool {
  opaque
  @nodes.allows_link(link)
}

pub spec fn Layout.allows_use(self, node: NodeId, role: Role, user: Place) -> Bool {
  opaque
  @nodes.allows_use(node, role, user)
}

pub spec fn Layout.allows_member(self, node: NodeId, member: Member) -> Bool {
  opaque
  match @meaning(member) {
    :target(target) => @nodes.allows_target(node, target)
    :hub(hub) => @nodes.allows_edge(hub, node)
  }
}

// Whether a port may be linked to the place and the cell that have its role in a member.
pub spec fn Layout.may_link(self, port: Place, role: Role, member: Meaning) -> Bool {
  opaque
  match member {
    :target(target) => (if role.place_in(@nodes.program, target) is some(other) {
      @allows_link(role.link(port, other))
    })
      and (if role.cell_in(@nodes.program, target) is some(cell) {
        @nodes.allows_cell(cell, role, port)
      })
    :hub(hub) => @allows_use(hub, role, port)
  }
}

pub spec fn Layout.extends(self, earlier: Layout) -> Bool {
  opaque
  @target_count == earlier.target_count
    and @shard_bits == earlier.shard_bits
    and @tuning.stripe_bits == earlier.tuning.stripe_bits
    and @nodes.keeps_bounds_of(earlier.nodes)
}

pub proof fn extending_carries_on(first: Layout, second: Layout, third: Layout) {
  about third.extends(second), second.extends(first)

  require third.extends(second), second.extends(first)

  claim third.extends(first)
}

pub proof fn Layout.allows_all_of(self, earlier: Layout) {
  require @extends(earlier)
  claim every from: NodeId {
    every to: NodeId {
      if earlier.allows_edge(from, to) { @allows_edge(from, to) }
    }
  }

  claim every link: ports.Link {
    if earlier.allows_link(link) { @allows_link(link) }
  }

  claim every node: NodeId {
    every member: Member {
      if earlier.allows_member(node, member) { @allows_member(node, member) }
    }
  }
}

pub proof fn a_member_may_follow_an_edge(layout: Layout, from: NodeId, to: NodeId, member: Member) {
  about layout.allows_member(from, member), layout.allows_edge(from, to)

  require layout.allows_member(from, member), layout.allows_edge(from, to)

  claim layout.allows_member(to, member)
}

pub proof fn Layout.a_port_may_link_to_a_member(
  self,
  node: NodeId,
  role: Role,
  port: Place,
  member: Member,
) {
  require @nodes.is_port_of(node, role, port), @allows_member(node, member)
  claim @may_link(port, role, @meaning(member))

  // A target is in the node's bound, and a hub's bound is within it.
  if @meaning(member) is :target(target) {
    bounds.a_port_may_link_to_a_target(@nodes.program, @nodes.bound(node), role, target)
  }

  if @meaning(member) is :hub(hub) {
    bounds.a_port_may_link_to_a_smaller_one(
      @nodes.program,
      @nodes.bound(node),
      role,
      @nodes.bound(hub),
    )
  }
}
