// What it means for the nodes' bounds to allow all that's in a shard (see bounds.stet).
part of shard

pub spec fn Shard.is_allowed(self, layout: Layout) -> Bool {
  are_entries_allowed(layout, @number, @entries) and are_wants_allowed(layout, @wants)
}

spec fn are_entries_allowed(layout: Layout, shard: Int, entries: [Entry]) -> Bool {
  opaque
  every slot, entry in entries { entry.is_allowed(layout, layout.node_in(shard, slot)) }
}

pub spec fn are_wants_allowed(layout: Layout, wants: [Want]) -> Bool {
  opaque
  every want in wants { layout.may_link(want.port, want.role, want.member) }
}

spec fn Entry.is_allowed(self, layout: Layout, node: NodeId) -> Bool {
  (every member in @members.items() { layout.allows_member(node, member) })
    and (every to in @successors.items() { layout.allows_edge(node, NodeId(to)) })
}

pub proof fn wants_stay_allowed(wants: [Want], earlier: Layout, later: Layout) {
  about are_wants_allowed(earlier, wants), later.extends(earlier)

  require are_wants_allowed(earlier, wants), later.extends(earlier)

  claim are_wants_allowed(later, wants)
}

pub proof fn a_shard_stays_allowed(shard: Shard, earlier: Layout, later: Layout) {
  require shard.is_allowed(earlier), later.extends(earlier)
  claim shard.is_allowed(later)
}
