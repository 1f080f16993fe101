// Why a solution has nothing that isn't derivable (see bounds.stet).
part of hub_solver

spec fn HubSolution.is_allowed(self, program: Program) -> Bool {
  @layout.is_for(program) and @are_shards_allowed()
}

spec fn HubSolution.are_shards_allowed(self) -> Bool { allows_shards(@layout, @shards) }

pub spec fn HubSolution.keeps_to_bounds(self) -> Bool {
  opaque
  every node: NodeId {
    every member in @members_of(node) { @layout.allows_member(node, member) }
  }
}

spec fn allows_shards(layout: Layout, shards: [Shard]) -> Bool {
  opaque
  every one in shards { one.is_allowed(layout) }
}

spec fn Post.is_allowed(self, layout: Layout) -> Bool {
  are_allowed(@mail, layout) and are_allowed(@outboxes, layout)
}

proof fn shards_stay_allowed(shards: [Shard], earlier: Layout, later: Layout) {
  about allows_shards(earlier, shards), later.extends(earlier)

  require allows_shards(earlier, shards), later.extends(earlier)

  claim allows_shards(later, shards) and identical(later.nodes.program, earlier.nodes.program)

  prove every one in shards { one.is_allowed(later) } by {
    shard.a_shard_stays_allowed(one, earlier, later)
  }
}

spec fn may_post(layout: Layout, seeds: [Seed]) -> Bool {
  every seed in seeds {
    layout.allows_member(layout.nodes.node_of(seed.to), u32(seed.target))
  }
}

// ## Loops

spec fn allows_page(layout: Layout, number: Int, rows: [List<u32>]) -> Bool {
  every from: u32 {
    if from / loops.nodes_in_page == number
        and rows.get(from % loops.nodes_in_page) is some(successors) {
      every to in successors { layout.allows_edge(NodeId(from), NodeId(to)) }
    }
  }
}

spec fn allows_graph(layout: Layout, flows: Graph) -> Bool {
  flows.node_count == layout.nodes.count() and every from: u32 {
    every to: u32 {
      if flows.has_edge(from, to) { layout.allows_edge(NodeId(from), NodeId(to)) }
    }
  }
}

proof fn a_loop_has_one_bound(layout: Layout, flows: Graph, a: u32, b: u32) {
  require allows_graph(layout, flows), flows.leads(a, b), flows.leads(b, a)
  claim if a < flows.node_count { layout.nodes.may_merge(NodeId(a), NodeId(b)) }

  if a < flows.node_count {
    bounds_grow_along_a_path(layout, flows, a, b)
    bounds_grow_along_a_path(layout, flows, b, a)

    // Each of the two bounds now includes the other.
    bounds.inclusion_both_ways_is_equality(
      layout.nodes.bound(NodeId(a)),
      layout.nodes.bound(NodeId(b)),
    )
  }
}

proof fn bounds_grow_along_a_path(layout: Layout, flows: Graph, from: u32, to: u32) {
  require allows_graph(layout, flows), flows.leads(from, to), from < flows.node_count
  claim layout.allows_edge(NodeId(from), NodeId(to))

  region = loops.every_node().filter(node => layout.allows_edge(NodeId(from), NodeId(node)))
  prove flows.has_no_exit(region), region.has(from)
}

// ## The result

proof fn HubSolution.bounds_make_it_sound(self, program: Program) {
  require @is_allowed(program)
  claim @is_sound(program)

  prove every depth: Depth { @is_in_bounds(depth.hubs) } by { @hubs_stay_in_bounds(depth.hubs) }
}

spec fn HubSolution.is_in_bounds(self, hubs: Int) -> Bool {
  every node: NodeId {
    every target: Target {
      if @holds_within(node, target, hubs) { @layout.nodes.bound(node).has(target) }
    }
  }
}

proof fn HubSolution.hubs_stay_in_bounds(self, hubs: Int) {
  require @are_shards_allowed()
  decreases hubs + 1
  claim @is_in_bounds(hubs)

  if hubs >= 0 { @hubs_stay_in_bounds(hubs - 1) }
  prove every node: NodeId {
    every member in @members_of(node) { @layout.allows_member(node, member) }
  }
}
