// Why the nodes' bounds allow the links of a shared walk (see bounds.stet).
part of walks

pub spec fn allows_links(nodes: Nodes, links: [Link]) -> Bool {
  every link in links { nodes.allows_link(link) }
}

spec fn is_step(nodes: Nodes, node: NodeId, step: Role) -> Bool {
  step.is_load()
    and nodes.has(node)
    and nodes.bound(node).includes(bounds.of_port(nodes.program, nodes.bound(node), step))
}

spec fn is_walker(nodes: Nodes, node: NodeId, steps: [Role]) -> Bool {
  (any step in steps { is_step(nodes, node, step) })
    and every step in steps { is_step(nodes, node, step) }
}

spec fn may_walk(nodes: Nodes, start: NodeId, steps: [Role]) -> Bool {
  nodes.has(start)
    and nodes.bound(start).targets.size == bounds.target_count(nodes.program)
    and every step in steps { step.is_load() }
}

// Each place may hold what its step loads from anywhere in the whole walk.
spec fn have_steps(nodes: Nodes, places: [Place], steps: [Role], whole: bounds.Bound) -> Bool {
  places.size == steps.size and every at, place in places {
    steps[at].is_load()
      and nodes.has_place(place)
      and nodes.bound_at(place) == bounds.of_port(nodes.program, whole, steps[at])
  }
}

spec fn are_within(nodes: Nodes, sources: [NodeId], whole: bounds.Bound) -> Bool {
  every source in sources { nodes.has(source) and whole.includes(nodes.bound(source)) }
}

spec fn Walk.is_from(self, nodes: Nodes, start: NodeId) -> Bool {
  nodes.has(start)
    and have_steps(
      nodes,
      @reached,
      @steps,
      bounds.of_walk(nodes.program, nodes.bound(start), @steps),
    )
}
