// Why the nodes' bounds allow the links of a shared walk (see bounds.stet).
part of walks

pub spec fn allows_links(nodes: Nodes, links: [Link]) -> Bool {
  every link in links { nodes.allows_link(link) }
}

spec fn is_walker(nodes: Nodes, node: NodeId, steps: [Role]) -> Bool {
  nodes.has(node) and bounds.is_closed(nodes.program, nodes.bound(node), steps)
}

spec fn Walk.bound(self, nodes: Nodes, start: NodeId) -> bounds.Bound {
  bounds.of_walk(nodes.program, nodes.bound(start), @steps)
}

spec fn Walk.is_from(self, nodes: Nodes, start: NodeId) -> Bool {
  nodes.has(start) and @reached.size == @steps.size and every at, place in @reached {
    nodes.has_place(place)
      and nodes.bound_at(place) == bounds.of_port(nodes.program, @bound(nodes, start), @steps[at])
  }
}
