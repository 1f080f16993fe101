// Why the nodes' bounds allow the links of a shared walk (see bounds.stet).
part of walks

pub spec fn allows_links(nodes: Nodes, links: [Link]) -> Bool {
  every link in links { nodes.allows_link(link) }
}

spec fn is_walker(nodes: Nodes, node: NodeId) -> Bool {
  nodes.has(node) and bounds.is_closed(nodes.program, nodes.bound(node))
}

spec fn Entrance.is_allowed(self, nodes: Nodes) -> Bool {
  nodes.allows_edge(@start, @walker) and is_walker(nodes, @walker)
}

spec fn Walk.is_from(self, nodes: Nodes, start: NodeId) -> Bool {
  nodes.has(start)
    and nodes.has_place(@reached)
    and nodes.bound_at(@reached) == bounds.of_walk(nodes.program, nodes.bound(start))
}
