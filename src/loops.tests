import graph as library

type Node = u32 where it < 12

test "the loops that are found are the graph library's, in the same order" (
  edges: List<(Node, Node)>,
) {
  var successors = List.filled(12, List<u32>()), page = Rows<u32>.new()
  for (from, to) in edges { successors[from].push(to) }
  for row in successors { page.push(row) }

  found = find(Graph { node_count: 12, pages: [page] })
  expected = library.Graph.of_u32_lists(successors).strongly_connected_components()
  expect List.filled_by(12, node => found.group_of(node)) == expected.labels
  for group in 0..expected.count {
    expect found.groups.at(group).reversed() == expected.members(group)
  }
}
