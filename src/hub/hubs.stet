// The hubs that some nodes' sets lead to. Those that name each other in a loop have the same
// targets, and make up a group. The groups that they name come before them.
import ../loops { Graph, Loops, nodes_in_page }
import ../rows { Rows }
import ./hub_solver { HubSolution }
import ./ports { NodeId }

// The groups have positions in `nodes`.
pub data Hubs { nodes: Set<NodeId>, loops: Loops }

pub spec fn Hubs.is_in(self, group: Int, hub: NodeId) -> Bool {
  @loops.groups.all.get(group) is some(positions) and any at in positions { is_at(@nodes, at, hub) }
}

pub spec fn is_at(nodes: Set<NodeId>, at: Int, hub: NodeId) -> Bool {
  0 <= at < nodes.size and nodes.key_at(at) == hub
}

pub spec fn Hubs.have_equal_groups(self, solution: HubSolution) -> Bool {
  every positions in @loops.groups.all {
    every a in positions {
      every b in positions { covers(solution, @nodes, a, b) }
    }
  }
}

pub spec fn covers(solution: HubSolution, nodes: Set<NodeId>, a: u32, b: u32) -> Bool {
  a >= nodes.size or (b < nodes.size and solution.covers(nodes.key_at(a), nodes.key_at(b)))
}

pub fn Hubs.new(solution: HubSolution, starts: [NodeId]) -> Hubs {
  claim result.have_equal_groups(solution)

  nodes = hubs_behind(solution, starts)
  pages =
    List.filled_by(nodes.size.ceil_div(nodes_in_page), number => page(solution, nodes, number))
  nesting = Graph { node_count: nodes.size, pages }
  found = loops.find(nesting)
  prove every a: u32 {
    every b: u32 {
      if nesting.leads(a, b) { covers(solution, nodes, a, b) }
    }
  } by {
    a_hub_covers_all_that_it_leads_to(solution, nodes, nesting, a)
  }

  Hubs { nodes, loops: found }
}

pub fn Hubs.group_of(self, hub: NodeId) -> u32 {
  claim @is_in(result, hub)

  @loops.group_of(position_of(@nodes, hub))
}

fn hubs_behind(solution: HubSolution, starts: [NodeId]) -> Set<NodeId> {
  var nodes = Set<NodeId>(), done = 0
  for node in starts {
    // A node may be given many times, and a large one must be read only once.
    if solution.is_large(node) { nodes.add(node) } else { add_hubs_in(solution, node, edit nodes) }
  }

  while done < nodes.size {
    add_hubs_in(solution, copy nodes.key_at(done), edit nodes)
    done += 1
  }

  nodes
}

fn add_hubs_in(solution: HubSolution, node: NodeId, edit nodes: Set<NodeId>) {
  members = solution.members(node)
  for position in 0..Int(members.count) {
    if solution.layout.meaning(members.at(position)) is :hub(hub) { nodes.add(hub) }
  }
}

fn position_of(nodes: Set<NodeId>, hub: NodeId) -> u32 {
  claim is_at(nodes, result, hub)

  u32(nodes.position(hub) else panic("every hub has been collected"))
}

// Each hub has an edge to those that it names.
fn page(solution: HubSolution, nodes: Set<NodeId>, number: Int) -> Rows<u32> {
  claim are_covered(solution, nodes, number * nodes_in_page, result.all)

  var rows = Rows<u32>.new(), named = List<u32>()
  first = number * nodes_in_page
  for at in first..min(first + nodes_in_page, nodes.size) {
    invariant rows.all.size == at - first and are_covered(solution, nodes, first, rows.all)

    list_named(solution, nodes, u32(at), edit named)
    rows.push(named)
  }

  rows
}

spec fn are_covered(
  solution: HubSolution,
  nodes: Set<NodeId>,
  first: Int,
  rows: [List<u32>],
) -> Bool {
  every a: u32 {
    if rows.get(a - first) is some(named) {
      every b in named { covers(solution, nodes, a, b) }
    }
  }
}

fn list_named(solution: HubSolution, nodes: Set<NodeId>, at: u32, edit named: List<u32>) {
  claim every other in named { covers(solution, nodes, at, other) }

  named.clear()
  members = solution.members(nodes.key_at(at))
  proof solution.a_set_is_its_members(nodes.key_at(at))
  for position in 0..Int(members.count) {
    :hub(hub) = solution.layout.meaning(members.at(position)) else continue
    named.push(position_of(nodes, hub))
  }
}

proof fn a_hub_covers_all_that_it_leads_to(
  solution: HubSolution,
  nodes: Set<NodeId>,
  nesting: Graph,
  start: u32,
) {
  require every a: u32 {
    every b: u32 {
      if nesting.has_edge(a, b) { covers(solution, nodes, a, b) }
    }
  }

  claim every end: u32 {
    if nesting.leads(start, end) { covers(solution, nodes, start, end) }
  }

  region = loops.every_node().filter(at => covers(solution, nodes, start, at))
  prove nesting.has_no_exit(region), region.has(start)
}
