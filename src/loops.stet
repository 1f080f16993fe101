// Finds the loops in a graph, by Tarjan's algorithm. The graph library does this too, but doesn't
// claim that the nodes which it groups lead to each other, and merging nodes is only right if they
// do.
import ./rows { Rows }

// A graph is in pages, so that it can be built on all cores.
pub const nodes_in_page = 4096

// Each row has the successors of one node.
pub data Graph { node_count: Size, pages: List<Rows<u32>> }

pub spec fn Graph.has_edge(self, from: u32, to: u32) -> Bool {
  @pages.get(from / nodes_in_page) is some(page)
    and page.all.get(from % nodes_in_page) is some(successors)
    and successors.has(to)
}

pub inline fn Graph.successors(self, from: u32) -> [u32] {
  claim every to in result { @leads(from, to) }

  @pages[from / nodes_in_page].at(from % nodes_in_page)
}

pub fn Graph.edge_count(self) -> Int { @pages.sum(page => page.item_count()) }

// One node leads to another if it's in no region that lacks the other and has no way out.
pub spec fn Graph.leads(self, from: u32, to: u32) -> Bool {
  opaque
  every region: SpecSet<u32> {
    if @has_no_exit(region) and region.has(from) { region.has(to) }
  }
}

pub spec fn Graph.has_no_exit(self, region: SpecSet<u32>) -> Bool {
  opaque
  every from: u32 {
    every to: u32 {
      if region.has(from) and @has_edge(from, to) { region.has(to) }
    }
  }
}

// The region that has every node, for a proof to pick from.
pub spec fn every_node() -> SpecSet<u32> {
  opaque

  claim every node: u32 { result.has(node) }

  nodes_below(1 << 32)
}

spec fn nodes_below(end: Int) -> SpecSet<u32> {
  require 0 <= end <= 1 << 32
  claim every node: u32 {
    if node < end { result.has(node) }
  }

  if end == 0 { SpecSet<u32>() } else { nodes_below(end - 1).with_key(u32(end - 1)) }
}

pub spec fn Graph.is_loop(self, group: [u32]) -> Bool {
  opaque
  every from in group {
    every to in group { @leads(from, to) }
  }
}

// Each node is in one group, by itself if it's on no loop. A group comes after those that it leads
// to.
pub type Loops { pub readonly groups: Rows<u32>, marks: List<Mark> }
  claim every node, mark in @marks { is_grouped(@groups.all, node, mark) }

type Mark = unseen | open(position: u32) | closed(group: u32)

spec fn is_grouped(groups: [List<u32>], node: Int, mark: Mark) -> Bool {
  :closed(group) = mark else return true
  group < groups.size and any member in groups[group] { member == node }
}

pub fn Loops.group_of(self, node: Int) -> u32 {
  claim result < @groups.all.size and any member in @groups.all[result] { member == node }

  :closed(group) = @marks[node] else panic("the search closes every node")
  group
}

pub fn find(graph: Graph) -> Loops {
  claim every group in result.groups.all { graph.is_loop(group) }

  var search = Search {
    found: Loops { groups: Rows.new(), marks: List.filled(graph.node_count, :unseen) },
  }

  for start in 0..graph.node_count {
    if search.found.marks[start] is :unseen { search.enter(graph, u32(start)) }
    while not search.path.is_empty() {
      invariant search.is_valid(graph)  // Each open node leads to the later ones.

      if search.next_unseen(graph) is some(node) {
        search.enter(graph, node)
      } else {
        search.leave(graph)
      }
    }
  }

  take search.found
}

// `open` has the nodes that have been entered and aren't yet in a group.
type Search { found: Loops, open: List<u32> = [], path: List<Visit> = [] }

// The node at `position` in `open` leads back to the one at `lowest`.
type Visit { position: u32, lowest: u32, edges_tried: u32 = 0 }

spec fn Search.is_valid(self, graph: Graph) -> Bool {
  (every group in @found.groups.all { graph.is_loop(group) })
    and are_marked(@found.marks, @open)
    and is_chain(graph, @open)
    and leads_back(graph, @open, @path)
}

spec fn are_marked(marks: [Mark], open: [u32]) -> Bool {
  every node, mark in marks {
    if mark is :open(at) { at < open.size and open[at] == node }
  }
}

spec fn is_chain(graph: Graph, open: [u32]) -> Bool {
  every later in 0..open.size {
    every at in 0..later + 1 { graph.leads(open[at], open[later]) }
  }
}

// For each visit, the last node that was opened before the next visit leads back to its `lowest`.
spec fn leads_back(graph: Graph, open: [u32], path: [Visit]) -> Bool {
  visit = path.last() else return open.is_empty()
  visit.lowest <= visit.position < open.size
    and graph.leads(open[open.size - 1], open[visit.lowest])
    and leads_back(graph, open[..visit.position], path[..path.size - 1])
}

inline fn Search.enter(edit self, graph: Graph, node: u32) {
  proved require @is_valid(graph), @path.is_empty() or graph.leads(@open[@open.size - 1], node)
  claim @is_valid(graph)

  position = u32(@open.size)
  @found.marks[node] = :open(position)
  @open.push(node)
  @path.push(Visit { position, lowest: position })
}

// Tries the latest visit's edges until one leads somewhere new.
inline fn Search.next_unseen(edit self, graph: Graph) -> u32? {
  proved require @is_valid(graph)
  claim @is_valid(graph) and not @open.is_empty()
  claim if result is some(node) { graph.leads(@open[@open.size - 1], node) }

  Visit { position, lowest: lowest_before, edges_tried } = @path[@path.size - 1]
  spec last = @open[@open.size - 1]

  // The last open node leads back to the lowest, and from there on to this visit's.
  proof graph.leads_on(last, @open[lowest_before], @open[position])
  successors = graph.successors(@open[position])
  var lowest = lowest_before, tried = edges_tried, unseen: u32? = none
  while tried < successors.size and unseen is none {
    // The last open node leads to this visit's, and so to whatever that has an edge to.
    invariant lowest <= position and graph.leads(last, @open[lowest])

    to = successors[tried]
    tried += 1
    match @found.marks[to] {
      :unseen => unseen = to
      :open(at) => lowest = min(lowest, at)
      :closed(_) => {}
    }
  }

  @path[@path.size - 1] = Visit { position, lowest, edges_tried: tried }
  unseen
}

// Ends the latest visit. If it leads back to no earlier node, the open nodes from it on are a
// group.
inline fn Search.leave(edit self, graph: Graph) {
  proved require @is_valid(graph)
  claim @is_valid(graph)

  Visit { position, lowest, .. } = @path.pop() else panic("there's a visit to end")
  if lowest < position {
    edit parent = @path[@path.size - 1]
    parent.lowest = min(parent.lowest, lowest)
    return
  }

  // Each of these leads to the last, and that leads back to the first.
  proof a_chain_that_leads_back_is_a_loop(graph, @open, position)
  @found.close(@open, position)
  @open.truncate(position)
}

inline fn Loops.close(edit self, open: [u32], first: u32) {
  proved require are_marked(@marks, open)
  claim are_marked(@marks, open[..first]) and @groups.all == old @groups.all + [open[first..]]

  group = u32(@groups.count())
  @groups.push(open[first..])
  for at in Int(first)..open.size { @marks[open[at]] = :closed(group) }
}

proof fn Graph.leads_on(self, first: u32, second: u32, third: u32) {
  require @leads(first, second), @leads(second, third)
  claim @leads(first, third)
}

proof fn a_chain_that_leads_back_is_a_loop(graph: Graph, open: [u32], first: Int) {
  require is_chain(graph, open),
    0 <= first < open.size,
    graph.leads(open[open.size - 1], open[first])
  claim graph.is_loop(open[first..])
}
