// Spells out a solution's sets, in which a hub stands for its members.
import graph { Graph }
import ./ports { NodeId }
import ./program { Target }
import ./solver { Solution }
import ./sparse_set { SparseSet }

// Some nodes' sets, in a form that outlives their solution. A hub's targets are stored once.
pub type Targets {
  hub_sets: List<SparseSet> = [],
  hub_counts: List<Int> = [],
  parts: List<Part> = [],
  bounds: List<u32> = [0],  // set n is the union of parts[bounds[n]..bounds[n + 1]]
}

// A set's hubs come first, and then its other targets, in order.
type Part = hub(u32) | target(u32)

// Set n is that of nodes[n], without the targets before `first`.
pub fn Targets.new(solution: Solution, nodes: [NodeId], first: Target) -> Targets {
  var hubs = Set<NodeId>(), nesting = Graph.new()
  for node in nodes {
    each_hub_in(solution, node, hub => _ = hubs.add(hub))
    if solution.is_hub(node) { hubs.add(node) }
  }

  while nesting.node_count < hubs.size {
    each_hub_in(solution, copy hubs.key_at(nesting.node_count), hub => {
      hubs.add(hub)
      nesting.add(position_of(hubs, hub))
    })

    nesting.end_node()
  }

  // Hubs that name each other in a loop share a set, and those that they name come before them.
  loops = nesting.strongly_connected_components()
  var targets = Targets {}, parts = List<Part>()
  for label in 0..loops.count {
    parts.clear()
    for at in loops.members(label) {
      add_parts(
        solution,
        hubs.key_at(at),
        first,
        edit parts,
        hub => loops.labels[position_of(hubs, hub)],
      )
    }

    parts.retain(part => part != :hub(u32(label)))
    put_in_order(edit parts)
    var set = SparseSet.new()
    targets.unite(parts, edit set)
    targets.hub_counts.push(set.count())
    targets.hub_sets.push(set)
  }

  for node in nodes {
    parts.clear()
    if solution.is_hub(node) {
      parts.push(:hub(loops.labels[position_of(hubs, node)]))
    } else {
      add_parts(solution, node, first, edit parts, hub => loops.labels[position_of(hubs, hub)])
    }

    parts.retain(part => not (part is :hub(label) and targets.hub_counts[label] == 0))
    put_in_order(edit parts)
    targets.parts.extend(parts)
    targets.bounds.push(u32(targets.parts.size))
  }

  targets
}

fn each_hub_in(solution: Solution, node: NodeId, visit: fn(NodeId)) {
  members = solution.members(node)
  for position in 0..Int(members.count) {
    if solution.layout.meaning(members.at(position)) is :hub(hub) { visit(hub) }
  }
}

fn position_of(hubs: Set<NodeId>, hub: NodeId) -> Int {
  hubs.position(hub) else panic("every hub has been collected")
}

fn add_parts(
  solution: Solution,
  node: NodeId,
  first: Target,
  edit parts: List<Part>,
  label_of: fn(NodeId) -> u32,
) {
  members = solution.members(node)
  for position in 0..Int(members.count) {
    match solution.layout.meaning(members.at(position)) {
      :target(target) => if target >= first { parts.push(:target(u32(target))) }
      :hub(hub) => parts.push(:hub(label_of(hub)))
    }
  }
}

fn put_in_order(edit parts: List<Part>) {
  parts.sort_by_int(part => match part {
    :hub(label) => -1 - Int(label)  // A later hub tends to be larger.
    :target(target) => Int(target)
  })

  parts.dedup()
}

fn Targets.parts_of(self, set: Int) -> [Part] { @parts[@bounds[set]..@bounds[set + 1]] }

// Returns 0 only for an empty set.
pub fn Targets.count_at_most(self, set: Int) -> Int {
  @parts_of(set).sum(part => if part is :hub(label) { @hub_counts[label] } else { 1 })
}

// Replaces `union` with a set's targets.
pub fn Targets.spell_out(self, set: Int, edit union: SparseSet) {
  @unite(@parts_of(set), edit union)
}

fn Targets.unite(self, parts: [Part], edit union: SparseSet) {
  union.clear()
  for part in parts {
    match part {
      :hub(label) => union.add_all(@hub_sets[label].blocks)
      :target(target) => union.add(target)
    }
  }
}
