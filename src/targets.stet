// Spells out a solution's sets, in which a hub stands for its members.
import graph { Graph }
import ./ports { NodeId }
import ./program { Place, Target }
import ./solver { Solution }
import ./sparse_set { SparseSet }

// Hubs that name each other in a loop share a set. `hubs` has each one's position in `sets`.
pub type Targets {
  solution: read Solution,
  first: Target,
  hubs: Map<NodeId, u32>,
  sets: List<SparseSet>,
}

// Leaves out the targets before `first`.
pub fn Targets.new(solution: Solution, first: Target = Target(0)) -> Targets {
  var hubs = Map<NodeId, u32>()
  for number in 0..solution.layout.nodes.count() {
    each_hub_in(solution, NodeId(number), hub => hubs[hub] = 0)
  }

  nesting = Graph.filled_by(hubs.size, (edit graph, at) => {
    each_hub_in(solution, hubs.key_at(at), hub => graph.add(hubs.position(hub) else panic("seen")))
  })

  loops = nesting.strongly_connected_components()
  for at, label in loops.labels { hubs.value_at(at) = label }

  var targets = Targets { solution, first, hubs, sets: [] }
  for label in 0..loops.count {
    nodes = loops.members(label).map(at => targets.hubs.key_at(at))
    targets.sets.push(targets.union_of(nodes))
  }

  targets
}

fn each_hub_in(solution: Solution, node: NodeId, visit: fn(NodeId)) {
  members = solution.members(node)
  for position in 0..Int(members.count) {
    if solution.layout.meaning(members.at(position)) is :hub(hub) { visit(hub) }
  }
}

pub fn Targets.of(self, place: Place) -> SparseSet {
  node = @solution.layout.nodes.of(place)
  if @hubs.get(node) is some(label) { @sets[label] } else { @union_of([node]) }
}

// A hub whose set isn't there yet is one of the nodes.
fn Targets.union_of(self, nodes: [NodeId]) -> SparseSet {
  var union = SparseSet.new(), named = List<u32>()
  for node in nodes {
    members = @solution.members(node)
    for position in 0..Int(members.count) {
      match @solution.layout.meaning(members.at(position)) {
        :target(target) => if target >= @first { named.push(u32(target)) }
        :hub(hub) => if @sets.get(@hubs[hub]) is some(set) { union.add_all(set.blocks) }
      }
    }
  }

  named.sort()
  var own = SparseSet.new()
  for target in named { own.add(target) }
  union.add_all(own.blocks)
  union
}
