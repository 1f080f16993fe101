// Finds the routes that targets took, in what either solver has left behind.
import ./bitset/bitset_solver { BitsetSolution }
import ./bitset/retracing { Trail }
import ./hub/hub_solver { Flows }
import ./hub/network { Network }
import ./hub/routes { Finder, Tree }
import ./program { Place, Program, Target }
import ./rules { PointsTo }
import ./solving { Crossing, Stage, every_stage }

// What explanations need of an analysis.
pub type Evidence = hub(Flows) | bitset(BitsetSolution)

// Evidence that's been arranged for explaining one object. Many threads may read it.
pub type Atlas = hub(Network, Tree) | bitset(Trail)

pub fn Atlas.new(program: Program, take evidence: Evidence, object: Target) -> Atlas {
  match take evidence {
    :hub(flows) => {
      network = Network.new(program, flows)
      tree = Tree.new(network, object)
      :hub(network, tree)
    }
    :bitset(solution) => :bitset(Trail.new(solution))
  }
}

// One thread's view of an atlas, with its own scratch space. Each route that it returns starts at
// the target's origin, or at a place that's already explained.
pub type Tracer = hub(read Network, read Tree, Finder) | bitset(read Trail)

pub fn Tracer.new(atlas: Atlas) -> Tracer {
  match atlas {
    :hub(network, tree) => :hub(network, tree, Finder.new(network))
    :bitset(trail) => :bitset(trail)
  }
}

// Returns a route that takes the atlas's own object to a place that may point to it.
pub fn Tracer.object_route(
  self,
  program: Program,
  goal: PointsTo,
  is_explained: fn(Place) -> Bool,
) -> List<Crossing> {
  match self {
    :hub(network, tree, _) => {
      if tree.target != goal.target { panic("an atlas is for one object") }
      tree.route(network, goal.place, is_explained)
    }
    :bitset(trail) => trail.route(program, goal.target, goal.place, every_stage, is_explained)
  }
}

// Returns a route for the pointer that a crossing goes through, in the stages before its limit.
pub fn Tracer.pointer_route(
  edit self,
  program: Program,
  goal: PointsTo,
  limit: Stage,
  is_explained: fn(Place) -> Bool,
) -> List<Crossing> {
  match edit self {
    :hub(network, _, finder) => finder.route(network, goal.target, goal.place, limit, is_explained)
    :bitset(trail) => trail.route(program, goal.target, goal.place, limit, is_explained)
  }
}
