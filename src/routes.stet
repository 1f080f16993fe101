// Finds routes by which a target gets to places. Each flow through a pointer needs an explanation
// of its own, so both ways of searching prefer direct flows.
import ./network { Arc, Arcs, Crossing, FlowId, Network }
import ./program { Place, Target }

// Routes for one target to every place that may point to it, through as few pointers as possible.
// `came_from` has the arc that leads back from each of those places.
pub type Tree { origin: Place, came_from: SideTable<Place, Arc?> }

pub fn Tree.new(network: Network, target: Target) -> Tree {
  origin = network.origin(target)
  var tree = Tree { origin, came_from: SideTable.with_size(network.place_count, none) }
  var queue: List<Place> = [origin], crossed = 0, ports = List<Place>()
  while crossed < queue.size {
    var copied = crossed
    while copied < queue.size {
      for arc in network.forward.at(queue[copied]) {
        if arc.flow >= network.direct_count { break }
        if tree.reach(queue[copied], arc) { queue.push(arc.place) }
      }

      copied += 1
    }

    for at in crossed..copied {
      ports.push(queue[at])
      while ports.pop() is some(from) {
        for arc in network.forward.at(from) {
          if not tree.reach(from, arc) { continue }
          if network.is_port(arc.place) { ports.push(arc.place) } else { queue.push(arc.place) }
        }
      }
    }

    crossed = copied
  }

  tree
}

// Returns whether the arc's place is new to the tree.
inline fn Tree.reach(edit self, from: Place, arc: Arc) -> Bool {
  if @came_from[arc.place] is not none { return false }
  @came_from[arc.place] = Arc { place: from, flow: arc.flow }
  true
}

pub fn Tree.has(self, place: Place) -> Bool { @came_from[place] is not none }

// Returns the route to a place in the tree, from the origin or a place that's already explained.
pub fn Tree.route(
  self,
  network: Network,
  goal: Place,
  is_explained: fn(Place) -> Bool,
) -> List<Crossing> {
  var path = List<Arc>(), place = goal
  while place != @origin and not is_explained(place) {
    back = @came_from[place] else panic("the goal is in the tree")
    path.push(Arc { place, flow: back.flow })
    place = back.place
  }

  path.reverse()
  network.crossings(place, path)
}

// Scratch space for finding one route at a time.
pub type Finder { ahead: Search, behind: Search }

// A search that spreads breadth first. `reached` is its queue, of which the first `done` have been
// handled, and `came_from` has the arc that leads back from each place there.
type Search {
  came_from: SideTable<Place, Arc?>,
  reached: List<Place> = [],
  done: Int = 0,
  arcs_seen: Int = 0,
}

pub fn Finder.new(network: Network) -> Finder {
  ahead = Search { came_from: SideTable.with_size(network.place_count, none) }
  behind = Search { came_from: SideTable.with_size(network.place_count, none) }
  Finder { ahead, behind }
}

// Returns a route that takes `target` to `goal` by flows before `limit`. It starts at the target's
// origin or at a place that's already explained. There has to be one.
pub fn Finder.route(
  edit self,
  network: Network,
  target: Target,
  goal: Place,
  limit: FlowId,
  is_explained: fn(Place) -> Bool,
) -> List<Crossing> {
  for tried in [network.direct_count, limit] {
    @ahead.restart(network.origin(target))
    @behind.restart(goal)
    meeting = @search(network, tried, is_explained) else continue

    var path = List<Arc>(), start = meeting
    while @ahead.step_back(start) is some(back) {
      path.push(Arc { place: start, flow: back.flow })
      start = back.place
    }

    path.reverse()
    var end = meeting
    while @behind.step_back(end) is some(arc) {
      path.push(arc)
      end = arc.place
    }

    return network.crossings(start, path)
  }

  panic("the solver's flows explain all that it found")
}

// Searches from both ends, always on the side that has cost less, and returns where they meet. From
// one end alone, each route through a busy place would have to try most of that place's flows.
fn Finder.search(
  edit self,
  network: Network,
  limit: FlowId,
  is_explained: fn(Place) -> Bool,
) -> Place? {
  while not @ahead.is_over() and not @behind.is_over() {
    if @ahead.cost_after_next(network.forward) < @behind.cost_after_next(network.backward) {
      from = @ahead.take_next(network.forward)
      for arc in network.forward.at(from) {
        if arc.flow >= limit { break }
        if @ahead.reach(from, arc) and @behind.has(arc.place) { return arc.place }
      }
    } else {
      to = @behind.take_next(network.backward)
      for arc in network.backward.at(to) {
        if arc.flow >= limit { break }
        if not @behind.reach(to, arc) { continue }
        if @ahead.has(arc.place) or is_explained(arc.place) { return arc.place }
      }
    }
  }

  none
}

fn Search.restart(edit self, start: Place) {
  for place in @reached { @came_from[place] = none }
  @reached.clear()
  (@done, @arcs_seen) = (0, 0)
  _ = @reach(start, Arc { place: start, flow: 0 })
}

fn Search.is_over(self) -> Bool { @done == @reached.size }

fn Search.has(self, place: Place) -> Bool { @came_from[place] is not none }

// Returns none at the start, and at a place that it hasn't reached.
fn Search.step_back(self, place: Place) -> Arc? {
  if place == @reached[0] { none } else { @came_from[place] }
}

inline fn Search.cost_after_next(self, arcs: Arcs) -> Int {
  @arcs_seen + 1 + arcs.at(@reached[@done]).size
}

inline fn Search.take_next(edit self, arcs: Arcs) -> Place {
  @arcs_seen = @cost_after_next(arcs)
  @done += 1
  @reached[@done - 1]
}

// Returns whether the arc's place is new to this search.
inline fn Search.reach(edit self, from: Place, arc: Arc) -> Bool {
  if @has(arc.place) { return false }
  @came_from[arc.place] = Arc { place: from, flow: arc.flow }
  @reached.push(arc.place)
  true
}
