// Finds routes by which a target gets to places. Each flow through a pointer needs an explanation
// of its own, so both ways of searching prefer direct flows.
import ../program { Place, Target }
import ../solving { Crossing }
import ./network { Arc, Arcs, FlowId, Network }

// Routes for one target to every place that may point to it.
// `came_from` has the arc that leads back from each of those places.
pub type Tree { pub readonly target: Target, origin: Place, came_from: SideTable<Place, Arc?> }

// A flow through another target needs a search for that target's route, and such searches are most
// of the cost. So those flows come last, and one at a time, since one often leads to thousands.
pub fn Tree.new(network: Network, target: Target) -> Tree {
  claim result.target == target

  origin = network.origin(target)
  var tree = Tree { target, origin, came_from: SideTable.with_size(network.place_count, none) }
  var queue: List<Place> = [origin], done = 0
  while done < queue.size {
    for arc in network.forward.at(queue[done]) {
      if arc.flow >= network.direct_count { break }
      if tree.reach(queue[done], arc) { queue.push(arc.place) }
    }

    done += 1
  }

  var costly = Deque<(Place, Arc)>()
  done = 0
  loop {
    while done < queue.size {
      from = queue[done]
      done += 1
      tree.prefetch(network.forward, queue[done..])
      for arc in network.forward.at(from) {
        if tree.has(arc.place) { continue }
        if network.through(arc.flow) is some(other) and other != target {
          costly.push_back((from, arc))
        } else if tree.reach(from, arc) {
          queue.push(arc.place)
        }
      }
    }

    (from, arc) = costly.pop_front() else return tree
    if tree.reach(from, arc) { queue.push(arc.place) }
  }
}

// Each read that a visit makes depends on the one before, so each is begun a few visits earlier.
inline fn Tree.prefetch(self, arcs: Arcs, queue: [Place]) {
  if queue.size <= 16 { return }
  arcs.prefetch_start(queue[16])
  arcs.prefetch(queue[8])
  if arcs.at(queue[4]).first() is some(arc) { @came_from.items.prefetch(Int(arc.place)) }
}

// Returns whether the arc's place is new to the tree.
inline fn Tree.reach(edit self, from: Place, arc: Arc) -> Bool {
  if @came_from[arc.place] is not none { return false }
  @came_from[arc.place] = Arc { place: from, flow: arc.flow }
  true
}

fn Tree.has(self, place: Place) -> Bool { @came_from[place] is not none }

// Returns the route to a place in the tree, from the origin or a place that's already explained.
pub fn Tree.route(
  self,
  network: Network,
  goal: Place,
  is_explained: fn(Place) -> Bool,
) -> List<Crossing> {
  var path = List<Arc>(), place = goal
  while place != @origin and not is_explained(place) {
    back = @came_from[place] else panic("the goal is in the tree")
    path.push(Arc { place, flow: back.flow })
    place = back.place
  }

  path.reverse()
  network.crossings(place, path)
}

// Scratch space for finding one route at a time.
pub type Finder { ahead: Search, behind: Search, spare_turns: Int }

// A search that spreads breadth first. The first `done` turns have been taken.
type Search { reached: List<u64>, turns: List<Turn> = [], done: Int = 0 }

// A busy place tries only a few arcs and then queues again, so that it doesn't hold up the search.
// `arc` led to the place from the one in turn number `parent`.
type Turn { arc: Arc, parent: u32, first_untried: u32 = 0 }

const arcs_in_turn = 4

// There may be no route by direct flows alone, and making sure could take a search of the whole
// program for each step. So such searches share their turns, and each route adds only this many.
const direct_turns_for_route = 256

pub fn Finder.new(network: Network) -> Finder {
  search = Search { reached: List.filled(network.place_count.ceil_div(64), u64(0)) }
  Finder { ahead: search, behind: search, spare_turns: network.place_count }
}

// Returns a route that takes `target` to `goal` by flows before `limit`. It starts at the target's
// origin or at a place that's already explained. There has to be one.
pub fn Finder.route(
  edit self,
  network: Network,
  target: Target,
  goal: Place,
  limit: FlowId,
  is_explained: fn(Place) -> Bool,
) -> List<Crossing> {
  @spare_turns += direct_turns_for_route
  direct = @search(network, target, goal, network.direct_count, @spare_turns, is_explained)
  @spare_turns -= @ahead.done
  meeting = direct
    else @search(network, target, goal, limit, Int.max_value(), is_explained)
    else panic("the hub solver's flows explain all that it found")

  var path = List<Arc>(), start = meeting
  @ahead.walk_back(meeting, (arc, from) => {
    path.push(arc)
    start = from
  })

  path.reverse()
  @behind.walk_back(meeting, (arc, to) => path.push(Arc { place: to, flow: arc.flow }))
  network.crossings(start, path)
}

// Searches from both ends in turn, and returns where they meet.
fn Finder.search(
  edit self,
  network: Network,
  target: Target,
  goal: Place,
  limit: FlowId,
  most_turns: Int,
  is_explained: fn(Place) -> Bool,
) -> Place? {
  @ahead.restart(network.origin(target))
  @behind.restart(goal)
  while @ahead.done < most_turns and not @ahead.is_over() and not @behind.is_over() {
    meeting = @behind.advance(
      network.backward,
      limit,
      from => @ahead.has(from) or is_explained(from),
    ) else @ahead.advance(network.forward, limit, to => @behind.has(to))
    if meeting is not none { return meeting }
  }

  none
}

// Takes one turn, and returns a place that it reached if that's a goal.
inline fn Search.advance(
  edit self,
  arcs: Arcs,
  limit: FlowId,
  is_goal: fn(Place) -> Bool,
) -> Place? {
  turn = @turns[@done]
  parent = u32(@done)
  @done += 1
  if @turns.get(@done + 1) is some(later) { arcs.prefetch(later.arc.place) }
  untried = arcs.at(turn.arc.place)[turn.first_untried..]
  for arc in untried.first_items(arcs_in_turn) {
    if arc.flow >= limit { return none }
    if @has(arc.place) { continue }
    @reach(Turn { arc, parent })
    arcs.prefetch_start(arc.place)
    if is_goal(arc.place) { return arc.place }
  }

  if untried.size > arcs_in_turn {
    @turns.push(Turn { ..turn, first_untried: turn.first_untried + arcs_in_turn })
  }

  none
}

fn Search.restart(edit self, start: Place) {
  for turn in @turns { @reached[Int(turn.arc.place) >> 6] = 0 }
  @turns.clear()
  @done = 0
  @reach(Turn { arc: Arc { place: start, flow: 0 }, parent: 0 })
}

fn Search.is_over(self) -> Bool { @done == @turns.size }

inline fn Search.has(self, place: Place) -> Bool {
  (@reached[Int(place) >> 6] >> (Int(place) & 63)) & 1 == 1
}

inline fn Search.reach(edit self, turn: Turn) {
  @reached[Int(turn.arc.place) >> 6] |= u64(1) << (Int(turn.arc.place) & 63)
  @turns.push(turn)
}

// Visits the arcs that led to `end`, last first, each with the place that it led from.
fn Search.walk_back(self, end: Place, visit: fn(Arc, Place)) {
  if not @has(end) { return }
  var turn = @turns.last_where(later => later.arc.place == end) else panic("it was reached")
  while turn.arc.place != @turns[0].arc.place {
    earlier = @turns[turn.parent]
    visit(turn.arc, earlier.arc.place)
    turn = earlier
  }
}
