// Finds a route by which a target gets to a place, along the flows that the solver used. These join
// the program's own places and not their leaders, so a route through a collapsed loop is spelled
// out.
import graph { Network }
import ./flow { DatedFlow, Flow }
import ./program { FactId, Place, Program, Target }
import ./solver { Solution }

// Each target has an origin, a made-up place after the real ones, which flows to wherever a fact
// points straight at it. The edges of both networks are numbered by their positions in `flows`.
pub type Routes { flows: List<DatedFlow>, forward: Network, backward: Network, first_origin: Int }

// A search that spreads breadth first. `reached` has the edge that led to each place, and is also
// the queue, of which the first `done` have been handled.
type Search { reached: Map<Place, u32?>, done: Int = 0, edges_seen: Int = 0 }

pub fn Routes.new(program: Program, solution: Solution) -> Routes {
  first_origin = program.place_names.size
  var flows = List<DatedFlow>()
  for id: FactId, fact in program.facts {
    flow.each_direct(program, id, direct => flows.push(DatedFlow { flow: direct, round: 0 }))
    if fact.action is :point(to, target) {
      from = Place(first_origin + Int(target))
      flows.push(DatedFlow { flow: Flow { from, to, fact: id, through: none }, round: 0 })
    }
  }

  flows.append(solution.opened_flows())
  edges = flows.map(dated => (Int(dated.flow.from), Int(dated.flow.to)))
  forward = Network.from_edges(first_origin + program.target_names.size, edges)
    else panic("a flow joins two places")
  Routes { flows, backward: forward.reversed(), forward, first_origin }
}

// Returns the flows, in order, that take `target` to `goal`. They start at its origin or at a place
// that's already explained, and were all added before `round`. There has to be such a route.
//
// Each opened flow on a route needs an explanation of its own, and a later one tends to need a
// longer one. So this tries the direct flows first, and then those of more and more rounds.
pub fn Routes.find(
  self,
  solution: Solution,
  target: Target,
  goal: Place,
  round: Int,
  is_explained: fn(Place) -> Bool,
) -> List<DatedFlow> {
  var limit = 1
  loop {
    if @search(solution, target, goal, limit, is_explained) is some(route) { return route }
    if limit == round { panic("the solver's flows explain all that it found") }
    limit += min(limit, round - limit)
  }
}

// Searches from both ends, always on the side that has cost less. From one end alone, each route
// through a busy place would have to try most of that place's flows.
fn Routes.search(
  self,
  solution: Solution,
  target: Target,
  goal: Place,
  round: Int,
  is_explained: fn(Place) -> Bool,
) -> List<DatedFlow>? {
  var ahead = Search.new(Place(@first_origin + Int(target))), behind = Search.new(goal)
  while not ahead.is_over() and not behind.is_over() {
    if ahead.cost_after_next(@forward) < behind.cost_after_next(@backward) {
      for edge in @forward.out_edges(Int(ahead.take_next(@forward))) {
        to = @flows[edge].flow.to
        if @flows[edge].round >= round or not ahead.reach(to, edge) { continue }
        if behind.reached.has(to) { return @path_to(ahead, to) + @path_from(behind, to) }
      }
    } else {
      for edge in @backward.out_edges(Int(behind.take_next(@backward))) {
        from = @flows[edge].flow.from
        if @flows[edge].round >= round or not @holds(solution, from, target) { continue }
        if not behind.reach(from, edge) { continue }
        if is_explained(from) { return @path_from(behind, from) }
        if ahead.reached.has(from) { return @path_to(ahead, from) + @path_from(behind, from) }
      }
    }
  }

  none
}

fn Routes.holds(self, solution: Solution, place: Place, target: Target) -> Bool {
  if Int(place) >= @first_origin { return Int(place) - @first_origin == Int(target) }
  solution.may_point_to(place, target)
}

fn Routes.path_to(self, ahead: Search, end: Place) -> List<DatedFlow> {
  var path = List<DatedFlow>(), place = end
  while ahead.reached[place] is some(edge) {
    path.push(@flows[edge])
    place = @flows[edge].flow.from
  }

  path.reverse()
  path
}

fn Routes.path_from(self, behind: Search, start: Place) -> List<DatedFlow> {
  var path = List<DatedFlow>(), place = start
  while behind.reached[place] is some(edge) {
    path.push(@flows[edge])
    place = @flows[edge].flow.to
  }

  path
}

fn Search.new(start: Place) -> Search {
  var search = Search { reached: Map() }
  search.reached[start] = none
  search
}

fn Search.is_over(self) -> Bool { @done == @reached.size }

fn Search.next(self) -> Place { @reached.key_at(@done) }

fn Search.cost_after_next(self, network: Network) -> Int {
  @edges_seen + network.out_edges(Int(@next())).size
}

fn Search.take_next(edit self, network: Network) -> Place {
  place = @next()
  @edges_seen = @cost_after_next(network)
  @done += 1
  place
}

// Returns whether the place is new to this search.
fn Search.reach(edit self, place: Place, edge: u32) -> Bool {
  count = @reached.size
  @reached.position_or_insert(place, edge) == count
}
