// Finds routes by which a target got to places in the bitset solver. That keeps no links, so this
// works back through what each place had after each round.
//
// A place that first had a target after some round got it by copies from one that was handed it at
// the start of that round. All that the handing over relied on was known a round earlier, so an
// explanation that works back like this can't go in a circle.
import ../program { Place, Program, Target }
import ../solving { Crossing, Flow, Stage }
import ../sparse_set { SparseSet }
import ./bitset_solver { BitsetSolution }
import ./pool { SetId }
import ./transfers { Channel, End }

// The copies and the receivers are kept by the place that they lead to.
pub type Trail {
  solution: BitsetSolution,
  copies: Map<Place, List<Flow>>,
  receivers: Map<Place, List<End>>,
  senders: Map<Channel, List<End>>,
}

pub fn Trail.new(take solution: BitsetSolution) -> Trail {
  Trail {
    copies: solution.transfers.copies.group_by(flow => flow.to),
    receivers: solution.transfers.receivers.group_by(end => end.variable),
    senders: solution.transfers.senders.group_by(end => end.channel),
    solution,
  }
}

// Returns a route that takes `target` to `goal` in the rounds before `limit`. It starts at the
// target's origin or at a place that's already explained. There has to be one.
pub fn Trail.route(
  self,
  program: Program,
  target: Target,
  goal: Place,
  limit: Stage,
  is_explained: fn(Place) -> Bool,
) -> List<Crossing> {
  origin = transfers.origin(program, target)
  var route = List<Crossing>(), place = goal
  while place != origin and not is_explained(place) {
    stretch =
      @stretch_to(program, target, place, limit, from => from == origin or is_explained(from))
    place = stretch[0].from
    route.append(stretch.reversed())
  }

  route.reverse()
  route
}

// Returns the part of a route that's in the round in which the target first got to `goal`.
fn Trail.stretch_to(
  self,
  program: Program,
  target: Target,
  goal: Place,
  limit: Stage,
  is_start: fn(Place) -> Bool,
) -> List<Crossing> {
  round = @solution.history.first_items(limit).partition_point(ids => not @has(ids, goal, target))

  // This searches back along the copies, and keeps the one that leads on from each place.
  var onward = Map<Place, Flow?>(), done = 0
  onward[goal] = none
  while done < onward.size {
    place = copy onward.key_at(done)
    done += 1
    if round > 0 and @handing_to(program, target, place, round - 1) is some(handing) {
      return handing + copies_from(place, onward)
    }

    for flow in @copies.get(place) else continue {
      if onward.has(flow.from) or not @has(@solution.history[round], flow.from, target) { continue }
      onward[flow.from] = flow
      if is_start(flow.from) { return copies_from(flow.from, onward) }
    }
  }

  panic("the rounds explain all that they found")
}

fn copies_from(start: Place, onward: Map<Place, Flow?>) -> List<Crossing> {
  var crossings = List<Crossing>(), place = start
  while onward[place] is some(Flow { from, to, fact }) {
    crossings.push(Crossing { from, to, fact, through: none })
    place = to
  }

  crossings
}

// Finds a sender that had the target for a place after the round, and returns the way between them.
fn Trail.handing_to(
  self,
  program: Program,
  target: Target,
  place: Place,
  round: Int,
) -> List<Crossing>? {
  ids = @solution.history[round]
  for receiver in try @receivers.get(place) {
    reached = @set(ids, receiver.pointer).within(0, receiver.channel.limit(program))
    if reached.is_empty() { continue }
    for sender in @senders.get(receiver.channel) else continue {
      if not @has(ids, sender.variable, target) { continue }
      through = reached.common(@set(ids, sender.pointer)).first() else continue
      return way_between(program, sender, receiver, Target(through), u32(round + 1))
    }
  }

  none
}

// A call takes one step, and a store and a load take one each.
fn way_between(
  program: Program,
  sender: End,
  receiver: End,
  through: Target,
  limit: Stage,
) -> List<Crossing> {
  (from, to) = (sender.variable, receiver.variable)
  fact = receiver.fact else sender.fact else panic("only one end is a function's")
  contents = program.contents(through) else return [Crossing { from, to, fact, through, limit }]
  store = sender.fact else panic("an object has no end of its own")
  [
    Crossing { from, to: contents, fact: store, through, limit },
    Crossing { from: contents, to, fact, through, limit },
  ]
}

inline fn Trail.set(self, ids: [SetId], place: Place) -> read SparseSet {
  @solution.sets.pool.at(ids[Int(place)])
}

inline fn Trail.has(self, ids: [SetId], place: Place, target: Target) -> Bool {
  @set(ids, place).search(u32(target))
}
