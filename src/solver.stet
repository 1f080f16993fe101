// Andersen's points-to analysis, on several threads.
//
// Each thread owns a shard of the places, and the shards work in rounds of three phases:
//   send     places pass their new targets along their flows, and request the flows that those open
//   link     the owner of each requested flow's source adds it, and sends what it has along it
//   receive  places take in what was sent to them, and note which targets are new
// In a phase, a thread edits only its own shard and mail, and reads only what earlier phases wrote.
//
// Between rounds, loops of flows are collapsed, so that each keeps one set for all of its places.
import graph { Graph }
import parallel
import ./flow { DatedFlow }
import ./layout { Layout, ShardCount }
import ./mail { Outbox, Requests }
import ./program { Place, Program, Target }
import ./shard { Handover, Shard }
import ./sparse_set { SparseSet }

// A search for loops reads the whole graph. So the next one waits until the rounds have done this
// much work for each of its places and flows, which keeps the searches to a share of the time.
const default_patience = 4

pub type Solution { layout: Layout, shards: List<Shard> }

pub fn solve(
  program: Program,
  shard_count: ShardCount,
  patience: Int = default_patience,
) -> Solution {
  layout = Layout.new(program.place_names.size, shard_count)
  shards = parallel.filled_by(shard_count, number => Shard.new(number, program, layout))
  var outboxes = List.filled(shard_count, Outbox.new(layout))
  var requests = List.filled(shard_count, Requests.new(layout))
  var solution = Solution { layout, shards }
  var graph_size = solution.collapse_loops()
  while solution.shards.filter_map(shard => shard.next_turn()).min() is some(turn) {
    run_round(program, solution.layout, turn, edit solution.shards, edit outboxes, edit requests)
    may_have_loops = solution.shards.any(shard => shard.new_flows > 0)
    if may_have_loops and solution.shards.sum(shard => shard.work) >= patience * graph_size {
      graph_size = solution.collapse_loops()
    }
  }

  solution
}

fn run_round(
  program: Program,
  layout: Layout,
  turn: Int,
  edit shards: [Shard],
  edit outboxes: [Outbox],
  edit requests: [Requests],
) {
  parallel.each_index(shards.size, k => {
    outboxes[k].clear()
    requests[k].clear()
    shards[k].send(program, layout, turn, edit outboxes[k], edit requests[k])
  })

  parallel.each_index(shards.size, k => shards[k].link(layout, requests, edit outboxes[k]))
  shards.parallel_each((_, edit shard) => shard.receive(layout, outboxes))
}

// Returns the size of the graph that it searched.
fn Solution.collapse_loops(edit self) -> Int {
  flows = Graph.filled_by(@layout.place_count(), (edit flows, number) => {
    place = Place(number)
    @shards[@layout.owner(place)].successors(@layout, place).each_member(to => flows.add(to))
  })

  @layout.regroup(flows)
  move_nodes(@layout, edit @shards)
  flows.node_count + flows.targets.size
}

fn move_nodes(layout: Layout, edit shards: [Shard]) {
  var handovers = List.filled_by(shards.size, _ => List<Handover>())
  parallel.each_index(shards.size, k => shards[k].hand_over(layout, edit handovers[k]))
  shards.parallel_each((_, edit shard) => shard.take_over(layout, handovers))
}

// Returns the flows that were added through pointers, in order of their sources.
pub fn Solution.opened_flows(self) -> List<DatedFlow> {
  var all = List<DatedFlow>()
  for shard in @shards { all.extend(shard.opened_flows) }
  parallel.sort_by_int(edit all, dated => (Int(dated.flow.from) << 32) | Int(dated.flow.to))
  all
}

pub fn Solution.may_point_to(self, place: Place, target: Target) -> Bool {
  @targets(place).has(u32(target))
}

pub fn Solution.each_target<E>(self, place: Place, visit: fn(Target) fails E) {
  @targets(place).each_member(number => visit(Target(number)))
}

fn Solution.targets(self, place: Place) -> read SparseSet {
  leader = @layout.leader(place)
  @shards[@layout.owner(leader)].targets(@layout, leader)
}
