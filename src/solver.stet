// Andersen's points-to analysis, on several threads.
//
// Each thread owns a shard of the places, and the shards work in rounds of three phases:
//   send     places pass their new targets along their flows, and request the flows that those open
//   link     the owner of each requested flow's source adds it, and sends what it has along it
//   receive  places take in what was sent to them, and note which targets are new
// In a phase, a thread edits only its own shard and mail, and reads only what earlier phases wrote.
import parallel
import ./layout { Layout, ShardCount }
import ./mail { Outbox, Requests }
import ./program { Place, Program, Target }
import ./shard { Shard }
import ./sparse_set { SparseSet }

pub type Solution { layout: Layout, shards: List<Shard> }

pub fn solve(program: Program, shard_count: ShardCount) -> Solution {
  layout = Layout.new(program.place_names.size, shard_count)
  shards = parallel.filled_by(shard_count, number => Shard.new(number, program, layout))
  var outboxes = List.filled(shard_count, Outbox.new(layout))
  var requests = List.filled(shard_count, Requests.new(layout))
  var solution = Solution { layout, shards }
  while solution.shards.any(shard => shard.has_news()) {
    run_round(program, solution.layout, edit solution.shards, edit outboxes, edit requests)
  }

  solution
}

fn run_round(
  program: Program,
  layout: Layout,
  edit shards: [Shard],
  edit outboxes: [Outbox],
  edit requests: [Requests],
) {
  parallel.each_index(shards.size, k => {
    outboxes[k].clear()
    requests[k].clear()
    shards[k].send(program, layout, edit outboxes[k], edit requests[k])
  })

  parallel.each_index(shards.size, k => shards[k].link(layout, requests, edit outboxes[k]))
  shards.parallel_each((_, edit shard) => shard.receive(layout, outboxes))
}

pub fn Solution.each_target<E>(self, place: Place, visit: fn(Target) fails E) {
  @targets(place).each_member(number => visit(Target(number)))
}

fn Solution.targets(self, place: Place) -> read SparseSet {
  @shards[@layout.owner(place)].targets(@layout, place)
}
