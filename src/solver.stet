// Andersen's points-to analysis, on several threads.
//
// The nodes are divided into shards, which work in rounds. In each, a thread owns a shard: it takes
// in what the others found in the last round, spreads that among its own nodes, and posts only
// what's new. It edits just that shard and its outbox.
//
// Two things keep the sets small. Between rounds, loops of flows are collapsed, so that each keeps
// one set for all of its places. And a node whose set is large becomes a hub, which other sets name
// in place of its members, and which has ports as an object has contents.
import graph { Graph }
import parallel
import ./layout { Layout, Tuning }
import ./mail { News, Outbox, Request }
import ./members { Members }
import ./ports { Link, NodeId }
import ./program { Program }
import ./shard { Shard, Want }
import ./wiring { Wiring, wire }

// A round with less mail than this is over before other threads could join it.
const mail_for_threads = 256

// `opened` has the links that were added. Each follows from the wiring and the links before it, so
// an explanation that works back through them can't go in a circle.
pub type Solution {
  pub readonly wiring: Wiring,
  pub readonly layout: Layout,
  pub readonly opened: List<Request> = [],
  shards: List<Shard> = [],
  wants: List<Want> = [],
}

pub fn solve(program: Program, tuning: Tuning = Tuning {}) -> Solution {
  (wiring, nodes) = wire(program)
  var solution = Solution { wiring, layout: Layout.new(nodes, program.target_names.size, tuning) }
  var mail = List.filled(solution.layout.shard_count(), Outbox.new(solution.layout))
  var outboxes = copy mail
  var graph_size = solution.collapse_loops(solution.wired_flows(), edit mail)
  for seed in solution.wiring.seeds {
    to = solution.layout.nodes.of(seed.to)
    mail[0].tell(solution.layout, News { to, member: u32(seed.target) })
  }

  while solution.run_round(program, mail, edit outboxes) {
    swap(edit mail, edit outboxes)
    may_have_loops = solution.shards.any(shard => shard.new_edges > 0)
    is_due = solution.shards.sum(shard => shard.work) >= tuning.patience * graph_size
    if may_have_loops and is_due {
      graph_size = solution.collapse_loops(solution.current_flows(), edit mail)
    } else if mail.any(outbox => outbox.count > 0) {
      continue
    }

    // Most hubs are soon merged with one that has ports, so new ports wait as long as they can.
    solution.add_wanted_ports(program, edit mail[0])
  }

  solution
}

// Returns false if there was nothing to do.
fn Solution.run_round(
  edit self,
  program: Program,
  mail: [Outbox],
  edit outboxes: [Outbox],
) -> Bool {
  var load = 0, busy: u64 = 0
  for k, shard in @shards {
    load += mail[k].count + shard.backlog()
    busy |= mail[k].addressees | (u64(shard.backlog() > 0) << k)
    outboxes[k].clear()
  }

  layout = @layout
  edit shards = @shards[..]
  if load >= mail_for_threads {
    parallel.each_index(shards.size, k => shards[k].run(program, layout, mail, edit outboxes[k]))
  } else {
    for k in 0..shards.size {
      if (busy >> k) & 1 == 1 { shards[k].run(program, layout, mail, edit outboxes[k]) }
    }
  }

  for edit shard in shards {
    @opened.extend(shard.opened)
    @wants.extend(shard.wants)
    shard.opened.clear()
    shard.wants.clear()
  }

  load > 0
}

// A hub's new port is linked to its members, and the hubs among those may then need one too.
fn Solution.add_wanted_ports(edit self, program: Program, edit outbox: Outbox) {
  var wants = @wants.take()

  if wants.is_empty() { return }
  while wants.pop() is some(want) {
    count = @layout.nodes.count()
    port = @layout.nodes.port(want.hub, want.role, @layout.nodes.heads[want.hub].level + 1)
    outbox.request(@layout, Request { link: want.role.link(want.port, port), through: none })
    if @layout.nodes.count() == count { continue }

    edit owner = @shards[@layout.owner(want.hub)]
    owner.link_new_port(program, @layout, want.hub, want.role, port, edit outbox)
    while owner.wants.pop() is some(next) { wants.push(next) }
  }

  for edit shard in @shards { shard.make_room(@layout) }
}

fn Solution.wired_flows(self) -> Graph {
  var edges = List<(Int, Int)>()
  for flows in [@wiring.direct[..], @wiring.at_ports[..]] {
    for flow in flows {
      (from, to) = (@layout.nodes.of(flow.from), @layout.nodes.of(flow.to))
      if from != to { edges.push((Int(from), Int(to))) }
    }
  }

  Graph.from_edges(@layout.nodes.count(), edges) else panic("a flow joins two nodes")
}

fn Solution.current_flows(self) -> Graph {
  Graph.filled_by(@layout.nodes.count(), (edit flows, number) => {
    node = NodeId(number)
    @shards[@layout.owner(node)].each_successor(@layout, node, to => flows.add(Int(to)))
  })
}

// Makes each loop one node, and numbers the nodes afresh. Returns the size of the graph.
fn Solution.collapse_loops(edit self, flows: Graph, edit mail: List<Outbox>) -> Int {
  loops = flows.strongly_connected_components()
  var twins = List<Link>()
  @layout.nodes.merge(loops.labels, loops.count, (from, to) => twins.push(Link { from, to }))

  for edit want in @wants { want.hub = NodeId(loops.labels[Int(want.hub)]) }
  mail = parallel.map(mail, outbox => outbox.readdressed(@layout, loops.labels))
  for twin in twins {
    for link in [twin, Link { from: twin.to, to: twin.from }] {
      mail[0].request(@layout, Request { link, through: none })
    }
  }

  @shards = parallel.filled_by(@layout.shard_count(), number => {
    Shard.new(number, @layout, flows, loops, @shards)
  })

  flows.node_count + flows.targets.size
}

pub fn Solution.members(self, node: NodeId) -> read Members {
  @shards[@layout.owner(node)].members(@layout, node)
}

pub fn Solution.is_hub(self, node: NodeId) -> Bool {
  @shards[@layout.owner(node)].is_hub(@layout, node)
}
