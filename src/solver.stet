// Andersen's points-to analysis, on several threads.
//
// The nodes are divided into shards, which work in rounds. In each, a thread owns a shard: it takes
// in what the others found in the last round, spreads that among its own nodes, and posts only
// what's new. It edits just that shard and its outbox.
//
// Two things keep the sets small. Between rounds, loops of flows are collapsed, so that each keeps
// one set for all of its places. And a node whose set is large becomes a hub, which other sets name
// in place of its members, and which has ports as an object has contents.
part meaning

import parallel
import ./completeness
import ./layout { Layout, Member, Tuning }
import ./loops { Graph }
import ./mail { Edge, News, Outbox, Request }
import ./ports { Leaders, Link, Move, NodeId }
import ./program { Place, Program, Target }
import ./rows { Rows }
import ./rules
import ./shard { Members, Shard, Want }
import ./wiring { Wiring, wire }

// A round with less mail than this is over before other threads could join it.
const mail_for_threads = 256

// `opened` has the links that were added. Each follows from the wiring and the links before it, so
// an explanation that works back through them can't go in a circle.
pub type Solution {
  wiring: Wiring,
  pub readonly layout: Layout,
  pub readonly opened: List<Request> = [],
  shards: List<Shard>,
}

// Each shard has an outbox for the round that's running, and one that the others are reading.
type Post { mail: List<Outbox>, outboxes: List<Outbox> }

pub fn solve(program: Program, tuning: Tuning = Tuning {}) -> Solution {
  claim result.is_complete(program)

  (wiring, nodes) = wire(program)
  layout = Layout.new(nodes, program.target_names.size, tuning)
  shards = parallel.filled_by(layout.shard_count(), number => Shard.new(number, layout))
  empty = List.filled(layout.shard_count(), Outbox.new(layout))
  var solution = Solution { wiring, layout, shards }, post = Post { mail: empty, outboxes: empty }

  // The wiring's own loops are collapsed before any target can go round them.
  solution.post_flows(edit post.mail)
  solution.run_round(program, edit post)
  var graph_size = solution.collapse_loops(program, edit post)
  for seed in solution.wiring.seeds {
    to = solution.layout.nodes.of(seed.to)
    post.mail[0].tell(solution.layout, News { to, member: u32(seed.target) })
  }

  while post.count() > 0 {
    solution.run_round(program, edit post)
    may_have_loops = solution.shards.any(shard => shard.new_edges > 0)
    if may_have_loops and solution.shards.sum(shard => shard.work) >= tuning.patience * graph_size {
      graph_size = solution.collapse_loops(program, edit post)
    } else if post.count() > 0 {
      continue
    }

    // Most hubs are soon merged with one that has ports, so new ports wait as long as they can.
    solution.add_wanted_ports(program, edit post.mail[0])
  }

  if not completeness.passes(program, solution) { panic("a solution failed its check") }
  solution
}

fn Post.count(self) -> Int { @mail.sum(outbox => outbox.count) }

fn Solution.post_flows(self, edit mail: [Outbox]) {
  senders = mail.size
  mail.parallel_each((k, edit outbox) => {
    for flows in [@wiring.direct[..], @wiring.at_ports[..]] {
      for flow in flows[flows.size * k / senders..flows.size * (k + 1) / senders] {
        outbox.join(@layout, Edge {
          from: @layout.nodes.of(flow.from),
          to: @layout.nodes.of(flow.to),
        })
      }
    }
  })
}

fn Solution.run_round(edit self, program: Program, edit post: Post) {
  var busy: u64 = 0
  for outbox in post.mail { busy |= outbox.addressees }
  for edit outbox in post.outboxes { outbox.clear() }

  is_large = post.count() >= mail_for_threads
  layout = @layout
  mail = post.mail
  edit shards = @shards[..]
  edit outboxes = post.outboxes[..]
  if is_large {
    parallel.each_index(shards.size, k => shards[k].run(program, layout, mail, edit outboxes[k]))
  }

  while busy != 0 {
    k = busy.trailing_zeros()
    busy &= busy - 1
    if not is_large { shards[k].run(program, layout, mail, edit outboxes[k]) }
    @opened.extend(shards[k].opened)
    shards[k].opened.clear()
  }

  swap(edit post.mail, edit post.outboxes)
}

// A hub's new port is linked to its members, and the hubs among those may then need one too.
fn Solution.add_wanted_ports(edit self, program: Program, edit outbox: Outbox) {
  var wants = List<Want>()
  for edit shard in @shards {
    if not shard.wants.is_empty() { wants.append(shard.wants.take()) }
  }

  if wants.is_empty() { return }
  while wants.pop() is some(want) {
    count = @layout.nodes.count()
    port = @layout.nodes.port(want.hub, want.role, @layout.nodes.heads[want.hub].level + 1)
    outbox.request(@layout, Request { link: want.role.link(want.port, port), through: none })
    if @layout.nodes.count() == count { continue }

    edit owner = @shards[@layout.owner(want.hub)]
    owner.link_new_port(program, @layout, want.hub, want.role, port, edit outbox)
    while owner.wants.pop() is some(next) { wants.push(next) }
  }

  for edit shard in @shards { shard.make_room(@layout) }
}

// Merges the nodes of each loop into one. Returns the size of the graph that it searched.
fn Solution.collapse_loops(edit self, program: Program, edit post: Post) -> Int {
  flows = @graph()
  var leaders = @leaders_of(flows)
  moves = @merge_nodes(edit leaders)
  layout = @layout
  mail = post.mail
  edit shards = @shards[..]
  edit outboxes = post.outboxes[..]
  parallel.each_index(shards.size, k => {
    outboxes[k].clear()
    outboxes[k].forward(layout, leaders, mail[k])
    shards[k].merge(layout, leaders, edit outboxes[k])
  })

  swap(edit post.mail, edit post.outboxes)
  for move in moves {
    :adopted(port) = move else continue
    edit owner = shards[layout.owner(port.node)]
    owner.link_new_port(program, layout, port.node, port.role, port.place, edit post.mail[0])
  }

  flows.node_count + flows.edge_count()
}

fn Solution.graph(self) -> Graph {
  node_count = @layout.nodes.count()
  pages = parallel.filled_by(node_count.ceil_div(loops.nodes_in_page), number => @page(number))
  Graph { node_count, pages }
}

fn Solution.page(self, number: Int) -> Rows<u32> {
  var page = Rows<u32>.new(), successors = List<u32>()
  first = number * loops.nodes_in_page
  for at in first..min(first + loops.nodes_in_page, @layout.nodes.count()) {
    node = NodeId(at)
    @shards[@layout.owner(node)].list_successors(@layout, node, edit successors)
    page.push(successors)
  }

  page
}

// A loop's leader is the node with the most members, so that a large set never has to move.
fn Solution.leaders_of(self, flows: Graph) -> Leaders {
  groups = loops.find(flows).groups
  var leaders = List.filled_by(flows.node_count, number => NodeId(number))
  for label in 0..groups.count() {
    group = groups.at(label)
    if group.size == 1 { continue }
    leader = group.max_by(node => @members(NodeId(node)).count) else panic("it has several")
    for node in group { leaders[node] = NodeId(leader) }
  }

  SideTable { items: leaders }
}

// Gives each follower's ports and places to its leader. Two ports for one role have the same set,
// so their nodes are merged as well, and then a node never has more than one set for a role.
fn Solution.merge_nodes(edit self, edit leaders: Leaders) -> List<Move> {
  var followers = List<NodeId>(), moves = List<Move>()
  for number, leader in leaders.items {
    if Int(leader) != number { followers.push(NodeId(number)) }
  }

  while followers.pop() is some(follower) {
    first_move = moves.size
    @layout.nodes.hand_over_ports(follower, last_leader(edit leaders, follower), edit moves)
    for move in moves[first_move..] {
      :doubled(kept, other) = move else continue
      if @join_ports(kept, other, edit leaders) is some(next) { followers.push(next) }
    }
  }

  for number in 0..leaders.items.size { _ = last_leader(edit leaders, NodeId(number)) }
  @layout.nodes.hand_over_places(leaders)
  moves
}

// Makes one port's node follow the other's, and returns it, unless they share a leader already.
fn Solution.join_ports(edit self, kept: Place, other: Place, edit leaders: Leaders) -> NodeId? {
  a = last_leader(edit leaders, @layout.nodes.of(kept))
  b = last_leader(edit leaders, @layout.nodes.of(other))
  if a == b { return none }

  @opened.push(Request { link: Link { from: kept, to: other }, through: none })
  @opened.push(Request { link: Link { from: other, to: kept }, through: none })
  (leader, follower) = if @members(a).count >= @members(b).count { (a, b) } else { (b, a) }
  leaders[follower] = leader
  follower
}

// A leader may have come to follow another. This points a node, and those on the way, at the last.
inline fn last_leader(edit leaders: Leaders, node: NodeId) -> NodeId {
  var last = node, next = node
  while leaders[last] != last { last = leaders[last] }
  while next != last { next = replace(edit leaders[next], last) }
  last
}

// What explanations need of a solution. `place_count` includes the ports.
pub data Flows { wiring: Wiring, opened: List<Request>, place_count: Size }

// Frees the sets.
pub fn Solution.into_flows(take self) -> Flows {
  Flows { place_count: @layout.nodes.place_count(), wiring: take @wiring, opened: take @opened }
}

pub fn Solution.members(self, node: NodeId) -> read Members {
  claim result.items() == @members_of(node)

  @shards[@layout.owner(node)].members(@layout, node)
}

pub fn Solution.is_hub(self, node: NodeId) -> Bool {
  @shards[@layout.owner(node)].is_hub(@layout, node)
}

// Whether a node has the target itself, and not by way of a hub.
pub fn Solution.has_member(self, node: NodeId, target: Target) -> Bool {
  claim if result { @holds(node, target) }

  proof @a_set_is_its_members(node)
  u32(target) < @layout.target_count and @members(node).has(u32(target))
}
