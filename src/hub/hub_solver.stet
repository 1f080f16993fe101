// The hub solver, which runs Andersen's points-to analysis on several threads.
//
// The nodes are divided into shards, which work in rounds. In each, a thread owns a shard: it takes
// in what the others found in the last round, spreads that among its own nodes, and posts only
// what's new. It edits just that shard and its outbox.
//
// Three things keep the sets small. Between rounds, loops of flows are collapsed, so that each
// keeps one set for all of its places. A node whose set is large becomes a hub, which other sets
// name in place of its members, and which has ports as an object has contents. And references that
// walk a structure from the same start share one walk (see walks.stet). A large set that's used
// with many fields is a crowd, whose objects share their cells (see crowds.stet).
//
// Where sets overlap in many ways none of that helps, and this gives up (see analysis.stet).
part meaning, proofs/hub_solver

import parallel
import ../allowance { HubAllowance }
import ../loops { Graph }
import ../program { Field, Place, Program, Target, any_field }
import ../rows { Rows }
import ../rules
import ../solving { Detail }
import ./bounds
import ./completeness
import ./crowds
import ./layout { Layout, Member, Tuning }
import ./links
import ./mail { Edge, News, Outbox, Request, are_allowed }
import ./meter { GaveUp, Meter, Tally }
import ./ports { Leaders, Link, Move, NodeId, Role }
import ./schedule { Schedule }
import ./shard { Members, Shard, Want, are_wants_allowed }
import ./walks
import ./wiring { Seed, Wiring, allows_seeds, wire }

// A round with less mail than this is over before other threads could join it.
const mail_for_threads = 256

// `opened` has the links that were added. Each follows from the wiring and the links before it, so
// an explanation that works back through them can't go in a circle.
pub type HubSolution {
  wiring: Wiring,
  pub readonly layout: Layout,
  pub readonly opened: List<Request> = [],
  pub readonly detail: Detail,
  shards: List<Shard>,
}

// Each shard has an outbox for the round that's running, and one that the others are reading.
type Post { mail: List<Outbox>, outboxes: List<Outbox> }

// Returns none if it would take more than the allowance.
pub fn attempt(
  program: Program,
  detail: Detail,
  allowance: HubAllowance,
  tuning: Tuning = Tuning {},
) -> HubSolution? uses nothing {
  // A place points to just what can be derived for it, however the work is divided.
  claim if result is some(solution) { solution.is_exact(program) and solution.detail == detail }

  var solution = HubSolution.new(program, tuning, detail)
  solution.run(program, allowance) catch GaveUp(_) { return none }
  proof solution.bounds_make_it_sound(program)
  if not completeness.passes(program, solution) { panic("a solution failed its check") }
  solution
}

fn HubSolution.new(program: Program, tuning: Tuning, detail: Detail) -> HubSolution {
  claim result.is_allowed(program), result.wiring.is_allowed(result.layout.nodes)
  claim result.layout.target_count == program.target_names.size, result.detail == detail

  (wiring, nodes) = wire(program, tuning.listed_fields)
  layout = Layout.new(nodes, program.target_names.size, tuning, program.has_fields())
  shards = parallel.filled_by(layout.shard_count(), number => Shard.new(number, layout))
  HubSolution { wiring, layout, detail, shards }
}

// Runs rounds until there's no mail.
fn HubSolution.run(edit self, program: Program, allowance: HubAllowance) {
  proved require @is_allowed(program), @wiring.is_allowed(@layout.nodes)
  proved require @layout.target_count == program.target_names.size
  claim @is_allowed(program)

  empty = List.filled(@layout.shard_count(), Outbox.new(@layout))
  var post = Post { mail: empty, outboxes: empty }
  var meter = Meter.new(allowance), schedule = Schedule.new(@layout.tuning.patience)

  // The wiring's own loops are collapsed before any target can go round them.
  @post_flows(edit post.mail)
  @run_round(program, edit post, edit meter)
  schedule.note_collapse(@collapse_loops(program, edit post, edit meter))
  @share_walks(program, edit post.mail[0], edit meter.tally)
  @post_seeds(edit post.mail[0])

  while post.count() > 0 {
    // No set and no piece of mail has anything that isn't derivable (see bounds.stet).
    invariant @is_allowed(program), post.is_allowed(@layout)

    @run_round(program, edit post, edit meter)
    meter.settle()
    @between_rounds(program, edit post, edit schedule, edit meter)
  }

  meter.settle()
}

// Does whichever is due of the jobs that no shard can do by itself.
fn HubSolution.between_rounds(
  edit self,
  program: Program,
  edit post: Post,
  edit schedule: Schedule,
  edit meter: Meter,
) {
  proved require @is_allowed(program), post.is_allowed(@layout)
  claim @is_allowed(program), post.is_allowed(@layout)

  if schedule.is_collapse_due(@shards) {
    schedule.note_collapse(@collapse_loops(program, edit post, edit meter))
  } else if post.count() > 0 {
    return
  }

  // Most hubs are soon merged with one that has ports, so new ports wait as long as they can.
  @add_wanted_ports(program, edit post.mail[0], edit meter.tally)
  if post.count() == 0 and schedule.is_census_due(@opened.size) {
    schedule.note_census(@opened.size)
    @link_crowds(program, edit post.mail[0], edit meter.tally)
  }
}

fn HubSolution.post_seeds(self, edit outbox: Outbox) {
  proved require may_post(@layout, @wiring.seeds), outbox.is_allowed(@layout)
  claim outbox.is_allowed(@layout)

  for seed in @wiring.seeds {
    outbox.tell(@layout, News { to: @layout.nodes.of(seed.to), member: u32(seed.target) })
  }
}

// The walks' links are opened before any through a target, so an explanation may always use them.
fn HubSolution.share_walks(edit self, program: Program, edit outbox: Outbox, edit tally: Tally) {
  proved require @is_allowed(program), outbox.is_allowed(@layout)
  proved require @wiring.is_allowed(@layout.nodes)
  claim @is_allowed(program), outbox.is_allowed(@layout), @layout.extends(old @layout)

  shared = walks.share(@wiring, @layout.tuning, edit @layout.nodes)
  for link in shared {
    links.request(@layout, Request { link, through: none }, edit outbox, edit tally)
  }

  for edit shard in @shards { shard.make_room(@layout) }
}

fn Post.count(self) -> Int { @mail.sum(outbox => outbox.count) }

fn HubSolution.post_flows(self, edit mail: [Outbox]) {
  proved require @wiring.is_allowed(@layout.nodes), are_allowed(mail, @layout)
  claim are_allowed(mail, @layout)

  senders = mail.size
  mail.parallel_each((k, edit outbox) => {
    for flows in [@wiring.direct[..], @wiring.at_ports[..]] {
      for flow in flows[flows.size * k / senders..flows.size * (k + 1) / senders] {
        outbox.join(@layout, Edge {
          from: @layout.nodes.of(flow.from),
          to: @layout.nodes.of(flow.to),
        })
      }
    }
  })
}

fn HubSolution.run_round(edit self, program: Program, edit post: Post, edit meter: Meter) {
  proved require @is_allowed(program), post.is_allowed(@layout)
  claim @is_allowed(program), post.is_allowed(@layout)

  var busy: u64 = 0
  for outbox in post.mail { busy |= outbox.addressees }
  for edit outbox in post.outboxes { outbox.clear(@layout) }
  prove are_allowed(post.outboxes, @layout)

  is_large = post.count() >= mail_for_threads
  layout = @layout
  mail = post.mail
  edit shards = @shards[..]
  edit outboxes = post.outboxes[..]
  share = meter.share(shards.size)
  var work = List.filled(shards.size, 0)
  if is_large {
    parallel.each_index(shards.size, k => {
      invariant allows_shards(layout, shards), are_allowed(outboxes, layout)

      work[k] = shards[k].run(program, layout, mail, share, edit outboxes[k])
    })
  }

  while busy != 0 {
    invariant allows_shards(layout, shards), are_allowed(outboxes, layout)

    k = busy.trailing_zeros()
    busy &= busy - 1
    if not is_large {
      work[k] = shards[k].run(program, layout, mail, share, edit outboxes[k])
    }

    @opened.extend(shards[k].opened)
    shards[k].opened.clear()
  }

  meter.add(work)
  swap(edit post.mail, edit post.outboxes)
}

// A hub's new port is linked to its members, and the hubs among those may then need one too.
fn HubSolution.add_wanted_ports(
  edit self,
  program: Program,
  edit outbox: Outbox,
  edit tally: Tally,
) {
  proved require @is_allowed(program), outbox.is_allowed(@layout)
  claim @is_allowed(program), outbox.is_allowed(@layout), @layout.extends(old @layout)

  var wants = List<Want>()
  for k in 0..@shards.size { @shards[k].hand_in_wants(@layout, edit wants) }
  if not wants.is_empty() { @grant(program, wants, edit outbox, edit tally) }
}

fn HubSolution.link_crowds(edit self, program: Program, edit outbox: Outbox, edit tally: Tally) {
  proved require @is_allowed(program), outbox.is_allowed(@layout)
  claim @is_allowed(program), outbox.is_allowed(@layout), @layout.extends(old @layout)

  census = crowds.census(program, self, tally.limit)
  tally.charge(census.sum(crowd => crowd.work(@detail)))
  tally.check()
  prove @keeps_to_bounds()
  for crowd in census {
    invariant @is_allowed(program), outbox.is_allowed(@layout), @layout.extends(old @layout)
    invariant every one in census { one.is_allowed(@layout) }

    @grant(program, crowd.wants(self), edit outbox, edit tally)
  }

  @layout.nodes.forget_watchers()
  for crowd in census {
    invariant @is_allowed(program), outbox.is_allowed(@layout), @layout.extends(old @layout)
    invariant every one in census { one.is_allowed(@layout) }

    tally.check()
    for hub in crowd.found.hubs { @layout.nodes.watch(hub, crowd.node) }
    for object in crowd.found.objects {
      links.to_existing_cells(program, @layout, crowd.node, object, edit outbox, edit tally)
    }
  }

  @layout.make_crowds_rarer()
}

fn HubSolution.grant(
  edit self,
  program: Program,
  take wants: List<Want>,
  edit outbox: Outbox,
  edit tally: Tally,
) {
  proved require @is_allowed(program), outbox.is_allowed(@layout), are_wants_allowed(@layout, wants)
  claim @is_allowed(program), outbox.is_allowed(@layout), @layout.extends(old @layout)

  while wants.pop() is some(want) {
    invariant @is_allowed(program), outbox.is_allowed(@layout), @layout.extends(old @layout)
    invariant are_wants_allowed(@layout, wants)

    tally.check()
    match want.member {
      :target(target) =>
        links.to_cell(program, target, want.role, want.port, edit @layout, edit outbox, edit tally)
      :hub(hub) => {
        port = links.to_hub(hub, want.role, want.port, edit @layout, edit outbox, edit tally)
          else continue
        edit owner = @shards[@layout.owner(hub)]
        owner.link_port(program, @layout, hub, want.role, port, edit outbox, edit tally)
        owner.hand_in_wants(@layout, edit wants)
      }
    }
  }

  for edit shard in @shards { shard.make_room(@layout) }
}

// Merges the nodes of each loop into one. Returns the size of the graph that it searched.
fn HubSolution.collapse_loops(
  edit self,
  program: Program,
  edit post: Post,
  edit meter: Meter,
) -> Int {
  proved require @is_allowed(program), post.is_allowed(@layout)
  claim @is_allowed(program), post.is_allowed(@layout), @layout.extends(old @layout)

  flows = @graph()
  var leaders = @leaders_of(flows)
  moves = @merge_nodes(edit leaders)
  @merge_sets(leaders, post.mail, edit post.outboxes)
  meter.add(post.mail.map(stale => stale.request_count()))  // Each has been posted again.
  swap(edit post.mail, edit post.outboxes)
  @link_adopted_ports(program, moves, edit post.mail[0], edit meter.tally)
  flows.node_count + flows.edge_count()
}

fn HubSolution.graph(self) -> Graph {
  proved require @are_shards_allowed()
  claim allows_graph(@layout, result)

  node_count = @layout.nodes.count()
  pages = parallel.filled_by(node_count.ceil_div(loops.nodes_in_page), number => @page(number))
  Graph { node_count, pages }
}

fn HubSolution.page(self, number: Int) -> Rows<u32> {
  proved require @are_shards_allowed()
  claim allows_page(@layout, number, result.all)

  var page = Rows<u32>.new(), successors = List<u32>()
  first = number * loops.nodes_in_page
  for at in first..min(first + loops.nodes_in_page, @layout.nodes.count()) {
    node = NodeId(at)
    @shards[@layout.owner(node)].list_successors(@layout, node, edit successors)
    page.push(successors)
  }

  page
}

// A loop's leader is the node with the most members, so that a large set never has to move.
fn HubSolution.leaders_of(self, flows: Graph) -> Leaders {
  proved require allows_graph(@layout, flows)
  claim @layout.nodes.allows_leaders(result)

  groups = loops.find(flows).groups
  var leaders: Leaders = SideTable {
    items: List.filled_by(flows.node_count, number => NodeId(number)),
  }

  for label in 0..groups.count() {
    group = groups.at(label)
    if group.size == 1 { continue }
    leader = group.max_by(node => @members(NodeId(node)).count) else panic("it has several")
    for node in group {
      invariant @layout.nodes.allows_leaders(leaders)

      proof a_loop_has_one_bound(@layout, flows, node, leader)
      leaders[NodeId(node)] = NodeId(leader)
    }
  }

  leaders
}

// Gives each follower's ports and places to its leader. Two ports for one role have the same set,
// so their nodes are merged as well, and then a node never has more than one set for a role.
fn HubSolution.merge_nodes(edit self, edit leaders: Leaders) -> List<Move> {
  proved require @layout.nodes.allows_leaders(leaders)
  claim @layout.extends(old @layout)
  claim @layout.nodes.allows_leaders(leaders), @layout.nodes.allows_moves(result)

  var followers = List<NodeId>(), moves = List<Move>()
  for number, leader in leaders.items {
    if Int(leader) != number { followers.push(NodeId(number)) }
  }

  while followers.pop() is some(follower) {
    first_move = moves.size
    @layout.nodes.hand_over_ports(
      follower,
      @layout.nodes.last_leader(edit leaders, follower),
      edit moves,
    )
    for move in moves[first_move..] {
      :doubled(kept, other) = move else continue
      if @join_ports(kept, other, edit leaders) is some(next) { followers.push(next) }
    }
  }

  for number in 0..leaders.items.size {
    _ = @layout.nodes.last_leader(edit leaders, NodeId(number))
  }

  @layout.nodes.hand_over_places(leaders)
  moves
}

// Makes one port's node follow the other's, and returns it, unless they share a leader already.
fn HubSolution.join_ports(edit self, kept: Place, other: Place, edit leaders: Leaders) -> NodeId? {
  proved require @layout.nodes.allows_leaders(leaders),
    @layout.nodes.allows_move(:doubled(kept, other))
  claim @layout.nodes.allows_leaders(leaders)

  a = @layout.nodes.last_leader(edit leaders, @layout.nodes.of(kept))
  b = @layout.nodes.last_leader(edit leaders, @layout.nodes.of(other))
  if a == b { return none }

  @opened.push(Request { link: Link { from: kept, to: other }, through: none })
  @opened.push(Request { link: Link { from: other, to: kept }, through: none })
  (leader, follower) = if @members(a).count >= @members(b).count { (a, b) } else { (b, a) }
  leaders[follower] = leader
  follower
}

// Posts each follower's set and edges to its leader, along with the mail that was on its way.
fn HubSolution.merge_sets(edit self, leaders: Leaders, mail: [Outbox], edit outboxes: [Outbox]) {
  proved require @are_shards_allowed(), are_allowed(outboxes, @layout)
  proved require are_allowed(mail, @layout), @layout.nodes.allows_leaders(leaders)
  claim @are_shards_allowed(), are_allowed(outboxes, @layout)

  layout = @layout
  edit shards = @shards[..]
  parallel.each_index(shards.size, k => {
    outboxes[k].clear(layout)
    outboxes[k].forward(layout, leaders, mail[k])
    shards[k].merge(layout, leaders, edit outboxes[k])
  })
}

fn HubSolution.link_adopted_ports(
  edit self,
  program: Program,
  moves: [Move],
  edit outbox: Outbox,
  edit tally: Tally,
) {
  proved require @is_allowed(program), outbox.is_allowed(@layout), @layout.nodes.allows_moves(moves)
  claim @is_allowed(program), outbox.is_allowed(@layout)

  for move in moves {
    invariant @are_shards_allowed(), outbox.is_allowed(@layout)

    :adopted(port) = move else continue
    tally.check()
    edit owner = @shards[@layout.owner(port.node)]
    owner.link_port(program, @layout, port.node, port.role, port.place, edit outbox, edit tally)
  }
}

// What explanations need of a solution. `place_count` includes the ports and the cells.
pub data Flows { wiring: Wiring, opened: List<Request>, place_count: Size }

// Frees the sets.
pub fn HubSolution.into_flows(take self) -> Flows {
  Flows { place_count: @layout.nodes.place_count(), wiring: take @wiring, opened: take @opened }
}

pub inline fn HubSolution.node_for(
  self,
  program: Program,
  place: Place,
  field: Field = any_field,
) -> NodeId {
  require program.has(place)
  claim result == @layout.nodes.node_with(place, field)

  nodes = @layout.nodes
  nodes.of(if field == any_field { place } else { nodes.cells[place][field] })
}

pub fn HubSolution.members(self, node: NodeId) -> read Members {
  claim result.items() == @members_of(node)

  @shards[@layout.owner(node)].members(@layout, node)
}

pub fn HubSolution.is_crowd(self, node: NodeId) -> Bool {
  @shards[@layout.owner(node)].is_crowd(@layout, node)
}

pub fn HubSolution.is_large(self, node: NodeId) -> Bool {
  @members(node).count > @layout.tuning.hub_size
}

// Whether a node has the target itself, and not by way of a hub.
pub fn HubSolution.has_member(self, node: NodeId, target: Target) -> Bool {
  claim if result { @holds(node, target) }

  u32(target) < @layout.target_count and @members(node).has(u32(target))
}
