// A share of the nodes, which one thread owns for a round (see hub_solver.stet).
part proofs/shard

import ../program { Place, Program }
import ../small_set { SmallSet }
import ./layout { Layout, Meaning, Member }
import ./links
import ./mail { Edge, News, Outbox, Request }
import ./meter { Tally }
import ./ports { Leaders, NodeId, Role }

pub type Members = SmallSet<8>

// The first `sent` members have been passed to the node's ports, and to its successors too, unless
// it's a hub. Then they've been sent the hub itself. A node that has ever been a crowd stays in the
// census (see crowds.stet).
type Entry {
  members: Members = SmallSet.new(),
  successors: SmallSet<4> = SmallSet.new(),
  sent: u32 = 0,
  is_hub: Bool = false,
  is_crowd: Bool = false,
}

// A port that has to be linked to a hub's port or an object's cell, which doesn't exist yet.
pub data Want { member: Meaning, role: Role, port: Place }

pub type Shard {
  number: Int,
  entries: List<Entry> = [],
  queue: List<NodeId> = [],  // the nodes with members that haven't been sent, during a round
  pub opened: List<Request> = [],
  wants: List<Want> = [],
  pub readonly new_edges: Int = 0,  // since the last collapse (see schedule.stet)
  pub readonly arrivals: Int = 0,   // the members and requests that have come in since then
}

pub fn Shard.new(number: Int, layout: Layout) -> Shard {
  claim result.is_allowed(layout)

  var shard = Shard { number }
  shard.entries.reserve_exact(layout.slot(NodeId(layout.nodes.count())) * 9 / 8)
  shard.make_room(layout)
  shard
}

// Adds entries for any new nodes.
pub fn Shard.make_room(edit self, layout: Layout) {
  proved require @is_allowed(layout)
  claim @is_allowed(layout)

  while Int(layout.node_at(@number, @entries.size)) < layout.nodes.count() {
    @entries.push(Entry {})
  }
}

inline fn Shard.slot(self, layout: Layout, node: NodeId) -> Int {
  require layout.owner(node) == @number
  claim result == layout.slot(node) and layout.node_in(@number, result) == node

  layout.slot(node)
}

pub fn Shard.members(self, layout: Layout, node: NodeId) -> read Members {
  @entries[@slot(layout, node)].members
}

pub fn Shard.is_crowd(self, layout: Layout, node: NodeId) -> Bool {
  @entries[@slot(layout, node)].is_crowd
}

pub spec fn Shard.members_of(self, layout: Layout, node: NodeId) -> [Member] {
  entry = @entries.get(layout.slot(node)) else return []
  if layout.owner(node) == @number { entry.members.items() } else { [] }
}

pub inline fn Shard.list_successors(self, layout: Layout, node: NodeId, edit list: List<u32>) {
  proved require @is_allowed(layout)
  claim every to in list { layout.allows_edge(node, NodeId(to)) }

  successors = @entries[@slot(layout, node)].successors
  list.clear()
  for position in 0..Int(successors.count) { list.push(successors.at(position)) }
}

// Takes in the last round's mail, and passes on what's new until its own nodes have nothing to
// send. Returns the work that it took.
pub simd fn Shard.run(
  edit self,
  program: Program,
  layout: Layout,
  mail: [Outbox],
  share: Tally,
  edit outbox: Outbox,
) -> Int {
  proved require @is_allowed(layout), outbox.is_allowed(layout)
  proved require layout.is_for(program), every sender in mail { sender.is_allowed(layout) }
  claim @is_allowed(layout), outbox.is_allowed(layout)

  var tally = share
  for sender in mail {
    if (sender.addressees >> @number) & 1 == 0 { continue }
    bundle = sender.by_shard[@number]
    for at, news in bundle.news {
      if bundle.news.get(at + lookahead) is some(later) { @entries.prefetch(layout.slot(later.to)) }
      @learn(layout, news.to, news.member)
    }

    for edge in bundle.edges { _ = @join(layout, edge, edit outbox, edit tally) }
    for request in bundle.requests {
      edge = Edge { from: layout.nodes.of(request.link.from), to: layout.nodes.of(request.link.to) }
      @arrivals += 1
      if @join(layout, edge, edit outbox, edit tally) { @opened.push(request) }
    }
  }

  var done = 0
  while done < @queue.size {
    @send(program, layout, @queue[done], edit outbox, edit tally)
    done += 1
  }

  @queue.clear()
  tally.work
}

const lookahead = 8

inline fn Shard.learn(edit self, layout: Layout, node: NodeId, member: Member) {
  proved require @is_allowed(layout), layout.allows_member(node, member)
  claim @is_allowed(layout)

  @arrivals += 1
  edit entry = @entries[@slot(layout, node)]
  was_idle = entry.sent == entry.members.count
  if entry.members.add(member) and was_idle { @queue.push(node) }
}

// Returns whether the edge is new. If so, it carries all that its source has sent. It does that by
// a hub even if the source has only now got enough successors to be one.
inline fn Shard.join(
  edit self,
  layout: Layout,
  edge: Edge,
  edit outbox: Outbox,
  edit tally: Tally,
) -> Bool {
  proved require @is_allowed(layout), outbox.is_allowed(layout)
  proved require layout.allows_edge(edge.from, edge.to)
  claim @is_allowed(layout), outbox.is_allowed(layout)

  slot = @slot(layout, edge.from)
  tally.check()
  if not @entries[slot].successors.add(u32(edge.to)) { return false }

  @new_edges += 1
  (sent, successors) = (@entries[slot].sent, @entries[slot].successors.count)
  if @entries[slot].is_hub or layout.is_hub(edge.from, sent, successors) {
    @deliver(layout, edge.to, layout.hub_member(edge.from), edit outbox, edit tally)
  } else {
    for position in 0..Int(sent) {
      @deliver(layout, edge.to, @entries[slot].members.at(position), edit outbox, edit tally)
    }
  }

  true
}

// Passes a node's new members to its ports and its successors. A hub sends its successors only its
// own number, and only once, so however large its set grows, they have nothing more to learn.
inline fn Shard.send(
  edit self,
  program: Program,
  layout: Layout,
  node: NodeId,
  edit outbox: Outbox,
  edit tally: Tally,
) {
  proved require @is_allowed(layout), outbox.is_allowed(layout)
  proved require layout.is_for(program)
  claim @is_allowed(layout), outbox.is_allowed(layout)

  slot = @slot(layout, node)
  end = @entries[slot].members.count
  first = replace(edit @entries[slot].sent, end)
  var next = layout.nodes.heads[node].first_port
  while next is some(id) {
    invariant @is_allowed(layout), outbox.is_allowed(layout), layout.nodes.may_list(node, next)

    tally.check()
    port = layout.nodes.ports[id]
    @link_port(program, layout, node, port.role, port.place, edit outbox, edit tally, first)
    next = port.next
  }

  if layout.nodes.spare_ports.get(node) is some(spare) and not @leaves_to_census(layout, node) {
    for _, id in spare {
      tally.check()
      port = layout.nodes.ports[id]
      @link_port(program, layout, node, port.role, port.place, edit outbox, edit tally, first)
    }
  }

  // Without this, a walk through a crowd would have to wait for a census at each step.
  if layout.nodes.watchers.get(node) is some(crowds) {
    for position in first..end {
      :target(target) = layout.meaning(@entries[slot].members.at(position)) else continue
      tally.check()
      tally.charge(crowds.size)
      for crowd in crowds {
        links.to_existing_cells(program, layout, crowd, target, edit outbox, edit tally)
      }
    }
  }

  if @entries[slot].is_hub { return }
  is_hub = layout.is_hub(node, end, @entries[slot].successors.count)
  @entries[slot].is_hub = is_hub
  for at in 0..Int(@entries[slot].successors.count) {
    tally.check()
    to = NodeId(@entries[slot].successors.at(at))
    if is_hub {
      @deliver(layout, to, layout.hub_member(node), edit outbox, edit tally)
    } else {
      for position in first..end {
        @deliver(layout, to, @entries[slot].members.at(position), edit outbox, edit tally)
      }
    }
  }
}

// Whether a node's ports for fields are too many to link to its members. If so, it's now a crowd.
inline fn Shard.leaves_to_census(edit self, layout: Layout, node: NodeId) -> Bool {
  proved require @is_allowed(layout)
  claim @is_allowed(layout)

  edit entry = @entries[@slot(layout, node)]
  is_crowded = layout.is_crowded(node, entry.members.count)
  entry.is_crowd |= is_crowded
  is_crowded
}

inline fn Shard.deliver(
  edit self,
  layout: Layout,
  to: NodeId,
  member: Member,
  edit outbox: Outbox,
  edit tally: Tally,
) {
  proved require @is_allowed(layout), outbox.is_allowed(layout)
  proved require layout.allows_member(to, member)
  claim @is_allowed(layout), outbox.is_allowed(layout)

  tally.charge(1)
  if layout.owner(to) != @number {
    outbox.tell(layout, News { to, member })
  } else if member != layout.hub_member(to) {
    @learn(layout, to, member)
  }
}

pub inline fn Shard.hand_in_wants(edit self, layout: Layout, edit wants: List<Want>) {
  proved require @is_allowed(layout), are_wants_allowed(layout, wants)
  claim @is_allowed(layout), are_wants_allowed(layout, wants)

  if not @wants.is_empty() { wants.append(@wants.take()) }
}

// Renames what its nodes refer to after a collapse. A follower posts all that it has to its leader.
pub simd fn Shard.merge(edit self, layout: Layout, leaders: Leaders, edit outbox: Outbox) {
  proved require @is_allowed(layout), outbox.is_allowed(layout)
  proved require layout.nodes.allows_leaders(leaders)
  claim @is_allowed(layout), outbox.is_allowed(layout)

  for slot, edit entry in @entries {
    entry.merge(layout, leaders, layout.node_at(@number, slot), edit outbox)
  }

  for edit want in @wants {
    if want.member is :hub(hub) { want.member = :hub(leaders[hub]) }
  }

  (@new_edges, @arrivals) = (0, 0)
}

inline fn Entry.merge(
  edit self,
  layout: Layout,
  leaders: Leaders,
  node: NodeId,
  edit outbox: Outbox,
) {
  proved require @is_allowed(layout, node), outbox.is_allowed(layout)
  proved require layout.nodes.allows_leaders(leaders)
  claim @is_allowed(layout, node), outbox.is_allowed(layout)

  leader = leaders[node]
  own_member = layout.hub_member(leader)
  @successors.rename_all(to => {
    if leaders[NodeId(to)] == leader { none } else { u32(leaders[NodeId(to)]) }
  })

  @members.rename_all(member => {
    renamed = layout.renamed(member, leaders)
    if renamed == own_member { none } else { renamed }
  })

  // Many of a hub's members may now be one. Its successors can still rely on what they were sent.
  @sent = @members.count
  @is_hub &= @members.count > layout.tuning.hub_size
  prove every member in @members.items() { layout.allows_member(leader, member) }
  prove every to in @successors.items() { layout.allows_edge(leader, NodeId(to)) }
  if leader == node { return }

  for position in 0..Int(@members.count) {
    outbox.tell(layout, News { to: leader, member: @members.at(position) })
  }

  for position in 0..Int(@successors.count) {
    outbox.join(layout, Edge { from: leader, to: NodeId(@successors.at(position)) })
  }

  self = Entry {}
}

// Links a port to its node's members, from position `first` on.
pub inline fn Shard.link_port(
  edit self,
  program: Program,
  layout: Layout,
  node: NodeId,
  role: Role,
  port: Place,
  edit outbox: Outbox,
  edit tally: Tally,
  first: u32 = 0,
) {
  proved require @is_allowed(layout), outbox.is_allowed(layout)
  proved require layout.is_for(program), layout.nodes.is_port_of(node, role, port)
  claim @is_allowed(layout), outbox.is_allowed(layout)

  slot = @slot(layout, node)
  if role.field() is not none and @leaves_to_census(layout, node) { return }
  for position in first..@entries[slot].members.count {
    member = @entries[slot].members.at(position)
    proof layout.a_port_may_link_to_a_member(node, role, port, member)
    @link(program, layout, role, port, member, edit outbox, edit tally)
  }
}

inline fn Shard.link(
  edit self,
  program: Program,
  layout: Layout,
  role: Role,
  port: Place,
  member: Member,
  edit outbox: Outbox,
  edit tally: Tally,
) {
  proved require @is_allowed(layout), outbox.is_allowed(layout)
  proved require layout.is_for(program), layout.may_link(port, role, layout.meaning(member))
  claim @is_allowed(layout), outbox.is_allowed(layout)

  tally.charge(1)
  match layout.meaning(member) {
    :target(target) => {
      if role.place_in(program, target) is some(other) {
        links.request(
          layout,
          Request { link: role.link(port, other), through: target },
          edit outbox,
          edit tally,
        )
      }

      cell = role.cell_in(program, target) else return
      if layout.nodes.find_cell(cell) is some(other) {
        links.request(
          layout,
          Request { link: role.link(port, other), through: target },
          edit outbox,
          edit tally,
        )
      } else {
        @wants.push(Want { member: :target(target), role, port })
      }
    }
    :hub(hub) => if layout.nodes.find_port(hub, role) is some(other) {
      link = role.link(port, other.place)
      if layout.nodes.heads[hub].is_pinned and layout.nodes.is_implied(link) { return }
      links.request(layout, Request { link, through: none }, edit outbox, edit tally)
    } else {
      @wants.push(Want { member: :hub(hub), role, port })
    }
  }
}
