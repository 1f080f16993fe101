// A share of the nodes, which one thread owns for a round (see solver.stet).
import graph { Components, Graph }
import ./layout { Layout }
import ./mail { News, Outbox, Request }
import ./members { Member, Members }
import ./ports { NodeId, Role }
import ./program { Place, Program }

type Entry { members: Members = Members.new(), first_edge: EdgeId? = none }

type EdgeId = index of Shard.edges
type Edge { to: NodeId, next: EdgeId? }

// A port that has to be linked to a hub's, which that hub doesn't have yet.
pub data Want { hub: NodeId, role: Role, port: Place }

pub type Shard {
  number: Int,
  entries: List<Entry> = [],
  edges: List<Edge> = [],
  joined: Set<u64> = Set(),  // both ends of each edge
  queue: List<NodeId> = [],  // the nodes with members that haven't been sent
  pub opened: List<Request> = [],
  pub wants: List<Want> = [],
  pub readonly new_edges: Int = 0,  // since the last collapse
  pub readonly work: Int = 0,       // members and requests handled since then
}

// Makes a shard for the nodes that a graph's loops have become. `earlier` has the old nodes' sets.
pub fn Shard.new(
  number: Int,
  layout: Layout,
  flows: Graph,
  loops: Components,
  earlier: [Shard],
) -> Shard {
  var shard = Shard { number }
  shard.make_room(layout)
  shard.joined.reserve(flows.targets.size / layout.shard_count())
  for slot in 0..shard.entries.size {
    node = layout.node_at(number, slot)
    group = loops.members(Int(node))
    for old_node in group {
      for successor in flows.successors(old_node) {
        to = NodeId(loops.labels[successor])
        if to != node { _ = shard.join(slot, node, to) }
      }

      if earlier.is_empty() { continue }
      members = earlier[layout.owner(NodeId(old_node))].members(layout, NodeId(old_node))
      for position in 0..Int(members.count) {
        member = layout.relabeled(members.at(position), loops.labels)
        if member != layout.hub_member(node) { shard.entries[slot].members.add(member) }
      }
    }

    // A round leaves nothing unsent. But in a new group, each part has yet to hear from the rest.
    edit kept = shard.entries[slot].members
    if group.size == 1 { kept.mark_sent() } else if kept.count > 0 { shard.queue.push(node) }
  }

  shard
}

// Adds entries for any new nodes.
pub fn Shard.make_room(edit self, layout: Layout) {
  while Int(layout.node_at(@number, @entries.size)) < layout.nodes.count() {
    @entries.push(Entry {})
  }
}

pub fn Shard.members(self, layout: Layout, node: NodeId) -> read Members {
  @entries[layout.slot(node)].members
}

pub inline fn Shard.each_successor(self, layout: Layout, node: NodeId, visit: fn(NodeId)) {
  var next = @entries[layout.slot(node)].first_edge
  while next is some(id) {
    visit(@edges[id].to)
    next = @edges[id].next
  }
}

pub fn Shard.backlog(self) -> Int { @queue.size }

// Takes in the last round's mail, and passes on what's new until its own nodes have nothing to
// send.
pub simd fn Shard.run(
  edit self,
  program: Program,
  layout: Layout,
  mail: [Outbox],
  edit outbox: Outbox,
) {
  for sender in mail {
    if (sender.addressees >> @number) & 1 == 0 { continue }
    bundle = sender.by_shard[@number]
    for news in bundle.news { @learn(layout, news.to, news.member) }
    for request in bundle.requests { @open(layout, request, edit outbox) }
  }

  var done = 0
  while done < @queue.size {
    @send(program, layout, @queue[done], edit outbox)
    done += 1
  }

  @queue.clear()
}

inline fn Shard.learn(edit self, layout: Layout, node: NodeId, member: Member) {
  @work += 1
  if member == layout.hub_member(node) { return }
  edit members = @entries[layout.slot(node)].members
  was_idle = members.sent == members.count
  if members.add(member) and was_idle { @queue.push(node) }
}

// Adds an edge for a link, unless there is one. It carries all that its source has sent.
inline fn Shard.open(edit self, layout: Layout, request: Request, edit outbox: Outbox) {
  @work += 1
  from = layout.nodes.of(request.link.from)
  to = layout.nodes.of(request.link.to)
  slot = layout.slot(from)
  if not @join(slot, from, to) { return }

  @opened.push(request)
  @new_edges += 1
  if @is_hub(layout, from) {
    @deliver(layout, to, layout.hub_member(from), edit outbox)
  } else {
    for position in 0..Int(@entries[slot].members.sent) {
      @deliver(layout, to, @entries[slot].members.at(position), edit outbox)
    }
  }
}

// Returns whether the edge is new.
inline fn Shard.join(edit self, slot: Int, from: NodeId, to: NodeId) -> Bool {
  if not @joined.add((u64(from) << 32) | u64(to)) { return false }
  @edges.push(Edge { to, next: @entries[slot].first_edge })
  @entries[slot].first_edge = EdgeId(@edges.size - 1)
  true
}

pub inline fn Shard.is_hub(self, layout: Layout, node: NodeId) -> Bool {
  @members(layout, node).count > layout.tuning.hub_size and layout.may_be_hub(node)
}

// Passes a node's new members to its ports and its successors. A hub sends its successors only its
// own number, and only once, so however large its set grows, they have nothing more to learn.
inline fn Shard.send(
  edit self,
  program: Program,
  layout: Layout,
  node: NodeId,
  edit outbox: Outbox,
) {
  slot = layout.slot(node)
  first = Int(@entries[slot].members.sent)
  end = Int(@entries[slot].members.count)
  @entries[slot].members.mark_sent()
  layout.nodes.each_port(node, port => {
    for position in first..end {
      @link(
        program,
        layout,
        port.role,
        port.place,
        @entries[slot].members.at(position),
        edit outbox,
      )
    }
  })

  is_hub = @is_hub(layout, node)
  if is_hub and first > layout.tuning.hub_size { return }
  var next = @entries[slot].first_edge
  while next is some(id) {
    edge = @edges[id]
    if is_hub {
      @deliver(layout, edge.to, layout.hub_member(node), edit outbox)
    } else {
      for position in first..end {
        @deliver(layout, edge.to, @entries[slot].members.at(position), edit outbox)
      }
    }

    next = edge.next
  }
}

inline fn Shard.deliver(
  edit self,
  layout: Layout,
  to: NodeId,
  member: Member,
  edit outbox: Outbox,
) {
  if layout.owner(to) == @number {
    @learn(layout, to, member)
  } else {
    outbox.tell(layout, News { to, member })
  }
}

// Links a port that has just been added to the members that its node has already sent.
pub fn Shard.link_new_port(
  edit self,
  program: Program,
  layout: Layout,
  node: NodeId,
  role: Role,
  port: Place,
  edit outbox: Outbox,
) {
  for position in 0..Int(@members(layout, node).sent) {
    @link(program, layout, role, port, @members(layout, node).at(position), edit outbox)
  }
}

inline fn Shard.link(
  edit self,
  program: Program,
  layout: Layout,
  role: Role,
  port: Place,
  member: Member,
  edit outbox: Outbox,
) {
  match layout.meaning(member) {
    :target(target) => if role.place_in(program, target) is some(other) {
      outbox.request(layout, Request { link: role.link(port, other), through: target })
    }
    :hub(hub) => if layout.nodes.find_port(hub, role) is some(other) {
      outbox.request(layout, Request { link: role.link(port, other), through: none })
    } else {
      @wants.push(Want { hub, role, port })
    }
  }
}
