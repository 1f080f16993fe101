// One thread's share of the places, and its part in each phase of a round (see solver.stet).
import ./agenda { Agenda }
import ./flow { DatedFlow, Flow }
import ./layout { Layout }
import ./mail { Outbox, Parcel, Requests }
import ./opening { Opener }
import ./program { FactId, Place, Program, Target }
import ./sparse_set { Block, SparseSet }

const before_first_turn = -1

// What a leader keeps for its group. The node of any other place is empty.
type Node {
  targets: SparseSet = SparseSet.new(),
  unsent: SparseSet = SparseSet.new(),  // the targets that successors and uses haven't seen yet
  successors: SparseSet = SparseSet.new(),  // the leaders that this one flows to
  uses: List<FactId> = [],  // the loads, stores and calls that go through this place
}

pub type Shard {
  number: Int,
  nodes: List<Node>,
  agenda: Agenda = Agenda.new(),
  turn: Int = before_first_turn,
  round: Int = 0,
  pub readonly opened_flows: List<DatedFlow> = [],
  catch_ups: List<CatchUp> = [],
  scratch: List<Block> = [],
  opener: Opener = Opener.new(),
  pub readonly new_flows: Int = 0,  // since the last collapse
  pub readonly work: Int = 0,       // blocks and requests handled since the last collapse
}

// The node of a place that has stopped being a leader, on its way to the new one.
pub type Handover { place: Place, node: Node }

// Targets that a group had already sent before these successors and uses joined it.
type CatchUp { targets: SparseSet, successors: SparseSet, uses: List<FactId> }

// Makes a shard that knows what the facts say directly about its places.
pub fn Shard.new(number: Int, program: Program, layout: Layout) -> Shard {
  var shard = Shard { number, nodes: List.filled(layout.slot_count(number), Node {}) }
  for id: FactId, fact in program.facts {
    if fact.action is :point(to, target) and layout.owner(to) == number {
      shard.learn(layout, to, [sparse_set.block_of(u32(target))])
    }

    if flow.pointer_of(fact.action) is some(pointer) and layout.owner(pointer) == number {
      shard.nodes[layout.slot(pointer)].uses.push(id)
    }

    flow.each_direct(program, id, direct => {
      if layout.owner(direct.from) == number {
        shard.nodes[layout.slot(direct.from)].successors.add(u32(direct.to))
      }
    })
  }

  shard
}

pub fn Shard.targets(self, layout: Layout, place: Place) -> read SparseSet {
  @nodes[layout.slot(place)].targets
}

pub fn Shard.successors(self, layout: Layout, place: Place) -> read SparseSet {
  @nodes[layout.slot(place)].successors
}

// Returns none if the shard has nothing left to send.
pub fn Shard.next_turn(self) -> Int? {
  if @catch_ups.is_empty() { @agenda.next_turn() } else { @turn + 1 }
}

// Posts the new targets of each place whose turn it is, and requests the flows that they open.
pub fn Shard.send(
  edit self,
  program: Program,
  layout: Layout,
  turn: Int,
  edit outbox: Outbox,
  edit requests: Requests,
) {
  @turn = turn
  @round += 1
  for place in @agenda.take_due(turn) {
    edit node = @nodes[layout.slot(place)]
    news = replace(edit node.unsent, SparseSet.new())
    outbox.broadcast(layout, news, node.successors)
    @opener.open(program, layout, node.uses, news, opened => requests.post(layout, opened))
  }

  while @catch_ups.pop() is some(late) {
    outbox.broadcast(layout, late.targets, late.successors)
    @opener.open(program, layout, late.uses, late.targets, opened => requests.post(layout, opened))
  }
}

// Adds the requested flows that start in this shard. A new one carries all of its source's targets.
pub fn Shard.link(edit self, layout: Layout, all_requests: [Requests], edit outbox: Outbox) {
  var wanted = List<Flow>()
  for requests in all_requests {
    @work += requests.by_shard[@number].size
    for requested in requests.by_shard[@number] {
      successors = @successors(layout, layout.leader(requested.from))
      if not successors.has(u32(layout.leader(requested.to))) { wanted.push(requested) }
    }
  }

  // Several facts may request the same flow. Sorting makes the one that's kept, and so every
  // explanation, the same on any number of shards.
  wanted.sort_by_int(requested => (Int(layout.leader(requested.from)) << 32) | Int(requested.fact))
  for from_one_source in wanted.chunks_by(requested => layout.leader(requested.from)) {
    edit node = @nodes[layout.slot(layout.leader(from_one_source[0].from))]
    set = outbox.pack(node.targets.blocks)
    for requested in from_one_source {
      to = layout.leader(requested.to)
      if not node.successors.add(u32(to)) { continue }
      outbox.post(layout, Parcel { to, set })
      @opened_flows.push(DatedFlow { flow: requested, round: @round })
      @new_flows += 1
    }
  }
}

pub fn Shard.receive(edit self, layout: Layout, outboxes: [Outbox]) {
  for outbox in outboxes {
    for parcel in outbox.by_shard[@number] { @learn(layout, parcel.to, outbox.targets(parcel)) }
  }
}

fn Shard.learn(edit self, layout: Layout, place: Place, offered: [Block]) {
  @work += offered.size
  edit node = @nodes[layout.slot(place)]
  node.targets.find_missing(offered, edit @scratch)
  if @scratch.is_empty() { return }

  if node.unsent.is_empty() { @agenda.add(layout.next_turn(place, @turn), place) }
  node.targets.add_all(@scratch)
  node.unsent.add_all(@scratch)
}

// After a regrouping, points every flow at a leader, and gives up the nodes of the other places.
pub fn Shard.hand_over(edit self, layout: Layout, edit handovers: List<Handover>) {
  for slot in 0..@nodes.size {
    place = layout.place_at(@number, slot)
    leader = layout.leader(place)
    edit node = @nodes[slot]
    node.redirect(layout, leader)
    if leader != place {
      handovers.push(Handover { place, node: replace(edit node, Node {}) })
    }
  }
}

// Merges the nodes that were given up into their leaders', which finishes a collapse.
pub fn Shard.take_over(edit self, layout: Layout, all_handovers: [List<Handover>]) {
  var groups = Map<Place, List<read Handover>>()
  for handovers in all_handovers {
    for handover in handovers {
      leader = layout.leader(handover.place)
      if layout.owner(leader) == @number { groups.get_or_insert(leader, []).push(handover) }
    }
  }

  for leader, members in groups {
    late = @nodes[layout.slot(leader)].merge(members.sorted_by(member => member.place))
    if not late.targets.is_empty() { @catch_ups.push(late) }
  }

  // The depths have changed, so a new sweep begins.
  @agenda = Agenda.new()
  @turn = before_first_turn
  for slot, node in @nodes {
    place = layout.place_at(@number, slot)
    if not node.unsent.is_empty() { @agenda.add(layout.next_turn(place, @turn), place) }
  }

  @new_flows = 0
  @work = 0
}

// The group carries on from the member that has sent the most, so that a large loop doesn't send
// everything again each time that it gains a place. The other members have to catch up with it.
fn Node.merge(edit self, members: [read Handover]) -> CatchUp {
  var others = Node {}, most_sent = @amount_sent()
  for member in members {
    amount = member.node.amount_sent()
    if amount > most_sent {
      most_sent = amount
      others.include(replace(edit self, member.node))
    } else {
      others.include(member.node)
    }
  }

  late = CatchUp {
    targets: @targets.without(@unsent),
    successors: others.successors.without(@successors),
    uses: others.uses,
  }

  @include(others)
  @unsent = @targets.without(late.targets)
  late
}

fn Node.amount_sent(self) -> Int {
  (@targets.count() - @unsent.count()) * (@successors.count() + @uses.size)
}

fn Node.include(edit self, other: Node) {
  @targets.add_all(other.targets.blocks)
  @successors.add_all(other.successors.blocks)
  @uses.extend(other.uses)
}

fn Node.redirect(edit self, layout: Layout, own_leader: Place) {
  var is_stale = false
  @successors.each_member(to => {
    if layout.leader(Place(to)) != Place(to) or Place(to) == own_leader { is_stale = true }
  })

  if not is_stale { return }
  var leaders = List<u32>()
  @successors.each_member(to => leaders.push(u32(layout.leader(Place(to)))))
  leaders.sort()
  @successors = SparseSet.new()
  for leader in leaders {
    if Place(leader) != own_leader { @successors.add(leader) }
  }
}
