// One thread's share of the places, and its part in each phase of a round (see solver.stet).
import ./flow
import ./layout { Layout }
import ./mail { Outbox, Parcel, Requests }
import ./program { FactId, Place, Program, Target }
import ./sparse_set { Block, SparseSet }

type Node {
  targets: SparseSet = SparseSet.new(),
  unsent: SparseSet = SparseSet.new(),  // the targets that successors and uses haven't seen yet
  successors: SparseSet = SparseSet.new(),  // the places that this one flows to
  uses: List<FactId> = [],  // the loads, stores and calls that go through this place
}

// `due` has the places with unsent targets.
pub type Shard { number: Int, nodes: List<Node>, due: List<Place> = [], scratch: List<Block> = [] }

// Makes a shard that knows what the facts say directly about its places.
pub fn Shard.new(number: Int, program: Program, layout: Layout) -> Shard {
  var shard = Shard { number, nodes: List.filled(layout.slot_count(), Node {}) }
  for id: FactId, fact in program.facts {
    if fact.action is :point(to, target) and layout.owner(to) == number {
      shard.learn(layout, to, [sparse_set.block_of(u32(target))])
    }

    if flow.pointer_of(fact.action) is some(pointer) and layout.owner(pointer) == number {
      shard.nodes[layout.slot(pointer)].uses.push(id)
    }

    flow.each_direct(program, id, direct => {
      if layout.owner(direct.from) == number {
        shard.nodes[layout.slot(direct.from)].successors.add(u32(direct.to))
      }
    })
  }

  shard
}

pub fn Shard.targets(self, layout: Layout, place: Place) -> read SparseSet {
  @nodes[layout.slot(place)].targets
}

pub fn Shard.has_news(self) -> Bool { not @due.is_empty() }

// Posts each place's new targets to its successors, and requests the flows that they open.
pub fn Shard.send(
  edit self,
  program: Program,
  layout: Layout,
  edit outbox: Outbox,
  edit requests: Requests,
) {
  while @due.pop() is some(place) {
    edit node = @nodes[layout.slot(place)]
    news = replace(edit node.unsent, SparseSet.new())
    set = outbox.pack(news.blocks)
    node.successors.each_member(to => outbox.post(layout, Parcel { to: Place(to), set }))
    for fact in node.uses {
      news.each_member(target => {
        flow.each_through(program, fact, Target(target), opened => requests.post(layout, opened))
      })
    }
  }
}

// Adds the requested flows that start in this shard. A new one carries all of its source's targets.
pub fn Shard.link(edit self, layout: Layout, all_requests: [Requests], edit outbox: Outbox) {
  for requests in all_requests {
    for requested in requests.by_shard[@number] {
      edit node = @nodes[layout.slot(requested.from)]
      if node.successors.add(u32(requested.to)) {
        set = outbox.pack(node.targets.blocks)
        outbox.post(layout, Parcel { to: requested.to, set })
      }
    }
  }
}

pub fn Shard.receive(edit self, layout: Layout, outboxes: [Outbox]) {
  for outbox in outboxes {
    for parcel in outbox.by_shard[@number] { @learn(layout, parcel.to, outbox.targets(parcel)) }
  }
}

fn Shard.learn(edit self, layout: Layout, place: Place, offered: [Block]) {
  edit node = @nodes[layout.slot(place)]
  node.targets.find_missing(offered, edit @scratch)
  if @scratch.is_empty() { return }

  if node.unsent.is_empty() { @due.push(place) }
  node.targets.add_all(@scratch)
  node.unsent.add_all(@scratch)
}
