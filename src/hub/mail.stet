// What one shard sends to the others in a round. Only the sender writes it, and the others read it
// in the next round, so it needs no lock.
import ../program { Target }
import ./layout { Layout, Member }
import ./ports { Leaders, Link, NodeId, nowhere }

pub data News { to: NodeId, member: Member }

// A link that a pointer's member calls for. `through` is none if it joins two ports.
pub data Request { link: Link, through: Target? }

// An edge for a flow that's already on record.
pub data Edge { from: NodeId, to: NodeId }

pub data Bundle { edges: List<Edge> = [], news: List<News> = [], requests: List<Request> = [] }

// `addressees` has a bit for each shard whose bundle isn't empty.
pub type Outbox {
  pub readonly by_shard: List<Bundle>,
  pub readonly addressees: u64 = 0,
  pub readonly count: Int = 0,
}

// The nodes' bounds allow all of its mail (see bounds.stet).
pub spec fn Outbox.is_allowed(self, layout: Layout) -> Bool {
  opaque
  every bundle in @by_shard { bundle.is_allowed(layout) }
}

pub spec fn Bundle.is_allowed(self, layout: Layout) -> Bool {
  (every edge in @edges { layout.allows_edge(edge.from, edge.to) })
    and (every news in @news { layout.allows_member(news.to, news.member) })
    and (every request in @requests { layout.allows_link(request.link) })
}

pub spec fn are_allowed(outboxes: [Outbox], layout: Layout) -> Bool {
  every outbox in outboxes { outbox.is_allowed(layout) }
}

pub proof fn mail_stays_allowed(outbox: Outbox, earlier: Layout, later: Layout) {
  about outbox.is_allowed(earlier), later.extends(earlier)

  require outbox.is_allowed(earlier), later.extends(earlier)

  claim outbox.is_allowed(later)
}

pub fn Outbox.new(layout: Layout) -> Outbox {
  claim result.is_allowed(layout)

  Outbox { by_shard: List.filled(layout.shard_count(), Bundle {}) }
}

pub inline fn Outbox.tell(edit self, layout: Layout, news: News) {
  proved require @is_allowed(layout), layout.allows_member(news.to, news.member)
  claim @is_allowed(layout)

  if news.member == layout.hub_member(news.to) { return }
  owner = layout.owner(news.to)
  @by_shard[owner].news.push(news)
  @note(owner)
}

pub inline fn Outbox.join(edit self, layout: Layout, edge: Edge) {
  proved require @is_allowed(layout), layout.allows_edge(edge.from, edge.to)
  claim @is_allowed(layout)

  if edge.from == edge.to { return }
  owner = layout.owner(edge.from)
  @by_shard[owner].edges.push(edge)
  @note(owner)
}

// A request goes to the owner of the link's source.
pub inline fn Outbox.request(edit self, layout: Layout, request: Request) {
  proved require @is_allowed(layout), layout.allows_link(request.link)
  claim @is_allowed(layout)

  from = layout.nodes.of(request.link.from)
  if from == nowhere or from == layout.nodes.of(request.link.to) { return }

  owner = layout.owner(from)
  @by_shard[owner].requests.push(request)
  @note(owner)
}

pub fn Outbox.request_count(self) -> Int { @by_shard.sum(bundle => bundle.requests.size) }

inline fn Outbox.note(edit self, owner: Int) {
  @addressees |= u64(1) << owner
  @count += 1
}

pub fn Outbox.clear(edit self, layout: Layout) {
  claim if (old self).is_allowed(layout) { @is_allowed(layout) }

  while @addressees != 0 {
    edit bundle = @by_shard[@addressees.trailing_zeros()]
    bundle.edges.clear()
    bundle.news.clear()
    bundle.requests.clear()
    @addressees &= @addressees - 1
  }

  @count = 0
}

// Posts another outbox's mail again, now that nodes have been merged.
pub fn Outbox.forward(edit self, layout: Layout, leaders: Leaders, stale: Outbox) {
  proved require @is_allowed(layout), stale.is_allowed(layout), layout.nodes.allows_leaders(leaders)
  claim @is_allowed(layout)

  for bundle in stale.by_shard {
    for request in bundle.requests { @request(layout, request) }
    for edge in bundle.edges {
      @join(layout, Edge { from: leaders[edge.from], to: leaders[edge.to] })
    }

    for news in bundle.news {
      @tell(layout, News { to: leaders[news.to], member: layout.renamed(news.member, leaders) })
    }
  }
}
