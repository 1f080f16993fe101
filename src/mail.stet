// What one shard sends to the others in a round. Only the sender writes it, and the others read it
// in the next round, so it needs no lock.
import ./layout { Layout }
import ./members { Member }
import ./ports { Link, NodeId }
import ./program { Target }

pub data News { to: NodeId, member: Member }

// A link that a pointer's member calls for. `through` is none if it joins two ports.
pub data Request { link: Link, through: Target? }

pub data Bundle { news: List<News> = [], requests: List<Request> = [] }

// `addressees` has a bit for each shard whose bundle isn't empty.
pub type Outbox {
  pub readonly by_shard: List<Bundle>,
  pub readonly addressees: u64 = 0,
  pub readonly count: Int = 0,
}

pub fn Outbox.new(layout: Layout) -> Outbox {
  Outbox { by_shard: List.filled(layout.shard_count(), Bundle {}) }
}

pub inline fn Outbox.tell(edit self, layout: Layout, news: News) {
  owner = layout.owner(news.to)
  @by_shard[owner].news.push(news)
  @note(owner)
}

// A request goes to the owner of the link's source.
pub inline fn Outbox.request(edit self, layout: Layout, request: Request) {
  from = layout.nodes.of(request.link.from)
  if from == layout.nodes.nowhere or from == layout.nodes.of(request.link.to) { return }

  owner = layout.owner(from)
  @by_shard[owner].requests.push(request)
  @note(owner)
}

inline fn Outbox.note(edit self, owner: Int) {
  @addressees |= u64(1) << owner
  @count += 1
}

pub fn Outbox.clear(edit self) {
  while @addressees != 0 {
    edit bundle = @by_shard[@addressees.trailing_zeros()]
    bundle.news.clear()
    bundle.requests.clear()
    @addressees &= @addressees - 1
  }

  @count = 0
}

// Returns the same mail, for nodes that have been given new numbers.
pub fn Outbox.readdressed(self, layout: Layout, labels: [u32]) -> Outbox {
  var outbox = Outbox.new(layout)
  for bundle in @by_shard {
    for request in bundle.requests { outbox.request(layout, request) }
    for news in bundle.news {
      member = layout.relabeled(news.member, labels)
      outbox.tell(layout, News { to: NodeId(labels[Int(news.to)]), member })
    }
  }

  outbox
}
