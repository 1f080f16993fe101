// What one shard sends to the others in a round. Only the sender writes it, and the others read it
// in a later phase, so it needs no lock.
import ./flow { Flow }
import ./layout { Layout }
import ./program { Place }
import ./sparse_set { Block, SparseSet }

// Says that `to` may point to the targets in one of its outbox's sets.
pub data Parcel { to: Place, set: u32 }

// A set is stored once, however many parcels it's in. Set n is blocks[bounds[n]..bounds[n + 1]].
pub type Outbox {
  blocks: List<Block>,
  bounds: List<Int>,
  pub readonly by_shard: List<List<Parcel>>,
}

pub fn Outbox.new(layout: Layout) -> Outbox {
  Outbox { blocks: [], bounds: [0], by_shard: List.filled(layout.shard_count, List<Parcel>()) }
}

// Stores a set, and returns its number.
pub fn Outbox.pack(edit self, targets: [Block]) -> u32 {
  @blocks.extend(targets)
  @bounds.push(@blocks.size)
  u32(@bounds.size - 2)
}

pub fn Outbox.post(edit self, layout: Layout, parcel: Parcel) {
  @by_shard[layout.owner(parcel.to)].push(parcel)
}

pub fn Outbox.broadcast(edit self, layout: Layout, targets: SparseSet, places: SparseSet) {
  if places.is_empty() { return }
  set = @pack(targets.blocks)
  places.each_member(to => @post(layout, Parcel { to: Place(to), set }))
}

pub fn Outbox.targets(self, parcel: Parcel) -> [Block] {
  @blocks[@bounds[parcel.set]..@bounds[Int(parcel.set) + 1]]
}

pub fn Outbox.clear(edit self) {
  @blocks.clear()
  @bounds.truncate(1)
  for edit parcels in @by_shard { parcels.clear() }
}

// Flows for other shards to add. Each goes to the owner of its source's leader.
pub type Requests { pub readonly by_shard: List<List<Flow>> }

pub fn Requests.new(layout: Layout) -> Requests {
  Requests { by_shard: List.filled(layout.shard_count, List<Flow>()) }
}

pub fn Requests.post(edit self, layout: Layout, flow: Flow) {
  from = layout.leader(flow.from)
  if from != layout.leader(flow.to) { @by_shard[layout.owner(from)].push(flow) }
}

pub fn Requests.clear(edit self) {
  for edit flows in @by_shard { flows.clear() }
}
