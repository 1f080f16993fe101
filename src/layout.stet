// Says where each place's set is kept. Every shard reads it, and none changes it.
import graph { Components, Graph }
import ./program { Place }

// The runtime starts at most 256 threads.
pub type ShardCount = Int where 1 <= it <= 256

// The places on a loop of flows always have the same targets, so they share one set, which their
// leader keeps. A place that's on no loop is its own leader.
pub type Layout {
  pub readonly shard_count: ShardCount,
  leaders: SideTable<Place, Place>,
  depths: SideTable<Place, u32>,  // the longest path of flows to each leader, when last regrouped
  depth_count: Int where it > 0,
}

pub fn Layout.new(place_count: Size, shard_count: ShardCount) -> Layout {
  Layout {
    shard_count,
    leaders: SideTable { items: List.filled_by(place_count, n => Place(n)) },
    depths: SideTable.with_size(place_count, 0),
    depth_count: 1,
  }
}

pub fn Layout.place_count(self) -> Size { @leaders.items.size }

pub fn Layout.leader(self, place: Place) -> Place { @leaders[place] }

// Places are dealt out in turn, so that a busy part of the program is spread over all the shards.
pub fn Layout.owner(self, place: Place) -> Int { Int(place) % @shard_count }

// Returns the place's position within its shard.
pub fn Layout.slot(self, place: Place) -> Int { Int(place) / @shard_count }

pub fn Layout.place_at(self, shard: Int, slot: Int) -> Place { Place(slot * @shard_count + shard) }

pub fn Layout.slot_count(self, shard: Int) -> Int {
  (@place_count() - shard).ceil_div(@shard_count)
}

// Returns the first turn after `now` at which a leader may send. Turns sweep through the depths
// over and over, so a place usually hears from all that flow into it before it sends anything on.
// That only affects the speed, so it doesn't matter that newer flows may run the other way.
pub fn Layout.next_turn(self, leader: Place, now: Int) -> Int {
  now + 1 + (Int(@depths[leader]) - now - 1).floor_mod(@depth_count)
}

// Gives each loop in the graph of flows between leaders one leader, which is its lowest place.
pub fn Layout.regroup(edit self, flows: Graph) {
  loops = flows.strongly_connected_components()
  var lowest = List.filled(loops.count, Place(0))
  for place in reverse 0..@place_count() { lowest[loops.labels[place]] = Place(place) }
  for edit leader in @leaders.items { leader = lowest[loops.labels[Int(leader)]] }

  depths = depths_of(loops, flows)
  @depths.items = loops.labels.map(label => depths[label])
  @depth_count = Int(depths.max() else 0) + 1
}

fn depths_of(loops: Components, flows: Graph) -> List<u32> {
  var depths = List.filled(loops.count, u32(0))
  for place in reverse loops.order {
    from = loops.labels[place]
    for successor in flows.successors(place) {
      to = loops.labels[successor]
      if to != from { depths[to] = max(depths[to], depths[from] + 1) }
    }
  }

  depths
}
