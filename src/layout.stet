// Says where each place's set is kept. Every shard reads it, and none changes it.
import ./program { Place }

// The runtime starts at most 256 threads.
pub type ShardCount = Int where 1 <= it <= 256

pub type Layout { pub readonly shard_count: ShardCount, place_count: Size }

pub fn Layout.new(place_count: Size, shard_count: ShardCount) -> Layout {
  Layout { shard_count, place_count }
}

// Places are dealt out in turn, so that a busy part of the program is spread over all the shards.
pub fn Layout.owner(self, place: Place) -> Int { Int(place) % @shard_count }

// Returns the place's position within its shard.
pub fn Layout.slot(self, place: Place) -> Int { Int(place) / @shard_count }

pub fn Layout.slot_count(self) -> Int { @place_count.ceil_div(@shard_count) }
