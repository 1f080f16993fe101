// Says when the hub solver should stop between rounds to collapse loops, or to take a census of the
// crowds. Each reads much of the graph, so it waits until there may be enough to find.
import ./shard { Shard }

// `graph_size` is from the latest collapse, and `links_at_census` from the latest census since
// then.
pub type Schedule { patience: Int, graph_size: Int = 0, links_at_census: Int? = none }

pub fn Schedule.new(patience: Int) -> Schedule { Schedule { patience } }

// Only a new edge can make a loop.
pub fn Schedule.is_collapse_due(self, shards: [Shard]) -> Bool {
  shards.any(shard => shard.new_edges > 0)
    and shards.sum(shard => shard.arrivals) >= @patience * @graph_size
}

pub fn Schedule.note_collapse(edit self, graph_size: Int) {
  @graph_size = graph_size
  @links_at_census = none
}

// A census finds nothing new unless some link has been opened, or some nodes have been merged.
pub fn Schedule.is_census_due(self, link_count: Int) -> Bool { @links_at_census != link_count }

pub fn Schedule.note_census(edit self, link_count: Int) { @links_at_census = link_count }
