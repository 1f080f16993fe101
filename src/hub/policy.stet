// Decides which nodes are hubs or crowds. No answer depends on this, but the cost does, so each
// case names a shape of program that needs it. The names in backticks are from test/generate.py.
//
// A hub saves copying its set, but needs a port for each use of it, and those may be hubs in turn.
// So each port has a level, and from some level on none is a hub.
part of layout

// ## Sizes
// These are multiples of `hub_size`, so that tests can shrink them all. By default they come to 64,
// 512 and 256.

const large_in_hubs = 8
const huge_in_hubs = 64
const many_successors_in_hubs = 32

pub fn Layout.large_size(self) -> u32 { large_in_hubs * @tuning.hub_size }

// ## Hubs

pub inline fn Layout.is_hub(self, node: NodeId, members: u32, successors: u32) -> Bool {
  head = @nodes.heads[node]

  // Otherwise a shared walk would be copied to each walker, in all of the `walks`.
  if members > 0 and head.is_pinned { return true }
  if members <= @tuning.hub_size { return @would_spread_crowds(node, members, successors) }
  if @has_fields and head.level > 0 {
    return @is_worth_field_ports(head.level, members, successors)
  }

  // In `layers`, many readers each get one large set by several loads in a row.
  head.level < if successors > @tuning.hub_size { @tuning.load_levels } else { @tuning.hub_levels }
}

// Even a small set is a hub if it's a crowd or goes to many nodes, when each copy could be a crowd.
// That's `app` with three to eight allocations.
inline fn Layout.would_spread_crowds(self, node: NodeId, members: u32, successors: u32) -> Bool {
  @has_fields
    and members > @tuning.crowd_size
    and @nodes.heads[node].level == 0
    and (successors > @tuning.hub_size or @is_crowded(node, members))
}

// A hub may need a port for each field, so then a port is one only if that saves much copying.
// Otherwise ports multiply in the small programs of test/multiplying_ports.py.
inline fn Layout.is_worth_field_ports(self, level: u8, members: u32, successors: u32) -> Bool {
  // Those programs also have sets that are swollen by hubs, where one more would swell the rest.
  if level >= @tuning.load_levels or members > @target_count { return false }

  // The readers of `field_layers` share a set that has few members of its own.
  if successors > many_successors_in_hubs * @tuning.hub_size { return true }

  // The whole list of `next_walks` is in one port. A deeper port has to be shared too, or ports
  // multiply when a few functions walk a large graph by several fields.
  members > huge_in_hubs * @tuning.hub_size and (level == 1 or successors > @tuning.hub_size)
}

// ## Levels

// Ports may outnumber the wiring's nodes by this much before they're taken to be multiplying.
const ports_for_each_node = 2

// A hub's port skips this many levels for each field that the hub already has a port for.
const levels_for_each_field = 2

// Returns the level for a hub's new port, which `user` wants. Each special case keeps ports from
// multiplying, in a shape that hub_solver.tests has.
pub fn Layout.port_level(self, hub: NodeId, role: Role, user: Place) -> u8 {
  head = @nodes.heads[hub]
  level = head.level + 1
  never_a_hub = max(level, @tuning.load_levels)

  // This is the last resort, for a program with fields in which nearly every set is a hub.
  if @has_fields and level > 1 and @nodes.ports.size > @most_ports { return never_a_hub }

  // A user that has waited for a lower hub is probably going round a loop, as in a graph that's
  // walked by several fields. So it skips to the last level.
  goes_round = @nodes.heads[@nodes.of(user)].lowest_wanted < head.level
  if @has_fields and goes_round and level < @tuning.load_levels { return @tuning.load_levels - 1 }
  if level < @tuning.hub_levels { return level }

  // Only loads go deeper, or a circle that's walked by loads and calls would double the ports at
  // each level. That graph's several fields would too, so they use the levels up faster.
  if role.is_load() { level + levels_for_each_field * head.field_ports } else { never_a_hub }
}

// ## Crowds

// A census knows nothing of shared walks, so a walker is a crowd only once it has many members.
// Otherwise those of `reading_binary_walks` would each keep the whole tree.
pub inline fn Layout.is_crowded(self, node: NodeId, members: u32) -> Bool {
  spare = @nodes.spare_ports.get(node) else return false
  most = if @nodes.heads[node].shares_walk { @large_size() } else { @tuning.crowd_size }
  members > most and spare.size > @eager_links / members
}

// A long chain of loads through small crowds, as in `wide_nested`, would need a census for each.
// So after each census, it takes an eighth more to be a crowd.
pub fn Layout.make_crowds_rarer(edit self) {
  claim identical(self, Layout { ..old self, eager_links: @eager_links })

  @eager_links = @eager_links.saturating_add(@eager_links / 8 + 1)
}
