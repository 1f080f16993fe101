// Says where each node's set is kept, and which nodes may be hubs (see policy.stet). Every shard
// reads it, and none changes it.
part policy, proofs/layout

import ../program { Place, Target }
import ./bounds
import ./ports { Leaders, NodeId, Nodes, Role }

// A target's number, or above those, a hub's. A hub stands for all of its own members.
pub type Member = u32

// There are 2^n shards, so that a u64 has a bit for each.
pub type ShardBits = Int where 0 <= it <= 6
type StripeBits = Int where 0 <= it <= 16

// These change how the work is done, and never what a place may point to. None comes from the
// number of threads, so the same flows are added in the same order on any machine.
pub data Tuning {
  shard_bits: ShardBits? = none,  // by default, it grows with the program
  stripe_bits: StripeBits = 9,  // nodes are dealt out to the shards 2^n at a time
  hub_size: u32 = 8,  // a node with more members than this is a hub
  hub_levels: u8 = 3,  // unless its level is this high, so that ports can't breed forever

  // Copying a large set to many nodes costs far more than a port does. So what's loaded through a
  // hub may be one too up to this level, if it has more than `hub_size` successors.
  load_levels: u8 = 16,

  // A node's ports for fields are kept on a list up to this many, and in a table after that.
  listed_fields: u8 = 4,
  crowd_size: u32 = 2,  // a node with such a table and more members than this becomes a crowd

  // A search for loops reads the whole graph. So the next one waits until this many members and
  // requests have arrived for each node and edge, which keeps the searches to a share of the time.
  patience: Int = 1,
}

pub data Layout {
  nodes: Nodes,
  target_count: u32,
  shard_bits: ShardBits,
  tuning: Tuning,
  has_fields: Bool,
  most_ports: Int,  // with fields, a port of a port that's added beyond this many is never a hub
  eager_links: u32 = 0,  // a node is no crowd if linking its spare ports takes no more than this
}

pub fn Layout.new(
  take nodes: Nodes,
  target_count: Size,
  tuning: Tuning,
  has_fields: Bool,
) -> Layout {
  claim identical(result.nodes, nodes) and result.target_count == target_count

  shard_bits = tuning.shard_bits else min(u64(nodes.count() / 8192).bit_width(), 6)
  most_ports = ports_for_each_node * nodes.count()
  Layout { nodes, target_count: u32(target_count), shard_bits, tuning, has_fields, most_ports }
}

pub fn Layout.shard_count(self) -> Size { 1 << @shard_bits }

pub fn Layout.owner(self, node: NodeId) -> Int {
  (Int(node) >> @tuning.stripe_bits) & (@shard_count() - 1)
}

// Returns the node's position within its shard.
pub fn Layout.slot(self, node: NodeId) -> Int {
  claim @node_in(@owner(node), result) == node

  stripe = Int(node) >> (@tuning.stripe_bits + @shard_bits)
  (stripe << @tuning.stripe_bits) | @within_stripe(Int(node))
}

pub fn Layout.node_at(self, shard: Int, slot: Int) -> NodeId {
  require 0 <= shard < @shard_count(), 0 <= slot <= u32.max_value()
  claim result == @node_in(shard, slot)

  stripe = ((slot >> @tuning.stripe_bits) << @shard_bits) | shard
  NodeId((stripe << @tuning.stripe_bits) | @within_stripe(slot))
}

fn Layout.within_stripe(self, number: Int) -> Int { number & ((1 << @tuning.stripe_bits) - 1) }

pub fn Layout.hub_member(self, hub: NodeId) -> Member { @target_count + u32(hub) }

pub type Meaning = target(Target) | hub(NodeId)

pub inline fn Layout.meaning(self, member: Member) -> Meaning {
  if member < @target_count {
    :target(Target(member))
  } else {
    :hub(NodeId(member - @target_count))
  }
}

// Returns what a member is called once each node has been merged into its leader.
pub inline fn Layout.renamed(self, member: Member, leaders: Leaders) -> Member {
  claim every node: NodeId {
    if @nodes.allows_leaders(leaders)
        and @allows_member(node, member)
        and leaders.get(node) is some(leader) {
      @allows_member(leader, result)
    }
  }

  if @meaning(member) is :hub(hub) { @hub_member(leaders[hub]) } else { member }
}
