import ../loading

test "each node has a slot of its own" (
  number: u32,
  shard_bits: ShardBits,
  stripe_bits: StripeBits,
) {
  layout = Layout.new(Nodes.new(loading.load(""), 8), 0, Tuning { shard_bits, stripe_bits }, false)
  node = NodeId(number)
  expect 0 <= layout.owner(node) < layout.shard_count()
  expect layout.node_at(layout.owner(node), layout.slot(node)) == node
}
