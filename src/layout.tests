test "each place has a slot of its own" (place_count: u8, shard_count: ShardCount) {
  layout = Layout.new(place_count, shard_count)
  expect List.filled_by(shard_count, shard => layout.slot_count(shard)).sum() == place_count
  for number in 0..Int(place_count) {
    place = Place(number)
    expect layout.slot(place) < layout.slot_count(layout.owner(place))
    expect layout.place_at(layout.owner(place), layout.slot(place)) == place
  }
}

test "a leader's turn comes after those of all that flow into it" {
  var layout = Layout.new(4, 2)
  flows = Graph.from_edges(4, [(3, 0), (3, 2), (2, 1), (1, 2), (2, 0)]) else panic("in range")
  layout.regroup(flows)
  expect layout.leader(Place(2)) == Place(1)
  expect [3, 1, 0].map(leader => layout.next_turn(Place(leader), -1)) == [0, 1, 2]
  expect [3, 1, 0].map(leader => layout.next_turn(Place(leader), 1)) == [3, 4, 2]
}
