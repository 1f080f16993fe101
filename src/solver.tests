import ./loading
import ./model

type FewShards = Int where 1 <= it <= 9

fn labels(program: Program, solution: Solution, place: Place) -> List<Text> {
  var found = List<Text>()
  solution.each_target(place, target => found.push(program.target_label(target)))
  found.sorted()
}

fn expect_agreement(source: model.Model, order: u32, shard_count: ShardCount) {
  expected = source.solve()
  text = source.file(order)
  program = loading.load(text)
  solution = solve(program, shard_count)
  for place: Place, _ in program.place_names {
    expect labels(program, solution, place) == expected.of(program.place_label(place))
  }
}

test "it agrees with the model, in any order and on any number of shards" (
  seed: u32,
  order: u32,
  shard_count: FewShards,
) {
  expect_agreement(model.random_model(seed), order, shard_count)
}

test "it agrees with the model on larger programs" {
  set_time_limit(120s)
  for seed in 0..40 {
    expect_agreement(model.random_model(u32(seed), 400), 0, 1 + seed % 5)
  }
}

test "there may be more shards than places" {
  for seed in 0..3 { expect_agreement(model.random_model(u32(seed)), 0, 256) }
}
