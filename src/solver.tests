import ./loading
import ./model

type FewShards = Int where 1 <= it <= 9

fn labels(program: Program, solution: Solution, place: Place) -> List<Text> {
  var found = List<Text>()
  solution.each_target(place, target => found.push(program.target_label(target)))
  found.sorted()
}

fn expect_agreement(source: model.Model, order: u32, shard_count: ShardCount) {
  expected = source.solve()
  text = source.file(order)
  program = loading.load(text)

  // Loops are sought after every round that adds a flow, now and then, and only at the start.
  for patience in [0, 1, 1 << 30] {
    solution = solve(program, shard_count, patience)
    for place: Place, _ in program.place_names {
      expect labels(program, solution, place) == expected.of(program.place_label(place))
    }
  }
}

test "it agrees with the model, in any order and on any number of shards" (
  seed: u32,
  order: u32,
  shard_count: FewShards,
) {
  expect_agreement(model.random_model(seed), order, shard_count)
}

test "it agrees with the model on larger programs" {
  set_time_limit(120s)
  for seed in 0..40 {
    expect_agreement(model.random_model(u32(seed), 400), 0, 1 + seed % 5)
  }
}

test "there may be more shards than places" {
  for seed in 0..3 { expect_agreement(model.random_model(u32(seed)), 0, 256) }
}

// Returns the groups of two or more places that share a set.
fn groups(facts: [Str]) -> List<Text> {
  text = "fn f()\n" + facts.map(fact => "f: {fact}").join("\n")
  program = loading.load(text)
  layout = solve(program, 3, patience: 0).layout
  places = program.places_by_label()
  places
    .group_by(place => layout.leader(place))
    .values()
    .filter(group => group.size > 1)
    .map(group => group.map(place => program.place_label(place)).join(" "))
}

test "a loop of copies is collapsed, but not what leads into it or out of it" {
  expect groups(["a = in", "b = a", "c = b", "a = c", "out = c"]) == ["f.a f.b f.c"]
}

test "a loop that only appears through a pointer is collapsed too" {
  expect groups(["p = new Box", "a = *p", "b = a", "*p = b"]) == ["*Box f.a f.b"]
}

test "the same flows are opened in the same rounds on any number of shards" (
  seed: u32,
  shard_count: FewShards,
  is_patient: Bool,
) {
  text = model.random_model(seed, 200).file(0)
  program = loading.load(text)
  patience = Int(is_patient)
  expect solve(program, shard_count, patience).opened_flows()
    == solve(program, 1, patience).opened_flows()
}
