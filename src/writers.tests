import ./loading
import ./model
import ./solver

type FewShards = Int where 1 <= it <= 9

fn expect_every_writer_explained(source: model.Model, shard_count: FewShards, patience: Int) {
  world = source.solve()
  text = source.file(0)
  program = loading.load(text)
  solution = solver.solve(program, shard_count, patience)
  for number in 0..program.object_count {
    object = Target(number)
    found = find(program, solution, object)
    expect found.map(writer => "{program.functions[writer.function].name}")
      == source.writers(world, program.target_names[object])

    var explainer = Explainer.new(program, solution)
    for store in found.flat_map(writer => writer.stores) {
      explained = explainer.explain(program, solution, store, object)
      expect explained.is_valid(program)
      for step in explained.steps {
        PointsTo { place, target } = step.conclusion
        expect world.of(program.place_label(place)).has(program.target_label(target))
      }
    }
  }
}

test "the writers are the model's, and each store has a valid chain" (
  seed: u32,
  shard_count: FewShards,
  is_patient: Bool,
) {
  expect_every_writer_explained(model.random_model(seed), shard_count, Int(is_patient))
}

test "the same holds in larger programs" {
  set_time_limit(120s)
  for seed in 0..20 {
    expect_every_writer_explained(model.random_model(u32(seed), 400), 3, seed % 2)
  }
}
