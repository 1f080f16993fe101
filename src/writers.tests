import ./evidence { Atlas }
import ./explainer { Explainer, Picker }
import ./hub/hub_solver
import ./hub/layout { Tuning }
import ./loading
import ./model
import ./naming { place_label, target_label }
import ./program { Target, any_field }
import ./rules { PointsTo }

fn expect_every_writer_explained(source: model.Model, tuning: Tuning) {
  world = source.solve()
  text = source.file(0)
  program = loading.load(text)
  solution = hub_solver.solve(program, tuning)
  solved = Analysis.hub(solution)
  for number in 0..program.object_count {
    object = Target(number)
    atlas = Atlas.new(program, (copy solved).into_evidence(), object)
    found = find(program, solved, Subject { object })
    expect found.map(writer => "{program.functions[writer.function].name}")
      == source.writers(world, program.target_names[object])

    for field: Field, name in program.field_names {
      own = find(program, solved, Subject { object, field })
      expect own.map(writer => "{program.functions[writer.function].name}")
        == source.writers(world, program.target_names[object], name)
    }

    stores = found.flat_map(writer => writer.stores)
    var explainer = Explainer.new(Subject { object }), picker = Picker.new()
    explainer.add(program, atlas, stores)
    most_steps = explainer.most_steps(program, stores)
    for at, store in stores {
      explained = explainer.explain(program, store, edit picker)
      expect explained.is_valid(program)
      expect explained.steps.size <= most_steps[at]
      for step in explained.steps {
        PointsTo { place, target, field } = step.conclusion
        suffix = if field == any_field { "" } else { ".{program.field_names[field]}" }
        expect world.of(place_label(program, place) + suffix).has(target_label(program, target))
      }
    }
  }
}

test "the writers are the model's, and each store has a valid chain" (
  seed: u32,
  choice: u8,
  is_patient: Bool,
) {
  expect_every_writer_explained(
    model.random_model(seed),
    hub_solver.drawn_tuning(choice, Int(is_patient)),
  )
}

test "functions that share a walk get the model's writers, and valid chains" (
  seed: u32,
  choice: u8,
  is_patient: Bool,
) {
  expect_every_writer_explained(
    model.random_walks(seed),
    hub_solver.drawn_tuning(choice, Int(is_patient)),
  )
}

test "programs with fields get the model's writers, and valid chains" (
  seed: u32,
  fields: u32,
  walks: Bool,
  choice: u8,
  is_patient: Bool,
) {
  expect_every_writer_explained(
    (if walks { model.random_walks(seed) } else { model.random_model(seed) }).with_fields(fields),
    hub_solver.drawn_tuning(choice, Int(is_patient)),
  )
}

test "programs with crowds get the model's writers, and valid chains" (
  seed: u32,
  choice: u8,
  is_patient: Bool,
) {
  expect_every_writer_explained(
    model.random_crowds(seed),
    hub_solver.drawn_tuning(choice, Int(is_patient)),
  )
}

test "larger programs get the model's writers, and valid chains" {
  set_time_limit(120s)
  for seed in 0..20 {
    expect_every_writer_explained(
      model.random_model(u32(seed), 400),
      hub_solver.drawn_tuning(seed * 11, seed % 2),
    )
  }
}
