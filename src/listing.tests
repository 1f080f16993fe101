import ./bitset/bitset_solver
import ./hub/hub_solver
import ./hub/layout { Tuning }
import ./loading
import ./model
import ./naming { place_label, target_label }
import ./plain_loading
import ./survey { Survey }

// Returns what `points-to` prints if each part is solved by itself.
fn references(text: Str, tuning: Tuning) -> Text {
  uses_bitsets = each(false, true)
  survey = Survey.new([text])
  listings = survey.all_parts(least_size: 1).map(sections => {
    program = loading.program_of(sections)
    of_references(
      program,
      if uses_bitsets {
        :bitset(bitset_solver.solve(program, :fields), :fields)
      } else {
        :hub(hub_solver.solve(program, tuning, :fields))
      },
    )
  })

  batches = Batches.new(listings)
  List.filled_by(batches.count(), batch => batches.text(listings, batch).utf8_lossy()).join("")
}

// The plain loader numbers places and targets in the order that they're printed in.
fn expected(text: Str, world: model.World) -> Text {
  program = plain_loading.load(text)
  targets = List.filled_by(program.target_names.size, n => target_label(program, Target(n)))
  var lines = ""
  for place: Place, _ in program.place_names {
    for field in program.field_names {
      label = place_label(program, place) + if field.is_empty() { "" } else { ".{field}" }
      own = world.of(label)
      if not own.is_empty() {
        lines.add("{label} -> {targets.filter(t => own.has(t)).join(" ")}\n")
      }
    }
  }

  lines
}

test "the lines of several parts are merged in order" (seed: u32, choice: u8) {
  // With so few facts for each function, they often fall into several parts.
  var source = model.random_model(seed, 200)
  source.rules.truncate(5 + Int(choice) % 40)
  text = source.file(seed)
  expect references(text, hub_solver.drawn_tuning(choice, patience: 1))
    == expected(text, source.solve())
}

test "each field has just what was stored in it by name, and follows its object" (
  seed: u32,
  fields: u32,
  choice: u8,
) {
  source = if fields % 2 == 0 {
    model.random_crowds(seed)
  } else {
    model.random_model(seed).with_fields(fields)
  }

  text = source.file(seed)
  expect references(text, hub_solver.drawn_tuning(choice, patience: 1))
    == expected(text, source.solve())
}

test "a topic that's too much for one batch is printed whole" {
  count = 1 + batch_weight.isqrt() * 3 / 2
  var text = "fn f()\n", objects = "", lines = ""
  for n in 100..100 + count {
    text.add("f: v100 = new o{n}\nf: v{n} = v100\n")
    objects.add(" o{n}")
  }

  for n in 100..100 + count { lines.add("f.v{n} ->{objects}\n") }
  expect references(text, Tuning {}) == lines
}
