import ./loading
import ./naming { place_label }
import ./program { Target }

// This uses every kind of fact to get Box to the store on its last line.
const sample = """
  fn f()
  fn id(x)
  fn set(y)
  f: a = new Box
  f: cell = new Cell
  f: *cell = a
  f: b = *cell
  f: c = id(b)
  id: return x
  f: hook = &set
  f: (*hook)(c)
  set: *y = 0
  """

fn by_hand(program: Program) -> Chain {
  rows: List<(Str, Str, Int, Int?, Int?)> = [
    ("a", "Box", 4, none, none),
    ("cell", "Cell", 5, none, none),
    ("Cell", "Box", 6, 0, 1),
    ("b", "Box", 7, 2, 1),
    ("x", "Box", 8, 3, none),
    ("id.return", "Box", 9, 4, none),
    ("c", "Box", 8, 5, none),
    ("hook", "set", 10, none, none),
    ("y", "Box", 11, 6, 7),
  ]
  steps = rows.map(((place, target, line, source, pointer)) => Step {
    conclusion: PointsTo {
      place: place_named(program, place),
      target: target_named(program, target),
    },
    fact: fact_on(program, line),
    source,
    pointer,
  })

  Chain {
    steps,
    store: fact_on(program, 12),
    subject: Subject { object: target_named(program, "Box") },
  }
}

fn place_named(program: Program, label: Str) -> Place {
  for place: Place, name in program.place_names {
    if name == label or place_label(program, place) == label { return place }
  }

  panic("no such place")
}

fn target_named(program: Program, name: Str) -> Target {
  Target(program.target_names.find(name) else panic("no such target"))
}

fn fact_on(program: Program, line: Int) -> FactId {
  FactId(program.facts.find_where(fact => fact.line_number == line) else panic("no such line"))
}

test "a right chain passes" {
  program = loading.load(sample)
  expect by_hand(program).is_valid(program)
}

test "any change to any one part of a step is caught" {
  program = loading.load(sample)
  right = by_hand(program)
  for at, step in right.steps {
    for n in 0..20 {
      for wrong in [
        Step { ..step, conclusion: PointsTo { ..step.conclusion, place: Place(n) } },
        Step { ..step, conclusion: PointsTo { ..step.conclusion, target: Target(n) } },
        Step { ..step, fact: FactId(n) },
        Step { ..step, source: n - 1 },
        Step { ..step, source: none },
        Step { ..step, pointer: n - 1 },
        Step { ..step, pointer: none },
      ] {
        var changed = copy right
        changed.steps[at] = wrong
        expect changed.is_valid(program) == (wrong == step)
      }
    }
  }
}

test "a chain has to end at its own store and object" {
  program = loading.load(sample)
  right = by_hand(program)
  expect not Chain { ..right, store: fact_on(program, 6) }.is_valid(program)
  expect not Chain { ..right, store: fact_on(program, 11) }.is_valid(program)
  expect not Chain { ..right, subject: Subject { object: target_named(program, "Cell") } }.is_valid(
    program
  )
  expect not Chain { ..right, steps: [] }.is_valid(program)
}

test "a chain's store has to be one that may be to its field" {
  (store, is_valid) = each(("*y", true), ("y->size", true), ("y->count", false))
  text = sample.replace("*y", store)
  var program = loading.load(text)
  right = by_hand(program)
  subject = Subject { ..right.subject, field: program.number_field("size") }
  expect right.is_valid(program) and Chain { ..right, subject }.is_valid(program) == is_valid
}

test "a step takes from just the field that was stored to, and only if its load may be of that" {
  (store, load) = (each("*cell", "cell->x", "cell->y"), each("*cell", "cell->x", "cell->y"))
  text = sample.replace("*cell = a", "{store} = a").replace("b = *cell", "b = {load}")
  program = loading.load(text)
  for at in 0..9 {
    for field: Field, name in program.field_names {
      var changed = by_hand(program)
      changed.steps[at].conclusion.field = field
      is_stored_there = if store == "*cell" {
        name == ""
      } else {
        at == 2 and store == "cell->{name}"
      }

      expect changed.is_valid(program)
        == (is_stored_there and (store == load or store == "*cell" or load == "*cell"))
    }
  }
}
