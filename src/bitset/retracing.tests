import ../explainer { Explainer, Picker }
import ../loading
import ../program { FactId, Subject }
import ../solving { every_stage }
import ./bitset_solver { any_model }

fn trail_of(program: Program) -> Trail { Trail.new(bitset_solver.solve(program)) }

test "each store that may change an object has a valid chain" (seed: u32, kind: u8) {
  text = any_model(seed, kind).file(seed)
  program = loading.load(text)
  trail = trail_of(program)
  last = trail.solution.sets.ids
  for number in 0..program.object_count {
    object = Target(number)
    stores = List.filled_by(program.facts.size, at => FactId(at)).filter(fact => {
      program.facts[fact].action is :store(pointer, _, _) and trail.has(last, pointer, object)
    })

    var explainer = Explainer.new(Subject { object }), picker = Picker.new()
    explainer.add(program, :bitset(copy trail), stores)
    for store in stores {
      expect explainer.explain(program, store, edit picker).is_valid(program)
    }
  }
}

// Returns the facts on the route that takes Box to f.goal.
fn route(facts: [Str], explained: Str = "") -> List<Text> {
  text = "fn f()\n" + facts.map(fact => "f: {fact}").join("\n")
  program = loading.load(text)
  box = program.find_object("Box") else panic("there's no Box")
  goal = Place(program.place_names.find("goal") else panic("there's no goal"))
  start = program.place_names.find(explained)
  found = trail_of(program).route(program, box, goal, every_stage, place => start == Int(place))
  found.map(crossed => "{program.facts[crossed.fact].text.trim_prefix("f: ")}")
}

test "a route goes through the heap, and names each copy of a loop" {
  facts = ["p = new Cell", "a = new Box", "*p = a", "b = *p", "c = b", "goal = c", "b = goal"]
  expect route(facts) == ["a = new Box", "*p = a", "b = *p", "c = b", "goal = c"]
  expect route(facts, explained: "c") == ["goal = c"]
}

test "copies are preferred to a shorter route through a pointer" {
  facts = ["a = new Box", "p = new Cell", "*p = a", "goal = *p", "b = a", "c = b", "goal = c"]
  expect route(facts) == ["a = new Box", "b = a", "c = b", "goal = c"]
}
