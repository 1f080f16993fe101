import ./bitset/bitset_solver
import ./hub/hub_solver
import ./hub/layout { Tuning }
import ./loading
import ./naming { place_named }

// The places are dealt out one at a time to two shards, and each loop is collapsed at once.
const scattered = Tuning { shard_bits: 1, stripe_bits: 0, patience: 0 }

// Returns the facts on the route that takes Box to f.goal, which both ways of searching must find.
// A test that calls this runs once for each solver.
fn route(facts: [Str], explained: Str = "") -> List<Text> {
  text = loading.file_of_f(facts)
  program = loading.load(text)
  found: Evidence = if each("hub", "bitset") == "hub" {
    :hub(hub_solver.solve(program, scattered).into_flows())
  } else {
    :bitset(bitset_solver.solve(program))
  }

  box = program.find_object("Box") else panic("there's no Box")
  goal = PointsTo { place: place_named(program, "goal"), target: box }
  start = program.place_names.find(explained)

  atlas = Atlas.new(program, found, box)
  var tracer = Tracer.new(atlas)
  way = tracer.pointer_route(program, goal, every_stage, place => start == Int(place))
  expect way == tracer.object_route(program, goal, place => start == Int(place))
  way.map(crossed => "{program.facts[crossed.fact].text.trim_prefix("f: ")}")
}

test "a route through a collapsed loop names each copy" {
  expect route(["goal = c", "a = c", "c = b", "b = a", "a = new Box"])
    == ["a = new Box", "b = a", "c = b", "goal = c"]
}

test "a route goes through the heap, and starts at the right allocation" {
  expect route(["p = new Cell", "a = new Box", "*p = a", "goal = *p", "goal = new Other"])
    == ["a = new Box", "*p = a", "goal = *p"]
}

test "a route may start at a place that's already explained" {
  expect route(["a = new Box", "b = a", "c = b", "goal = c"], explained: "c") == ["goal = c"]
}

test "copies are preferred to a shorter route through a pointer" {
  facts = ["a = new Box", "p = new Cell", "*p = a", "goal = *p", "b = a", "c = b", "goal = c"]
  expect route(facts) == ["a = new Box", "b = a", "c = b", "goal = c"]
}

test "a route goes through the heap, and names each copy of a loop" {
  facts = ["p = new Cell", "a = new Box", "*p = a", "b = *p", "c = b", "goal = c", "b = goal"]
  expect route(facts) == ["a = new Box", "*p = a", "b = *p", "c = b", "goal = c"]
  expect route(facts, explained: "c") == ["goal = c"]
}
