import ../loading
import ../solving { every_stage }
import ./hub_solver

// Returns the facts on the route that takes Box to f.goal, which both ways of searching must find.
fn route(facts: [Str], explained: Str = "") -> List<Text> {
  text = "fn f()\n" + facts.map(fact => "f: {fact}").join("\n")
  program = loading.load(text)
  solution = hub_solver.solve(program, hub_solver.small_tuning(25, patience: 0))
  network = Network.new(program, solution.into_flows())
  box = program.find_object("Box") else panic("there's no Box")
  goal = Place(program.place_names.find("goal") else panic("there's no goal"))
  start = program.place_names.find(explained)

  var finder = Finder.new(network)
  found = finder.route(network, box, goal, every_stage, place => start == Int(place))
  expect found == Tree.new(network, box).route(network, goal, place => start == Int(place))
  found.map(crossed => "{program.facts[crossed.fact].text.trim_prefix("f: ")}")
}

test "a route through a collapsed loop names each copy" {
  expect route(["goal = c", "a = c", "c = b", "b = a", "a = new Box"])
    == ["a = new Box", "b = a", "c = b", "goal = c"]
}

test "a route goes through the heap, and starts at the right allocation" {
  expect route(["p = new Cell", "a = new Box", "*p = a", "goal = *p", "goal = new Other"])
    == ["a = new Box", "*p = a", "goal = *p"]
}

test "a route may start at a place that's already explained" {
  expect route(["a = new Box", "b = a", "c = b", "goal = c"], explained: "c") == ["goal = c"]
}

test "copies are preferred to a shorter route through a pointer" {
  facts = ["a = new Box", "p = new Cell", "*p = a", "goal = *p", "b = a", "c = b", "goal = c"]
  expect route(facts) == ["a = new Box", "b = a", "c = b", "goal = c"]
}

test "short routes through the heap don't each cost a search of all the copies" {
  var text = "fn f()\n"
  for n in 0..2000 {
    text.add("f: a{n} = new o{n}\nf: all = a{n}\nf: copy{n} = all\n")
    text.add("f: box{n} = new box{n}\nf: *box{n} = a{n}\nf: goal{n} = *box{n}\n")
    text.add("f: default = box{n}\nf: goal{n} = default\n")
  }

  program = loading.load(text)
  network = Network.new(program, hub_solver.solve(program).into_flows())
  var finder = Finder.new(network), visits = 0
  for n in 0..100 {
    object = program.find_object("o{n}") else panic("it's allocated")
    goal = Place(program.place_names.find("goal{n}") else panic("it's assigned"))
    found = finder.route(network, object, goal, every_stage, _ => {
      visits += 1
      false
    })

    expect found.size == 3
  }

  expect visits / 100 < 1000
}
