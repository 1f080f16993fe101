// Andersen's analysis in the slow and obvious way, and random programs to try it on. It works on
// names, and shares no code with the real one.
import random

pub type Rule =
  | allocate(to: Text, object: Text)
  | address(to: Text, function: Text)
  | assign(to: Text, from: Text)
  | load(to: Text, pointer: Text)
  | store(pointer: Text, from: Text)
  | load_field(to: Text, pointer: Text, field: Text)
  | store_field(pointer: Text, field: Text, from: Text)
  | call(to: Text?, function: Text, arguments: List<Text>)
  | call_through(to: Text?, pointer: Text, arguments: List<Text>)

// Each rule is paired with the function that it's in.
pub data Model { parameters: Map<Text, List<Text>>, rules: List<(Text, Rule)> }

// What each reference may point to, under the names that the command prints.
pub type World { targets: Map<Text, Set<Text>>, fields: Set<Text> }

// The same seed gives the same program. Some are sparse, and in some nearly everything is one loop.
pub fn random_model(seed: u32, max_rules: Int = 90) -> Model {
  var rng = random.new(seed), model = Model { parameters: Map(), rules: [] }
  function_count = 1 + rng.below(max_rules / 20)
  object_count = 1 + rng.below(max_rules / 6)
  variable_count = 3 + rng.below(7)
  for n in 0..function_count {
    model.parameters["f{n}"] = List.filled_by(rng.below(4), position => "v{position}")
  }

  for _ in 0..rng.below(max_rules) {
    a = random_variable(edit rng, variable_count)
    b = random_variable(edit rng, variable_count)
    function = "f{rng.below(function_count)}"
    to: Text? = if rng.chance(0.7) { a } else { none }
    arguments = List.filled_by(rng.below(4), _ => random_variable(edit rng, variable_count))
    rule: Rule = match rng.below(18) {
      0..=3 => :allocate(a, "o{rng.below(object_count)}")
      4 | 5 => :address(a, function)
      6..=8 => :assign(a, b)
      9 => :assign("return", b)
      10 | 11 => :load(a, b)
      12..=14 => :store(a, b)
      15 => :call(to, function, arguments)
      else => :call_through(to, b, arguments)
    }

    model.rules.push(("f{rng.below(function_count)}", rule))
  }

  model
}

// A structure that may have loops and loose parts, and functions that walk it from a few starts.
pub fn random_walks(seed: u32) -> Model {
  var rng = random.new(seed), model = Model { parameters: Map(), rules: [] }
  (link_count, start_count) = (3 + rng.below(10), 1 + rng.below(3))
  model.parameters["main"] = []
  for n in 0..link_count {
    model.rules.push(("main", :allocate("@g{n}", "o{n}")))
    model.rules.push(("main", :store("@g{rng.below(n + 1)}", "@g{rng.below(link_count)}")))
  }

  for n in 0..2 + rng.below(14) {
    walker = "walk{n}"
    model.parameters[walker] = ["p"]
    model.rules.push(("main", :call(none, walker, ["@g{rng.below(start_count)}"])))
    var rules: List<Rule> = match rng.below(4) {
      0 => [:load("p", "p")]
      1 => [:load("q", "p"), :assign("p", "q")]
      2 => [:load("q", "p"), :call(none, walker, ["q"])]
      else => [:load("q", "p"), :load("r", "q")]  // This one stops after two links.
    }

    names: List<Text> = ["p", "p", "q", "q", "r", "@g{rng.below(link_count)}"]
    while rng.chance(0.4) {
      (a, b) = (names[rng.below(names.size)], names[rng.below(names.size)])
      rules.push(match rng.below(8) {
        0 => :allocate(a, "own{n}")
        1 => :address(a, walker)
        2 | 3 => :assign(a, b)
        4 => :load(a, b)
        5 => :store(a, b)
        6 => :store(a, "nothing")
        else => :call_through(none, a, [b])
      })
    }

    for rule in rules { model.rules.push((walker, rule)) }
  }

  model
}

// Some pointers that each have a few of the objects, or all of another's, and use many fields.
pub fn random_crowds(seed: u32) -> Model {
  var rng = random.new(seed), rules = List<Rule>()
  (objects, pointers, fields) = (2 + rng.below(20), 2 + rng.below(8), 1 + rng.below(10))
  for n in 0..pointers {
    for _ in 0..rng.below(objects) { rules.push(:allocate("p{n}", "o{rng.below(objects)}")) }
    if rng.chance(0.4) { rules.push(:assign("p{n}", "p{rng.below(pointers)}")) }
    for k in 0..rng.below(8) {
      (own, field) = ("v{n}_{k}", "a{rng.below(fields)}")
      rules.extend(match rng.below(16) {
        0..=5 => [Rule.allocate(own, "w{n}_{k}"), :store_field("p{n}", field, own)]
        6..=11 => [Rule.load_field(own, "p{n}", field), :store(own, "0")]
        12 => [Rule.allocate(own, "w{n}_{k}"), :store("p{n}", own)]
        13 => [Rule.load(own, "p{n}"), :store(own, "0")]
        else => [Rule.load_field(own, "p{n}", field), :assign("p{rng.below(pointers)}", own)]
      })
    }
  }

  Model { parameters: Map.of_pairs([("f", [])]), rules: rules.map(rule => ("f", rule)) }
}

const field_names = ["a", "new", "b", "@g0", "return", "o0", "c", "d", "e", "f0", "g", "h"]

// Gives a field to most or all of the loads and stores. There may be one name, or many.
pub fn Model.with_fields(take self, seed: u32) -> Model {
  var rng = random.new(seed)
  (count, share) = ([1, 2, 2, 3, 4, 12][rng.below(6)], [0.5, 0.8, 1.0][rng.below(3)])
  var rules = List<(Text, Rule)>()
  for (function, rule) in @rules {
    if rule is not :load(_, _) | :store(_, _) or not rng.chance(share) {
      rules.push((function, rule))
      continue
    }

    for _ in 0..1 + rng.below(2) {
      field = field_names[rng.below(count)]
      if rule is :load(to, pointer) { rules.push((function, :load_field(to, pointer, field))) }
      if rule is :store(pointer, from) {
        rules.push((function, :store_field(pointer, field, from)))
      }
    }
  }

  Model { parameters: take @parameters, rules }
}

// Returns the names of the fields that are loaded or stored.
pub fn Model.fields(self) -> Set<Text> {
  var names = Set<Text>()
  for (_, rule) in @rules {
    if rule is :load_field(_, _, name) | :store_field(_, name, _) { names.add(name) }
  }

  names
}

fn random_variable(edit rng: random.Rng, count: Int) -> Text {
  if rng.chance(0.1) { "@g{rng.below(count)}" } else { "v{rng.below(count)}" }
}

// Returns the facts file, in an order that the seed picks.
pub fn Model.file(self, seed: u32) -> Text {
  var lines = @parameters.map((function, names) => "fn {function}({names.join(", ")})")
  for (function, rule) in @rules { lines.push("{function}: {rule.code()}") }
  var rng = random.new(seed)
  rng.shuffle(edit lines)
  lines.join("\n")
}

fn Rule.code(self) -> Text {
  match self {
    :allocate(to, object) => "{to} = new {object}"
    :address(to, function) => "{to} = &{function}"
    :assign("return", from) => "return {from}"
    :assign(to, from) => "{to} = {from}"
    :load(to, pointer) => "{to} = *{pointer}"
    :store(pointer, from) => "*{pointer} = {from}"
    :load_field(to, pointer, field) => "{to} = {pointer}->{field}"
    :store_field(pointer, field, from) => "{pointer}->{field} = {from}"
    :call(to, function, arguments) => call_code(to, function, arguments)
    :call_through(to, pointer, arguments) => call_code(to, "(*{pointer})", arguments)
  }
}

fn call_code(to: Text?, callee: Str, arguments: [Text]) -> Text {
  call = "{callee}({arguments.join(", ")})"
  if to is some(name) { "{name} = {call}" } else { call }
}

// Applies every rule until none adds anything.
pub fn Model.solve(self) -> World {
  var world = World { targets: Map(), fields: @fields() }
  loop {
    before = copy world
    for (function, rule) in @rules { @apply(edit world, function, rule) }
    if world == before { return world }
  }
}

fn Model.apply(self, edit world: World, owner: Str, rule: Rule) {
  match rule {
    :allocate(to, object) => world.add(full_name(owner, to), object)
    :address(to, function) => world.add(full_name(owner, to), "{function}()")
    :assign(to, from) => world.include(full_name(owner, to), full_name(owner, from))
    :load(to, pointer) => for object in world.objects(full_name(owner, pointer)) {
      world.include(full_name(owner, to), "*{object}")
      for field in world.fields.keys() { world.include(full_name(owner, to), "*{object}.{field}") }
    }
    :load_field(to, pointer, field) => for object in world.objects(full_name(owner, pointer)) {
      world.include(full_name(owner, to), "*{object}.{field}")
      world.include(full_name(owner, to), "*{object}")
    }
    :store_field(pointer, field, from) => for object in world.objects(full_name(owner, pointer)) {
      world.include("*{object}.{field}", full_name(owner, from))
    }
    :store(pointer, from) => for object in world.objects(full_name(owner, pointer)) {
      world.include("*{object}", full_name(owner, from))
    }
    :call(to, function, arguments) => {
      if to is some(name) { world.include(full_name(owner, name), "{function}.return") }
      for position, parameter in @parameters[function] {
        argument = arguments.get(position) else break
        world.include(full_name(function, parameter), full_name(owner, argument))
      }
    }
    :call_through(to, pointer, arguments) => for target in world.of(full_name(owner, pointer)) {
      function = target.strip_suffix("()") else continue
      @apply(edit world, owner, :call(to, function, arguments))
    }
  }
}

// Returns the functions with a store through a reference that may point to the object, sorted.
// If a field is given, a store to another doesn't count.
pub fn Model.writers(self, world: World, object: Str, field: Str = "") -> List<Text> {
  @parameters.keys().sorted().filter(function => @rules.any(((owner, rule)) => {
    owner == function
      and not (rule is :store_field(_, other, _) and field != "" and other != field)
      and rule is :store(pointer, _) | :store_field(pointer, _, _)
      and world.of(full_name(owner, pointer)).has(object)
  }))
}

// Returns the program without the facts of the functions that begin with any of the prefixes.
pub fn Model.without(self, prefixes: [Text]) -> Model {
  rules = @rules.filter(((owner, _)) => not prefixes.any(prefix => owner.starts_with(prefix)))
  Model { parameters: @parameters, rules }
}

fn full_name(function: Str, variable: Str) -> Text {
  if variable.starts_with("@") { variable } else { "{function}.{variable}" }
}

// Returns what a reference may point to, sorted.
pub fn World.of(self, reference: Str) -> List<Text> {
  targets = @targets.get(reference) else return []
  targets.keys().sorted()
}

fn World.objects(self, reference: Str) -> List<Text> {
  @of(reference).filter(target => not target.ends_with("()"))
}

fn World.add(edit self, reference: Str, target: Str) {
  @targets.get_or_insert(reference, Set()).add(target)
}

fn World.include(edit self, to: Str, from: Str) {
  for target in @of(from) { @add(to, target) }
}

test "the model follows a function through the heap to its call" {
  rules: List<Rule> = [
    :call_through("r", "g", ["box"]),
    :load("g", "box"),
    :store("box", "h"),
    :address("h", "f"),
    :allocate("box", "Box"),
    :assign("return", "a"),
  ]
  var model = Model { parameters: Map(), rules: rules.map(rule => ("f", rule)) }
  model.parameters["f"] = ["a"]
  world = model.solve()
  expect world.of("*Box") == ["f()"] and world.of("f.r") == ["Box"] and world.of("f.h") == ["f()"]
}
