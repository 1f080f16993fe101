import ../loading
import ../naming { place_named }
import ./hub_solver

// Two pointers share half of their 100 objects. One stores to 50 fields, and the other loads them.
fn two_crowds() -> Text {
  var text = "fn f()\nf: value = new Value\n"
  for n in 0..100 { text.add("f: p = new o{n}\nf: q = new o{n + 50}\n") }
  for n in 0..50 { text.add("f: p->a{n} = value\nf: x{n} = q->a{n}\n") }
  text
}

fn cell_count(solution: HubSolution) -> Int { solution.layout.nodes.cells_in_order().size }

test "crowds need cells in only a few of their objects" {
  text = two_crowds()
  program = loading.load(text)
  solution = hub_solver.solve(program)
  x = place_named(program, "x7")
  value = program.find_object("Value") else panic("there's no Value")
  expect solution.has_member(solution.node_for(program, x), value)
  expect census(program, solution).map(crowd => crowd.stand_ins.size) == [1, 2]
  expect cell_count(solution) <= 3 * 51
}

test "every field that's stored to has a cell, if fields are asked for" {
  text = two_crowds()
  expect cell_count(hub_solver.solve(loading.load(text), detail: :fields)) == 100 * 51 + 50
}

test "a walk through a crowd doesn't need a census for each step" {
  var text = "fn f()\nf: p = n0\nf: p = p->next\n"
  for n in 0..300 {
    text.add("f: n{n} = new o{n}\nf: n{n}->next = n{n + 1}\nf: x{n} = p->a{n}\n")
  }

  // Each census adds at least one to this.
  expect hub_solver.solve(loading.load(text)).layout.eager_links < 8
}

test "a crowd that's passed on doesn't make a crowd of each function that gets it" {
  var text = "fn main()\nmain: g0(app)\n"
  for n in 0..each(3..=9) { text.add("main: app = new App{n}\n") }
  for n in 0..20 {
    text.add("fn g{n}(app)\ng{n}: app = 0\n")
    if n > 0 { text.add("g{n - 1}: g{n}(app)\n") }
    for k in 0..5 { text.add("g{n}: x{k} = app->a{n}_{k}\n") }
  }

  program = loading.load(text)
  expect census(program, hub_solver.solve(program)).size == 1
}
