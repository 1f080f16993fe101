import ../loading
import ../naming { place_named }
import ../solving { every_stage }
import ./hub_solver

test "short routes through the heap don't each cost a search of all the copies" {
  var text = "fn f()\n"
  for n in 0..2000 {
    text.add("f: a{n} = new o{n}\nf: all = a{n}\nf: copy{n} = all\n")
    text.add("f: box{n} = new box{n}\nf: *box{n} = a{n}\nf: goal{n} = *box{n}\n")
    text.add("f: default = box{n}\nf: goal{n} = default\n")
  }

  program = loading.load(text)
  network = Network.new(program, hub_solver.solve(program).into_flows())
  var finder = Finder.new(network), visits = 0
  for n in 0..100 {
    object = program.find_object("o{n}") else panic("it's allocated")
    goal = place_named(program, "goal{n}")
    found = finder.route(network, object, goal, every_stage, _ => {
      visits += 1
      false
    })

    expect found.size == 3
  }

  expect visits / 100 < 1000
}
