import ./allowance { BitsetAllowance, HubAllowance }
import ./bitset/bitset_solver { any_model, plenty }
import ./loading
import ./program { Subject }
import ./writers

fn little(hub_work: Int, bitset: BitsetAllowance) -> Allowances {
  Allowances { hub: HubAllowance { work: hub_work, free_work: 0 }, bitset }
}

test "however little the solvers may do at first, one of them finds the model's writers" (
  seed: u32,
  kind: u8,
  hub_work: u8,
  steps: u16,
) {
  source = any_model(seed, kind)
  world = source.solve()
  text = source.file(seed)
  program = loading.load(text)
  first = BitsetAllowance { rounds: 1, steps: 1 + 16 * Int(steps), blocks: 1000 }
  solved = take_turns(program, :references, little(1 + Int(hub_work), first))
  for number in 0..program.object_count {
    for field: Field, name in program.field_names {
      found = writers.find(program, solved, Subject { object: Target(number), field })
      expect found.map(writer => "{program.functions[writer.function].name}")
        == source.writers(world, program.target_names[number], name)
    }
  }
}

test "the bitset solver gets a turn only if the hub solver gives up, and may give up too" {
  program = loading.load("fn f()\nf: p = new A\nf: q = new B\nf: *p = q\nf: p = *p")
  expect of(program) is :hub(_)
  expect take_turns(program, :references, little(1, plenty)) is :bitset(_, _)
  expect take_turns(program, :references, little(1, BitsetAllowance { ..plenty, steps: 0 }))
    is :hub(_)
}
