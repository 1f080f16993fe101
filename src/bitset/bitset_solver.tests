import ../loading
import ../model
import ../naming { place_label, target_label }

pub const plenty = BitsetAllowance { rounds: 1000, steps: 1 << 40, blocks: 1 << 30 }

pub fn solve(program: Program, detail: Detail = :references) -> BitsetSolution {
  attempt(program, detail, plenty) else panic("there's plenty")
}

// Draws from each of the model's kinds of program, with or without fields.
pub fn any_model(seed: u32, kind: u8) -> model.Model {
  source = match kind % 4 {
    0 => model.random_walks(seed)
    1 => model.random_crowds(seed)
    else => model.random_model(seed, 60 + kind)
  }

  if kind / 4 % 2 == 0 { source } else { source.with_fields(seed) }
}

test "the bitset solver agrees with the model on each reference and field" (seed: u32, kind: u8) {
  source = any_model(seed, kind)
  world = source.solve()
  text = source.file(seed)
  program = loading.load(text)
  detail = each(Detail.all)
  solution = solve(program, detail)
  for place: Place, _ in program.place_names {
    for field: Field, name in program.field_names {
      if not detail.keeps(program, place, field) { continue }
      found = solution.sets.pool.at(solution.set_for(program, place, field)).list()
      expect found.map(target => target_label(program, Target(target))).sorted()
        == world.of(place_label(program, place) + if name == "" { "" } else { ".{name}" })
    }
  }
}

test "the bitset solver gives up if any part of its allowance is too small" {
  program = loading.load("fn f()\nf: p = new A\nf: q = new B\nf: *p = q\nf: p = *p")
  expect attempt(program, :references, BitsetAllowance { ..plenty, rounds: 3 }) is not none
  little = each(
    BitsetAllowance { ..plenty, rounds: 1 },
    BitsetAllowance { ..plenty, steps: 100 },
    BitsetAllowance { ..plenty, blocks: 3 },
  )
  expect attempt(program, :references, little) is none
}
