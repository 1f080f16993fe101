// What the answers have to say, byte for byte. None of this runs. The code in blocks.stet and
// listing.stet prepares and shares pieces of text, and is proved to give the same bytes.
import ./chain { Chain, Step }
import ./program { FactId, Program, Target }
import ./writers { Writer }

pub const conclusion_width = 40

// As many of the writers as there are chains.
pub spec fn of_writers(program: Program, chains: [Chain], found: [Writer]) -> [u8] {
  chain = chains.last() else return []
  writer = found.get(chains.size - 1) else return []
  of_writers(program, chains[..chains.size - 1], found)
    + of_writer(program, chain, writer.stores[min(1, writer.stores.size)..])
}

// A writer's name, the chain for its first store, and its other stores.
pub spec fn of_writer(program: Program, chain: Chain, other_stores: [FactId]) -> [u8] {
  heading(program, chain.store)
    + of_steps(program, chain.steps, chain.steps.size)
    + ending(program, chain)
    + other_stores.flat_map(store => of_other_store(program, store))
}

pub spec fn heading(program: Program, store: FactId) -> [u8] {
  fact = program.facts.get(Int(store)) else return []
  function = program.functions.get(Int(fact.function)) else return []
  ['\n'] + function.name.bytes + ['\n']
}

// The lines of the first `count` steps.
pub spec fn of_steps(program: Program, steps: [Step], count: Int) -> [u8] {
  decreases count

  if not 0 < count <= steps.size { return [] }
  of_steps(program, steps, count - 1) + of_step(program, count, steps[count - 1])
}

pub spec fn of_step(program: Program, number: Int, step: Step) -> [u8] {
  opaque
  left = signed_decimal(number) + ". ".bytes + conclusion(program, step)
  "  ".bytes
    + left
    + repeated_byte(' ', conclusion_width - left.size)
    + premises(step)
    + citation(program, step.fact)
}

pub spec fn conclusion(program: Program, step: Step) -> [u8] {
  fact = program.facts.get(Int(step.fact)) else return []
  program.place_words(step.conclusion.place, fact.function)
    + program.field_words(step.conclusion.field)
    + " -> ".bytes
    + program.target_words(step.conclusion.target)
}

// Steps are numbered from 1 when they're printed.
pub spec fn premises(step: Step) -> [u8] {
  source = step.source else return " by ".bytes
  first = " by ".bytes + signed_decimal(source + 1)
  pointer = step.pointer else return first + " and ".bytes
  first + ", ".bytes + signed_decimal(pointer + 1) + " and ".bytes
}

pub spec fn ending(program: Program, chain: Chain) -> [u8] {
  "  So it may change ".bytes
    + program.target_words(chain.subject.object)
    + program.field_words(chain.subject.field)
    + " at ".bytes
    + citation(program, chain.store)
}

pub spec fn of_other_store(program: Program, store: FactId) -> [u8] {
  "  And at ".bytes + citation(program, store)
}

pub spec fn citation(program: Program, id: FactId) -> [u8] {
  fact = program.facts.get(Int(id)) else return []
  fact.citation() + ['\n']
}

// The rest of a line of `points-to` or `calls`, after its reference or its call.
pub spec fn of_targets(program: Program, targets: [u32]) -> [u8] {
  names = target_names(program, targets)
  " ->".bytes + (if names.is_empty() { " nothing".bytes } else { names }) + ['\n']
}

pub spec fn target_names(program: Program, targets: [u32]) -> [u8] {
  targets.flat_map(number => [' '] + program.target_words(Target(number)))
}
