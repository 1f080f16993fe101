// How much each solver may do in one turn, before it gives up (see analysis.stet). An allowance
// counts work and not time, so the same solver wins on any machine.
import ./program { Program }

pub data Allowances { hub: HubAllowance, bitset: BitsetAllowance }

// A unit of `work` is about one member or link. A deep program takes many light rounds however it's
// solved, so the first `free_work` in each round isn't counted.
pub data HubAllowance { work: Int, free_work: Int = 8192 }

// A step is about the time to read one block of a set, and `blocks` limits how many are in memory
// at once.
pub data BitsetAllowance { rounds: Int, steps: Int, blocks: Int }

// Ordinary programs take under 40 units for each fact, so most never get to the bitset solver. Its
// first turn is some seconds and under 1 GB, or more for a very large program.
pub fn Allowances.first(program: Program) -> Allowances {
  facts = program.facts.size
  Allowances {
    hub: HubAllowance { work: 2_000_000 + 48 * facts },
    bitset: BitsetAllowance {
      rounds: 32,
      steps: 8_000_000_000 + 4000 * facts,
      blocks: 80_000_000 + 40 * facts,
    },
  }
}

const growth = 4

// Returns the allowances for the next turn, once both solvers have given up.
pub fn Allowances.next(self) -> Allowances {
  Allowances {
    hub: HubAllowance { ..@hub, work: growth * @hub.work },
    bitset: BitsetAllowance {
      rounds: growth * @bitset.rounds,
      steps: growth * @bitset.steps,
      blocks: growth * @bitset.blocks,
    },
  }
}
