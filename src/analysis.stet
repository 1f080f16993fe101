// Solves a program by whichever of the two solvers can, and gives one face to their answers.
//
// The hub solver (hub/) lets a large set stand for its members, and so keeps in step with millions
// of facts. But where sets overlap in many ways, a few thousand can swamp it. The bitset solver
// (bitset/) minds that much less, but reads all of its sets in each round, and needs a round for
// each load in a row. Nothing tells beforehand which is better. So they take turns, with a larger
// allowance each time (see allowance.stet).
import ./allowance { Allowances }
import ./bitset/bitset_solver { BitsetSolution }
import ./bitset/pool
import ./evidence { Evidence }
import ./hub/hub_solver { HubSolution }
import ./hub/hub_targets { HubTargets }
import ./hub/ports { NodeId }
import ./program { Field, Place, Program, Target, any_field }
import ./rules { is_derivable_in }
import ./solving { Cell, Detail, Span }
import ./targets { Targets }

pub type Analysis = hub(HubSolution) | bitset(BitsetSolution, Detail)

// Names one of an analysis's sets, which many places may share. It's the number of a node for the
// hub solver, and of a set in the pool for the bitset solver.
pub type SetKey = distinct u32

pub fn of(program: Program, detail: Detail = :references) -> Analysis uses nothing {
  // A place points to just what can be derived for it, whichever solver gets there.
  claim result.is_exact(program) and result.detail() == detail

  take_turns(program, detail, Allowances.first(program))
}

fn take_turns(program: Program, detail: Detail, first: Allowances) -> Analysis {
  claim result.is_exact(program) and result.detail() == detail

  var allowances = first
  loop {
    if hub_solver.attempt(program, detail, allowances.hub) is some(solution) {
      return :hub(solution)
    }

    if bitset_solver.attempt(program, detail, allowances.bitset) is some(solution) {
      return :bitset(solution, detail)
    }

    allowances = allowances.next()
  }
}

pub fn Analysis.detail(self) -> Detail {
  match self {
    :hub(solution) => solution.detail
    :bitset(_, detail) => detail
  }
}

// Each variable points to just what can be derived for it, and so does each field and each object's
// contents, if those were asked for.
pub spec fn Analysis.is_exact(self, program: Program) -> Bool {
  every place: Place {
    every field: Field {
      every target: Target {
        if program.has(place) and @detail().keeps(program, place, field) {
          (@key_with(program, place, field) is some(key) and @holds(key, target))
            == is_derivable_in(program, place, field, target)
        }
      }
    }
  }
}

pub spec fn Analysis.key_with(self, program: Program, place: Place, field: Field) -> SetKey? {
  match self {
    :hub(solution) => SetKey(u32(try solution.layout.nodes.node_with(place, field)))
    :bitset(solution, _) => SetKey(solution.set_for(program, place, field))
  }
}

pub spec fn Analysis.holds(self, key: SetKey, target: Target) -> Bool {
  match self {
    :hub(solution) => solution.holds(NodeId(u32(key)), target)
    :bitset(solution, _) => solution.sets.pool.has(u32(key), u32(target))
  }
}

pub inline fn Analysis.key_for(
  self,
  program: Program,
  place: Place,
  field: Field = any_field,
) -> SetKey {
  require program.has(place)
  proved require @detail().keeps(program, place, field)
  claim result == @key_with(program, place, field)

  match self {
    :hub(solution) => SetKey(u32(solution.node_for(program, place, field)))
    :bitset(solution, _) => SetKey(solution.set_for(program, place, field))
  }
}

pub fn Analysis.key_count(self) -> Size {
  match self {
    :hub(solution) => solution.layout.nodes.count()
    :bitset(solution, _) => solution.sets.pool.size()
  }
}

pub inline fn Analysis.is_empty(self, key: SetKey) -> Bool {
  claim every target: Target { not (result and @holds(key, target)) }

  match self {
    :hub(solution) => solution.members(NodeId(u32(key))).count == 0
    :bitset(_, _) => u32(key) == pool.empty
  }
}

pub fn Analysis.cells_in_order(self, program: Program) -> List<Cell> {
  claim every cell: Cell {
    every target: Target {
      if cell.field != any_field
          and @key_with(program, cell.contents, cell.field) is some(key)
          and @holds(key, target) {
        result.has(cell)
      }
    }
  }

  match self {
    :hub(solution) => solution.layout.nodes.cells_in_order()
    :bitset(solution, _) => solution.cells.keys().sorted_by(cell => (cell.contents, cell.field))
  }
}

pub fn Analysis.targets(self, keys: [SetKey], wanted: Span) -> Targets {
  // Set n has just the wanted targets of keys[n].
  claim every set, key in keys {
    every target: Target {
      result.has(set, target) == (wanted.has(target) and @holds(key, target))
    }
  }

  match self {
    :hub(solution) => :hub(HubTargets.new(solution, keys.map(key => NodeId(u32(key))), wanted))
    :bitset(solution, _) => {
      sets = List.filled_by(keys.size, at => {
        solution.sets.pool.at(u32(keys[at])).within(wanted.first, wanted.end)
      })

      counts = sets.map(set => set.count())
      :bitset(sets, counts)
    }
  }
}

// Frees what explanations don't need.
pub fn Analysis.into_evidence(take self) -> Evidence {
  match take self {
    :hub(solution) => :hub(solution.into_flows())
    :bitset(solution, _) => :bitset(solution)
  }
}
