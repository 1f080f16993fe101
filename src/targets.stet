// Some sets of targets, in a form that outlives the solution that they came from.
import ./hub/hub_targets { HubTargets }
import ./program { Target }
import ./sparse_set { SparseSet }

// `counts` has the size of each set.
pub type Targets = hub(HubTargets) | bitset(sets: List<SparseSet>, counts: List<Int>)

pub spec fn Targets.has(self, set: Int, target: Target) -> Bool {
  match self {
    :hub(targets) => targets.has(set, target)
    :bitset(sets, _) => sets.get(set) is some(own) and own.has(u32(target))
  }
}

// Returns 0 only for an empty set.
pub fn Targets.count_at_most(self, set: Int) -> Int {
  match self {
    :hub(targets) => targets.count_at_most(set)
    :bitset(_, counts) => counts[set]
  }
}

// Replaces `union` with a set's targets.
pub fn Targets.spell_out(self, set: Int, edit union: SparseSet) {
  claim every target: Target { union.has(u32(target)) == @has(set, target) }

  match self {
    :hub(targets) => targets.spell_out(set, edit union)
    :bitset(sets, _) => {
      union.clear()
      union.add_all(sets[set].blocks)
    }
  }
}
