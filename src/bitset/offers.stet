// Says what can be got through a pointer, given what was offered through others, without keeping
// anything for each object.
//
// An offer is some values and the pointer that they're stored through, and it's for each pointer
// that shares a target with that one. Offers are the leaves of a tree, whose forks sum them up. So
// a pointer takes a whole branch at once if it has a target that all of those share, and passes by
// a branch that it shares none with.
import ../sparse_set { Block, SparseSet }

// Each of `values` is offered through each of `common`. A fork has the rest in its two halves.
pub type Offers { common: Probe, others: Probe, values: SparseSet, halves: List<Offers> }
  claim are_within(@halves, @others, @values)

// Whether the value is offered through a pointer to that target.
pub spec fn Offers.has(self, via: u32, value: u32) -> Bool {
  (@common.set.has(via) and @values.has(value)) or any half in @halves { half.has(via, value) }
}

spec fn are_within(halves: [Offers], targets: Probe, values: SparseSet) -> Bool {
  every half in halves {
    every number: u32 {
      (if half.common.set.has(number) or half.others.set.has(number) { targets.set.has(number) })
        and (if half.values.has(number) { values.has(number) })
    }
  }
}

proof fn Offers.sums_up_its_halves(self) {
  claim @is_summed_up()

  prove every half in @halves { half.is_summed_up() } by { half.sums_up_its_halves() }
}

spec fn Offers.is_summed_up(self) -> Bool {
  every via: u32 {
    every value: u32 {
      if @has(via, value) {
        (@common.set.has(via) or @others.set.has(via)) and @values.has(value)
      }
    }
  }
}

pub spec fn Offers.reach(self, pointer: SparseSet, value: u32) -> Bool {
  any via: u32 { pointer.has(via) and @has(via, value) }
}

pub fn Offers.one(take pointer: SparseSet, take values: SparseSet) -> Offers {
  claim every via: u32 {
    every value: u32 {
      result.has(via, value) == (pointer.has(via) and values.has(value))
    }
  }

  Offers { common: Probe.new(pointer), others: Probe.new(SparseSet.new()), values, halves: [] }
}

pub fn Offers.all(take leaves: List<Offers>) -> Offers {
  claim has_just(result, leaves)

  // Pointers that begin alike tend to have much in common.
  leaves.sort_with((a, b) => a.common.set.blocks < b.common.set.blocks)
  tree_of(leaves)
}

pub spec fn has_just(whole: Offers, parts: [Offers]) -> Bool {
  every via: u32 {
    every value: u32 {
      whole.has(via, value) == any part in parts { part.has(via, value) }
    }
  }
}

fn tree_of(take leaves: List<Offers>) -> Offers {
  claim has_just(result, leaves)

  if leaves.size <= 1 {
    return leaves.pop() else Offers.one(SparseSet.new(), SparseSet.new())
  }

  later = leaves.split_off(leaves.size / 2)
  fork(tree_of(leaves), tree_of(later))
}

fn fork(take a: Offers, take b: Offers) -> Offers {
  claim every via: u32 {
    every value: u32 {
      result.has(via, value) == (a.has(via, value) or b.has(via, value))
    }
  }

  var others = a.targets(), values = copy a.values
  others.add_all(b.common.set.blocks)
  others.add_all(b.others.set.blocks)
  values.add_all(b.values.blocks)
  common = Probe.new(a.common.set.common(b.common.set))
  Offers { common, others: Probe.new(others), values, halves: [a, b] }
}

// Returns the targets that anything is offered through.
pub fn Offers.targets(self) -> SparseSet {
  claim every via: u32 {
    result.has(via) == (@common.set.has(via) or @others.set.has(via))
  }

  claim every via: u32 {
    every value: u32 {
      if @has(via, value) { result.has(via) }
    }
  }

  proof @sums_up_its_halves()
  var all = copy @others.set
  all.add_all(@common.set.blocks)
  all
}

// `work` is about how many blocks were read to find the values.
pub data Taken { values: SparseSet, work: Int }

pub fn Offers.take_through(self, take pointer: SparseSet) -> Taken {
  claim every value: u32 { result.values.has(value) == @reach(pointer, value) }

  var taken = Taken { values: SparseSet.new(), work: pointer.blocks.size }
  @add_to(Probe { words: words_of(pointer), set: pointer }, edit taken)
  taken
}

// A visit to a branch costs about as much as reading this many blocks.
const visit_work = 32

fn Offers.add_to(self, pointer: Probe, edit taken: Taken) {
  proved require are_words_of(pointer.words, pointer.set)
  claim every value: u32 {
    taken.values.has(value) == ((old taken).values.has(value) or @reach(pointer.set, value))
  }

  proof @sums_up_its_halves()
  taken.work += visit_work
  if pointer.meets(@common, edit taken.work) {
    taken.values.add_all(@values.blocks)
    taken.work += 4 * @values.blocks.size
  } else if pointer.meets(@others, edit taken.work) {
    for done, half in @halves {
      invariant every value: u32 {
        taken.values.has(value)
          == ((old taken).values.has(value)
            or any earlier in @halves[..done] { earlier.reach(pointer.set, value) })
      }

      half.add_to(pointer, edit taken)
    }
  }
}

// A set that's quick to compare with others. `words` has it again as a plain bit set, or is empty.
type Probe { set: SparseSet, words: List<u32> }
  claim @words.is_empty() or are_words_of(@words, @set)

spec fn is_set(words: [u32], number: u32) -> Bool {
  words.get(number >> 5) is some(bits) and Block { index: number >> 5, bits }.has(number)
}

spec fn are_words_of(words: [u32], set: SparseSet) -> Bool {
  every number: u32 { is_set(words, number) == set.has(number) }
}

// A set gets its words only if they don't take much more room than its blocks.
fn Probe.new(take set: SparseSet) -> Probe {
  claim result.set == set

  is_dense = set.blocks.last() is some(last) and last.index < 8 * set.blocks.size
  Probe { words: if is_dense { words_of(set) } else { [] }, set }
}

fn words_of(set: SparseSet) -> List<u32> {
  claim are_words_of(result, set)

  var words = List.filled(set.blocks.last().map(last => Int(last.index) + 1) else 0, u32(0))
  for block in set.blocks { add_block(edit words, block) }

  words
}

inline fn add_block(edit words: [u32], block: Block) {
  claim every number: u32 {
    is_set(words, number) == (is_set(old words, number) or block.has(number))
  }

  words[block.index] |= block.bits
}

// Whether the two have a member in common. This one has to have its words, unless it's empty.
inline fn Probe.meets(self, other: Probe, edit work: Int) -> Bool {
  proved require are_words_of(@words, @set)
  claim result == any number: u32 { @set.has(number) and other.set.has(number) }

  if @set.blocks.size < other.set.blocks.size and not other.words.is_empty() {
    has_any(other.words, @set.blocks, edit work)
  } else {
    has_any(@words, other.set.blocks, edit work)
  }
}

inline fn has_any(words: [u32], blocks: [Block], edit work: Int) -> Bool {
  claim result == any number: u32 { is_set(words, number) and sparse_set.is_in(blocks, number) }

  found = blocks.find_where(block => overlaps(words, block))
  work += found else blocks.size
  found is not none
}

inline fn overlaps(words: [u32], block: Block) -> Bool {
  claim result == any number: u32 { is_set(words, number) and block.has(number) }

  bits = words.get(block.index) else return false
  block.overlaps(bits)
}
