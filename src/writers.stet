// Finds the functions that may change an object or one of its fields.
import ./analysis { Analysis }
import ./program { Fact, FactId, Field, FunctionId, Place, Program, Subject, may_be_same }
import ./rules { may_change }
import ./solving { Span }
import ./sparse_set { SparseSet }

// Its chain is for its first store. It needs a skipped function if none of its stores can be
// explained without one.
pub data Writer { function: FunctionId, stores: List<FactId>, needs_skipped: Bool = false }

pub fn find(program: Program, solved: Analysis, subject: Subject) -> List<Writer> uses nothing {
  proved require solved.is_exact(program)

  // A store is listed just if it may change the subject, and then it's under its own function.
  claim every store: FactId {
    (any writer in result { writer.stores.has(store) }) == may_change(program, store, subject)
  }

  claim every writer in result { writer.owns_its_stores(program) and not writer.needs_skipped }

  by_function(program, stores_to(program, solved, subject))
}

pub spec fn Writer.owns_its_stores(self, program: Program) -> Bool {
  not @stores.is_empty()
    and every store in @stores { program.facts.get(Int(store))?.function == @function }
}

pub spec fn Writer.is_reordered_from(self, other: Writer) -> Bool {
  @function == other.function and is_permutation(@stores, other.stores)
}

pub fn stores_to(program: Program, solved: Analysis, subject: Subject) -> List<FactId> {
  proved require solved.is_exact(program)
  claim every store: FactId { result.has(store) == may_change(program, store, subject) }

  stores = all_stores(program)
  prove every fact: FactId {
    if program.facts.get(Int(fact))?.action is some(:store(pointer, _, field)) {
      stores.has(Store { fact, pointer, field })
    }
  }

  keys = stores.map(store => solved.key_for(program, program.variable(store.pointer)))
  sets = solved.targets(keys, Span.only(subject.object))
  var found = List<FactId>(), set = SparseSet.new()
  for at, store in stores {
    // So far, nothing extra has been found, and nothing has been missed.
    invariant every fact in found { may_change(program, fact, subject) }
    invariant every done in stores[..at] {
      if may_change(program, done.fact, subject) { found.has(done.fact) }
    }

    sets.spell_out(at, edit set)
    if set.contains(u32(subject.object)) and may_be_same(store.field, subject.field) {
      found.push(store.fact)
    }
  }

  found
}

type Store { fact: FactId, pointer: Place, field: Field }

fn all_stores(program: Program) -> List<Store> {
  claim every store: Store { result.has(store) == store.is_among(program.facts) }

  var stores = List<Store>()
  for at, fact in program.facts {
    if fact.action is :store(pointer, _, field) {
      stores.push(Store { fact: FactId(at), pointer, field })
    }
  }

  stores
}

spec fn Store.is_among(self, facts: [Fact]) -> Bool {
  facts.get(Int(@fact)) is some(fact)
    and fact.action is :store(pointer, _, field)
    and pointer == @pointer
    and field == @field
}

// A function's facts are consecutive.
fn by_function(program: Program, stores: [FactId]) -> List<Writer> {
  claim every store: FactId {
    (any writer in result { writer.stores.has(store) }) == stores.has(store)
  }

  claim every writer in result { writer.owns_its_stores(program) and not writer.needs_skipped }

  var writers = List<Writer>(), start = 0
  while start < stores.size {
    function = program.facts[stores[start]].function
    var end = start + 1
    while end < stores.size and program.facts[stores[end]].function == function { end += 1 }

    writers.push(Writer { function, stores: stores[start..end] })
    start = end
  }

  writers
}
