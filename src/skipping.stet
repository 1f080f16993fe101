// Keeps the functions that the user has asked to skip out of an answer.
//
// The writers are still those of the whole program. To find chains that cite no skipped line, the
// program is solved a second time, without those lines.
import ./analysis
import ./chain { Chain, a_valid_chain_is_derivable }
import ./evidence { Evidence }
import ./program { Fact, FactId, FunctionId, Program, Subject }
import ./rules { may_change }
import ./writers { Writer }

pub type Skips { functions: Set<FunctionId> }

pub fn Skips.new(program: Program, prefixes: [Text]) -> Skips {
  // A function is skipped just if its name begins with a prefix, whichever that is.
  claim every id: FunctionId {
    result.has(id)
      == (program.functions.get(Int(id)) is some(function)
        and any prefix in prefixes { function.name.starts_with(prefix) })
  }

  var functions = Set<FunctionId>()
  for at, function in program.functions {
    if prefixes.any(prefix => function.name.starts_with(prefix)) { functions.add(FunctionId(at)) }
  }

  Skips { functions }
}

pub fn Skips.has(self, function: FunctionId) -> Bool { @functions.has(function) }

pub fn Skips.are_cited_in(self, program: Program, chain: Chain) -> Bool {
  claim result == not @are_avoided_by(program, chain)

  not @functions.is_empty() and chain.steps.any(step => @has(program.facts[step.fact].function))
}

// No step of the chain cites a line of a skipped function.
pub spec fn Skips.are_avoided_by(self, program: Program, chain: Chain) -> Bool {
  every step in chain.steps { not @own(program, step.fact) }
}

spec fn Skips.own(self, program: Program, id: FactId) -> Bool {
  program.facts.get(Int(id)) is some(fact) and @has(fact.function)
}

// Returns the writers that get a block, and the functions that are only named.
pub fn Skips.set_apart(self, take found: List<Writer>) -> (List<Writer>, List<FunctionId>) {
  // Each writer is one or the other, and a function is only named if it's a skipped writer.
  claim every writer in found {
    if @has(writer.function) { result.1.has(writer.function) } else { result.0.has(writer) }
  }

  claim every writer in result.0 { found.has(writer) and not @has(writer.function) }
  claim every id in result.1 {
    @has(id) and any writer in found { writer.function == id }
  }

  skipped = found.map(writer => writer.function).filter(function => @has(function))
  found.retain(writer => not @has(writer.function))
  (found, skipped)
}

// Returns evidence that needs no skipped line, or none if there's nothing to avoid. A writer that
// it can explain has such a store put first, and any other is marked.
pub fn Skips.bypass(self, program: Program, subject: Subject, edit shown: [Writer]) -> Evidence?
    uses nothing {
  proved require every writer in shown {
    writer.owns_its_stores(program) and not @has(writer.function) and not writer.needs_skipped
  }

  // Each writer keeps all of its stores.
  claim every at, writer in shown { writer.is_reordered_from((old shown)[at]) }

  // A writer is marked only if every valid chain for each of its stores cites a skipped line.
  claim every writer in shown { @is_rightly_marked(program, subject, writer) }

  if @functions.is_empty() or shown.is_empty() { return none }
  rest = @rest_of(program)
  solved = analysis.of(rest)
  clear = Set.of(writers.stores_to(rest, solved, subject))
  prove every chain: Chain {
    if chain.is_valid(program)
        and chain.subject == subject
        and @are_avoided_by(program, chain)
        and not @own(program, chain.store) {
      clear.has(chain.store)
    }
  } by {
    @a_clear_chain_holds_in_the_rest(program, rest, chain)
  }

  for edit writer in shown { lead_with_one_of(clear, edit writer) }
  solved.into_evidence()
}

pub spec fn Skips.is_rightly_marked(
  self,
  program: Program,
  subject: Subject,
  writer: Writer,
) -> Bool {
  every chain: Chain {
    if writer.needs_skipped
        and chain.is_valid(program)
        and chain.subject == subject
        and writer.stores.has(chain.store) {
      not @are_avoided_by(program, chain)
    }
  }
}

fn lead_with_one_of(clear: Set<FactId>, edit writer: Writer) {
  claim writer.is_reordered_from(old writer)
  claim writer.needs_skipped
    == (old writer.needs_skipped or every store in writer.stores { not clear.has(store) })

  at = writer.stores.find_where(store => clear.has(store)) else {
    writer.needs_skipped = true
    return
  }

  store = writer.stores.remove(at)
  writer.stores.insert(0, store)
}

// Each skipped fact becomes a copy of a variable to itself, which says nothing. So everything keeps
// its number, and what's found here can be cited in the whole program.
fn Skips.rest_of(self, program: Program) -> Program {
  claim @leave(program, result)

  facts = program.facts.map(fact => {
    if not @has(fact.function) { return fact }
    variable = program.functions[fact.function].result
    Fact { ..fact, action: :assign(variable, variable) }
  })

  Program { ..program, facts }
}

// `rest` is the program, but for what the skipped functions' facts do.
spec fn Skips.leave(self, program: Program, rest: Program) -> Bool {
  identical(rest, Program { ..program, facts: rest.facts })
    and rest.facts.size == program.facts.size
    and every at, fact in program.facts {
      @has(fact.function) or rest.facts[at].action == fact.action
    }
}

proof fn Skips.a_clear_chain_holds_in_the_rest(
  self,
  program: Program,
  rest: Program,
  clear: Chain,
) {
  require @leave(program, rest), clear.is_valid(program)
  require @are_avoided_by(program, clear), not @own(program, clear.store)
  claim may_change(rest, clear.store, clear.subject)

  a_valid_chain_is_derivable(rest, clear)
}
