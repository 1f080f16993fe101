// Keeps the functions that the user has asked to skip out of an answer.
//
// The writers are still those of the whole program. To find chains that cite no skipped line, the
// program is solved a second time, without those lines.
import ./chain { Chain }
import ./program { Fact, FactId, FunctionId, Program, Subject }
import ./solver { Flows }
import ./writers { Writer }

pub type Skips { functions: Set<FunctionId> }

pub fn Skips.new(program: Program, prefixes: [Text]) -> Skips {
  var functions = Set<FunctionId>()
  for at, function in program.functions {
    if prefixes.any(prefix => function.name.starts_with(prefix)) { functions.add(FunctionId(at)) }
  }

  Skips { functions }
}

pub fn Skips.has(self, function: FunctionId) -> Bool { @functions.has(function) }

pub fn Skips.are_cited_in(self, program: Program, chain: Chain) -> Bool {
  not @functions.is_empty() and chain.steps.any(step => @has(program.facts[step.fact].function))
}

// Returns the writers that get a block, and the functions that are only named.
pub fn Skips.set_apart(self, take found: List<Writer>) -> (List<Writer>, List<FunctionId>) {
  skipped = found.map(writer => writer.function).filter(function => @has(function))
  found.retain(writer => not @has(writer.function))
  (found, skipped)
}

// Returns the flows that need no skipped line, or none if there's nothing to avoid. A writer that
// they can explain has such a store put first, and any other is marked.
pub fn Skips.bypass(self, program: Program, subject: Subject, edit shown: [Writer]) -> Flows?
    uses nothing {
  if @functions.is_empty() or shown.is_empty() { return none }
  rest = @rest_of(program)
  solution = solver.solve(rest)
  clear = Set.of(writers.stores_to(rest, solution, subject))
  for edit writer in shown { lead_with_one_of(clear, edit writer) }
  solution.into_flows()
}

fn lead_with_one_of(clear: Set<FactId>, edit writer: Writer) {
  at = writer.stores.find_where(store => clear.has(store)) else {
    writer.needs_skipped = true
    return
  }

  store = writer.stores.remove(at)
  writer.stores.insert(0, store)
}

// Each skipped fact becomes a copy of a variable to itself, which says nothing. So everything keeps
// its number, and the flows that are found here can be cited in the whole program.
fn Skips.rest_of(self, program: Program) -> Program {
  facts = program.facts.map(fact => {
    if not @has(fact.function) { return fact }
    variable = program.functions[fact.function].result
    Fact { ..fact, action: :assign(variable, variable) }
  })

  Program { ..program, facts }
}
