// Says which functions the user has asked to skip, and sets their writers apart.
import ./program { FunctionId, Program }
import ./writers { Writer }

pub type Skips { functions: SideTable<FunctionId, Bool> }

pub fn Skips.new(program: Program, prefixes: [Text]) -> Skips {
  Skips {
    functions: SideTable.filled_by(program.functions, function => {
      prefixes.any(prefix => function.name.starts_with(prefix))
    }),
  }
}

pub fn Skips.has(self, function: FunctionId) -> Bool { @functions[function] }

// Returns the writers that get a block, and the functions that are only named.
pub fn Skips.set_apart(self, take found: List<Writer>) -> (List<Writer>, List<FunctionId>) {
  skipped = found.map(writer => writer.function).filter(function => @has(function))
  found.retain(writer => not @has(writer.function))
  (found, skipped)
}
