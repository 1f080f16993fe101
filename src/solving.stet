// The terms that both solvers use, for what they're asked and for how targets move. Neither solver
// imports anything from the other.
import ./program { FactId, Field, Place, Program, Target, any_field }

// The set of each field of each object is found only if it's asked for, since there may be far more
// of those than there are facts.
pub type Detail = references | fields

pub fn Detail.keeps(self, program: Program, place: Place, field: Field) -> Bool {
  self is :fields or (field == any_field and program.is_variable(place))
}

// One field of one object.
pub data Cell { contents: Place, field: Field }

// The targets from `first` up to `end`.
pub data Span { first: Int, end: Int }

pub fn Span.all(program: Program) -> Span {
  claim every target: Target {
    result.has(target) == (Int(target) < program.target_names.size)
  }

  Span { first: 0, end: program.target_names.size }
}

pub fn Span.functions(program: Program) -> Span {
  claim every target: Target {
    result.has(target)
      == (Int(target) < program.target_names.size and program.contents(target) is none)
  }

  Span { first: program.object_count, end: program.target_names.size }
}

pub fn Span.only(target: Target) -> Span { Span { first: Int(target), end: Int(target) + 1 } }

pub fn Span.has(self, target: Target) -> Bool { @first <= Int(target) < @end }

// Whatever `from` may point to, `to` may too, because of a fact.
pub data Flow { from: Place, to: Place, fact: FactId }

// A solver numbers the stages of its work so that each follows from those before it. They're the
// hub solver's flows, and the bitset solver's rounds.
pub type Stage = u32

pub const every_stage: Stage = u32.max_value()

// One step of a target's route, by one fact. If the fact goes through a pointer, that has to point
// to `through`, and the stages before `limit` are enough to show it.
pub data Crossing { from: Place, to: Place, fact: FactId, through: Target?, limit: Stage = 0 }
