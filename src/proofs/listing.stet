// The terms in which a listing's claims are stated.
part of listing

// What a line begins with, and the reference or field whose targets it names.
pub spec data Line { head: List<u8>, place: Place, field: Field = any_field }

pub spec fn is_due(program: Program, wanted: Span, line: Line, target: Target) -> Bool {
  wanted.has(target) and is_derivable_in(program, line.place, line.field, target)
}

// A place or its field has a line, or points nowhere.
pub spec fn is_listed(program: Program, lines: [Line], place: Place, field: Field) -> Bool {
  (any line in lines { line.place == place and line.field == field })
    or every target: Target { not is_derivable_in(program, place, field, target) }
}

pub spec fn Line.has_label(self, program: Program) -> Bool {
  any likely_owner: FunctionId {
    @head == program.place_words(@place, likely_owner) + program.field_words(@field)
  }
}

// Has a line for an indirect call, and none for any other fact.
pub spec fn call_line(fact: Fact) -> List<Line> {
  if fact.action is :call_through(place, _) { [Line { head: fact.citation(), place }] } else { [] }
}

spec fn have_heads(lines: [Line], heads: Rows<u8>) -> Bool {
  heads.all.size == lines.size and every at, line in lines { heads.all[at] == line.head }
}

spec fn are_names(program: Program, wanted: Span, names: [List<u8>]) -> Bool {
  every target: Target {
    if wanted.has(target) {
      Int(target) < names.size and names[Int(target)] == [' '] + program.target_words(target)
    }
  }
}

spec fn Draft.has_keys_from(self, program: Program, solved: Analysis) -> Bool {
  every at, line in @lines {
    program.has(line.place)
      and solved.detail().keeps(program, line.place, line.field)
      and @keys.get(@sets[at]) is some(key)
      and solved.key_with(program, line.place, line.field) == key
  }
}
