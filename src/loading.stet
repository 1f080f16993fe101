// Turns the sections that a survey has checked into a Program, on all cores.
import parallel
import ./program {
  Action, Call, CallId, Fact, Field, Function, FunctionId, Place, Program, Target, any_field,
}
import ./scanning { Line, Scanner }
import ./survey { Section }
import ./syntax

const functions_in_batch = 64

// A batch of functions, numbered as if it were the whole program. A Place is a position in
// `variables`, a Target in `targets`, and a Field in `fields`.
type Draft {
  facts: List<Fact> = [],
  calls: List<Call> = [],
  functions: List<Function> = [],
  variables: List<Variable> = [],
  targets: List<Pointee> = [],
  locals: List<Str> = [],
  globals: List<Str> = [],
  objects: List<Str> = [],
  fields: List<Str> = [""],
  scope: Map<Str, Place> = Map(),  // the variables of the function that is being read
}

// Each number is a position in the draft's list of that kind.
type Variable = local(u32) | global(u32)
type Pointee = object(u32) | function(FunctionId)

// The sections have to include all those of each function that they name.
pub fn program_of(sections: [Section]) -> Program uses nothing {
  functions = in_order(sections.map(section => section.function))
  var by_function = List.filled(functions.size, List<u32>())
  for at, section in sections {
    by_function[number_of(functions, section.function)].push(u32(at))
  }

  var drafts = parallel.map(by_function.chunks(functions_in_batch).list(), batch => {
    Draft.new(sections, batch, functions)
  })

  shared = parallel.filled_by(2, kind => {
    in_order(drafts.flat_map(draft => if kind == 0 { draft.objects } else { draft.globals }))
  })

  [objects, globals] = shared else panic("there are two")
  fields = in_order([""] + drafts.flat_map(draft => draft.fields))

  var starts = List<Start>(), next = Start { place: objects.size + globals.size, call: 0 }
  for draft in drafts {
    starts.push(next)
    next = Start { place: next.place + draft.locals.size, call: next.call + draft.calls.size }
  }

  drafts.parallel_each((at, edit draft) => draft.renumber(starts[at], objects, globals, fields))
  var program = Program {
    facts: [],
    calls: [],
    functions: [],
    place_names: objects.keys() + globals.keys(),
    target_names: objects.keys() + functions.keys(),
    field_names: fields.keys(),
    object_count: objects.size,
  }

  program.facts.reserve_exact(drafts.sum(draft => draft.facts.size))
  program.place_names.reserve_exact(next.place - program.place_names.size)
  for draft in take drafts {
    program.facts.append(take draft.facts)
    program.calls.append(take draft.calls)
    program.functions.append(take draft.functions)
    program.place_names.append(take draft.locals)
  }

  program
}

fn in_order(names: [Str]) -> Set<Str> { Set.of(Set.of(names).into_list().sorted()) }

fn number_of(names: Set<Str>, name: Str) -> Int {
  names.position(name) else panic("the sections have every name")
}

// Each item of the batch has the positions of one function's sections.
fn Draft.new(sections: [Section], batch: [List<u32>], functions: Set<Str>) -> Draft {
  var draft = Draft {}, lines = List<(Line, Int)>(), order = List<u32>()
  for own in batch {
    lines.clear()
    for at in own { read_lines(sections[at], edit lines) }
    name = sections[own[0]].function
    function = FunctionId(number_of(functions, name))

    // The sort is stable, so of several lines that are the same, the first is kept.
    order.clear()
    for at in 0..lines.size { order.push(u32(at)) }
    order.sort_by(at => lines[at].0.text)
    order.dedup_by(at => lines[at].0.text)

    draft.scope.clear()
    result = draft.place(syntax.result_name)
    declaration = lines.first_where(((line, _)) => line.kind is :declare)
      else panic("the survey found a declaration")
    parameters = draft.places(declaration.0.arguments)
    draft.functions.push(Function { name, first_place: result, parameters, result })
    for at in order {
      (line, line_number) = lines[at]
      action = draft.action(line, functions) else continue
      draft.facts.push(Fact { line_number, text: line.text, function, action })
    }
  }

  draft
}

simd fn read_lines(section: Section, edit lines: List<(Line, Int)>) {
  from section

  var scanner = Scanner.new(section.passage)
  while (scanner.next() catch _ { panic("the survey read this line") }) is some(line) {
    lines.push((line, scanner.number))
  }
}

inline fn Draft.action(edit self, line: Line, functions: Set<Str>) -> Action? {
  from line

  match line.kind {
    :declare => none
    :assign => :assign(@place(line.left), @place(line.right))
    :load => :load(@place(line.left), @place(line.right), @field(line.field))
    :store => :store(@place(line.left), @place(line.right), @field(line.field))
    :allocate => {
      @objects.push(line.right)
      :point(@place(line.left), @target(:object(u32(@objects.size - 1))))
    }
    :address => {
      function = FunctionId(number_of(functions, line.right))
      :point(@place(line.left), @target(:function(function)))
    }
    :call => :call(FunctionId(number_of(functions, line.right)), @call(line))
    :call_through => :call_through(@place(line.right), @call(line))
  }
}

fn Draft.target(edit self, pointee: Pointee) -> Target {
  @targets.push(pointee)
  Target(@targets.size - 1)
}

inline fn Draft.field(edit self, take name: Str) -> Field {
  if name.is_empty() { return any_field }
  @fields.push(name)
  Field(@fields.size - 1)
}

fn Draft.call(edit self, line: Line) -> CallId {
  from line

  result: Place? = if line.left.is_empty() { none } else { @place(line.left) }
  @calls.push(Call { arguments: @places(line.arguments), result })
  CallId(@calls.size - 1)
}

fn Draft.places(edit self, arguments: Str) -> List<Place> {
  from arguments

  var places = List<Place>(), rest = arguments
  while scanning.next_argument(edit rest) is some(name) { places.push(@place(name)) }
  places
}

fn Draft.place(edit self, take name: Str) -> Place {
  place = @scope.get_or_insert(name, Place(@variables.size))
  if Int(place) < @variables.size { return place }

  if syntax.is_global(name) {
    @variables.push(:global(u32(@globals.size)))
    @globals.push(name)
  } else {
    @variables.push(:local(u32(@locals.size)))
    @locals.push(name)
  }

  place
}

// The numbers that a draft's first local and first call have in the program.
type Start { place: Int, call: Int }

fn Draft.renumber(
  edit self,
  start: Start,
  objects: Set<Str>,
  globals: Set<Str>,
  all_fields: Set<Str>,
) {
  places = SideTable<Place, Place>.filled_by(@variables, variable => match variable {
    :local(at) => Place(start.place + at)
    :global(at) => Place(objects.size + number_of(globals, @globals[at]))
  })

  targets = SideTable<Target, Target>.filled_by(@targets, pointee => match pointee {
    :object(at) => Target(number_of(objects, @objects[at]))
    :function(id) => Target(objects.size + Int(id))
  })

  fields = SideTable<Field, Field>.filled_by(@fields, name => Field(number_of(all_fields, name)))
  for edit fact in @facts {
    fact.action = match fact.action {
      :point(to, target) => :point(places[to], targets[target])
      :assign(to, from) => :assign(places[to], places[from])
      :load(to, pointer, field) => :load(places[to], places[pointer], fields[field])
      :store(pointer, from, field) => :store(places[pointer], places[from], fields[field])
      :call(function, call) => :call(function, CallId(start.call + Int(call)))
      :call_through(pointer, call) => :call_through(places[pointer], CallId(start.call + Int(call)))
    }
  }

  for edit call in @calls {
    for edit argument in call.arguments { argument = places[argument] }
    call.result = call.result.map(to => places[to])
  }

  for edit function in @functions {
    for edit parameter in function.parameters { parameter = places[parameter] }
    function.first_place = places[function.first_place]
    function.result = places[function.result]
  }
}
