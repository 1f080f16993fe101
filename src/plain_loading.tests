// Turns the text of a facts file into a Program in the plain way, to compare with the real loader.
import ./program { Action, Call, CallId, Fact, Field, Function, FunctionId, Place, Program, Target }
import ./scanning { LoadError }
import ./syntax { Statement }

type Line { number: Int, text: Str, function: Str, statement: Statement }

// The names that all functions share. Each set is in sorted order.
type Names { objects: Set<Str>, functions: Set<Str>, globals: Set<Str>, fields: Set<Str> }

// One function's part of the file. `lines` has positions in the list of all lines.
type Body { lines: List<Int>, parameters: List<Str>, locals: Set<Str> }

// What the names mean inside one function.
type Scope { names: read Names, body: read Body, first_place: Int }

pub fn load(text: Str) -> Program {
  lines = parse_lines(text)
  names = shared_names(lines)
  bodies = lines_by_function(lines, names).map(own => Body.new(lines, own))

  var place_names = names.objects.keys() + names.globals.keys(), scopes = List<Scope>()
  for body in bodies {
    scopes.push(Scope { names, body, first_place: place_names.size })
    for name in body.locals { place_names.push(name) }
  }

  var facts = List<Fact>(), calls = List<Call>()
  for id, scope in scopes { facts.append(scope.facts(lines, FunctionId(id), edit calls)) }

  Program {
    facts,
    calls,
    functions: List.filled_by(scopes.size, id => scopes[id].function(names.functions.key_at(id))),
    place_names,
    target_names: names.objects.keys() + names.functions.keys(),
    field_names: names.fields.keys(),
    object_count: names.objects.size,
  }
}

fn parse_lines(text: Str) -> List<Line> {
  var numbered = List<(Int, Str)>(), count = 0
  for line in text.split('\n') {
    count += 1
    code = syntax.without_comment(line)
    if not code.is_empty() { numbered.push((count, code)) }
  }

  numbered.map(((number, code)) => {
    (function, statement) = syntax.parse(code) catch e {
      fail LoadError { line_number: number, message: "expected {e.expected} at column {e.column}" }
    }

    Line { number, text: code.trim_start(), function, statement }
  })
}

fn shared_names(lines: [Line]) -> Names {
  var objects = Set<Str>(), functions = Set<Str>(), globals = Set<Str>()
  var fields = Set<Str>.of([""])
  for line in lines {
    if line.statement is :declare(_) { functions.add(line.function) }
    if line.statement is :allocate(_, object) { objects.add(object) }
    if line.statement is :load(_, _, field) | :store(_, _, field) { fields.add(field) }
    add_variables(line.statement, edit globals, syntax.is_global)
  }

  Names {
    objects: in_order(objects),
    functions: in_order(functions),
    globals: in_order(globals),
    fields: in_order(fields),
  }
}

fn in_order(take names: Set<Str>) -> Set<Str> { Set.of(names.into_list().sorted()) }

fn lines_by_function(lines: [Line], names: Names) -> List<List<Int>> {
  var groups = List.filled(names.functions.size, List<Int>())
  for at, line in lines { groups[names.function(line.function, line)].push(at) }
  groups
}

fn Names.function(self, name: Str, line: Line) -> Int {
  @functions.position(name) else fail line.error("no fn line declares {name}")
}

fn Line.error(self, message: Str) -> LoadError { LoadError { line_number: @number, message } }

fn Body.new(lines: [Line], own: [Int]) -> Body {
  var declared: List<Str>? = none, locals = Set<Str>.of([syntax.result_name])
  for at in own {
    line = lines[at]
    add_variables(line.statement, edit locals, name => not syntax.is_global(name))
    :declare(parameters) = line.statement else continue
    if declared is some(earlier) and earlier != parameters {
      fail line.error("{line.function} is declared again with other parameters")
    }

    declared = parameters
  }

  // The sort is stable, so of several lines that are the same, the first is kept.
  var sorted = own.sorted_by(at => lines[at].text)
  sorted.dedup_by(at => lines[at].text)
  parameters = declared else panic("only a declared function has a body")
  Body { lines: sorted, parameters, locals: in_order(locals) }
}

fn Scope.function(self, name: Str) -> Function {
  Function {
    name,
    first_place: Place(@first_place),
    parameters: @body.parameters.map(parameter => @place(parameter)),
    result: @place(syntax.result_name),
  }
}

fn Scope.facts(self, lines: [Line], function: FunctionId, edit calls: List<Call>) -> List<Fact> {
  @body.lines.filter_map(at => {
    line = lines[at]
    action = try @action(line, edit calls)
    Fact { line_number: line.number, text: line.text, function, action }
  })
}

fn Scope.action(self, line: Line, edit calls: List<Call>) -> Action? {
  match line.statement {
    :declare(_) => none
    :allocate(to, object) => :point(@place(to), Target(number_of(@names.objects, object)))
    :address(to, name) =>
      :point(@place(to), Target(@names.objects.size + @names.function(name, line)))
    :assign(to, from) => :assign(@place(to), @place(from))
    :load(to, pointer, field) => :load(@place(to), @place(pointer), @field(field))
    :store(pointer, from, field) => :store(@place(pointer), @place(from), @field(field))
    :call(to, name, arguments) =>
      :call(FunctionId(@names.function(name, line)), @call(to, arguments, edit calls))
    :call_through(to, pointer, arguments) =>
      :call_through(@place(pointer), @call(to, arguments, edit calls))
  }
}

fn Scope.call(self, to: Str?, arguments: [Str], edit calls: List<Call>) -> CallId {
  result = to.map(name => @place(name))
  calls.push(Call { arguments: arguments.map(name => @place(name)), result })
  CallId(calls.size - 1)
}

fn Scope.place(self, variable: Str) -> Place {
  if syntax.is_global(variable) {
    Place(@names.objects.size + number_of(@names.globals, variable))
  } else {
    Place(@first_place + number_of(@body.locals, variable))
  }
}

fn Scope.field(self, name: Str) -> Field { Field(number_of(@names.fields, name)) }

fn number_of(names: Set<Str>, name: Str) -> Int {
  names.position(name) else panic("every name has been collected")
}

fn add_variables(statement: Statement, edit variables: Set<Str>, is_wanted: fn(Str) -> Bool) {
  from statement

  (first, second): (Str?, Str?) = match statement {
    :declare(_) => (none, none)
    :allocate(to, _) | :address(to, _) => (to, none)
    :assign(a, b) | :load(a, b, _) | :store(a, b, _) => (a, b)
    :call(to, _, _) => (to, none)
    :call_through(to, pointer, _) => (to, pointer)
  }

  if first is some(name) and is_wanted(name) { variables.add(name) }
  if second is some(name) and is_wanted(name) { variables.add(name) }
  if statement is :declare(names) | :call(_, _, names) | :call_through(_, _, names) {
    for name in names {
      if is_wanted(name) { variables.add(name) }
    }
  }
}
