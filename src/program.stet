// The program under analysis, with a number for each name.
//
// Functions, objects, globals, fields and facts are numbered in sorted order, and a function's
// variables as they appear in its sorted facts. So the same lines in any order give the same
// Program, apart from its line numbers. That's why no answer can depend on their order.

// Something that holds references: a variable, or the contents of an object. Those are only what's
// stored in it by `*`, and its named fields are kept beside them.
pub type Place = index of Program.place_names

// Something that a reference can point to. The objects come first, and then the functions.
pub type Target = index of Program.target_names

pub type Field = index of Program.field_names

// The field of a load or a store by `*`, which may be any of them. Its name is empty.
pub const any_field = Field(0)

// Only two different names are sure to be different fields.
pub fn may_be_same(a: Field, b: Field) -> Bool { a == b or a == any_field or b == any_field }

pub type FactId = index of Program.facts
pub type CallId = index of Program.calls
pub type FunctionId = index of Program.functions

// What `writers` is asked about. With `any_field`, that's the whole object.
pub data Subject { object: Target, field: Field = any_field }

pub data Call { arguments: List<Place>, result: Place? }

pub type Action =
  | point(to: Place, target: Target)  // an allocation, or taking a function's address
  | assign(to: Place, from: Place)
  | load(to: Place, pointer: Place, field: Field)
  | store(pointer: Place, from: Place, field: Field)
  | call(function: FunctionId, call: CallId)
  | call_through(pointer: Place, call: CallId)

pub data Fact { line_number: Int, text: Str, function: FunctionId, action: Action }

// A function's variables are the places from its `first_place` up to the next function's.
pub data Function { name: Str, first_place: Place, parameters: List<Place>, result: Place }

// Place n, for n below `object_count`, is the contents of target n. The globals come next.
pub data Program {
  facts: List<Fact>,
  calls: List<Call>,
  functions: List<Function>,
  place_names: List<Str>,
  target_names: List<Str>,
  field_names: List<Str>,
  object_count: Size,
}

pub fn Program.has(self, place: Place) -> Bool { Int(place) < @place_names.size }

pub fn Program.is_variable(self, place: Place) -> Bool {
  @object_count <= Int(place) and @has(place)
}

// Returns a place that a fact names, which has to be a variable. A solver would take any other
// number for an object's contents, or for a place that it has made up.
pub fn Program.variable(self, place: Place) -> Place {
  require @is_variable(place)

  place
}

pub fn Program.has_fields(self) -> Bool { @field_names.size > 1 }

// Returns none for a function, which has nothing to load or store.
pub fn Program.contents(self, target: Target) -> Place? {
  if Int(target) < @object_count { Place(Int(target)) } else { none }
}

// Returns none for an object, which can't be called.
pub fn Program.callee(self, target: Target) -> read Function? {
  @functions.get(Int(target) - @object_count)
}

pub fn Program.find_object(self, name: Str) -> Target? {
  Target(try @target_names[..@object_count].find(name))
}

// A field that only other parts of the file name is given a number too.
pub fn Program.number_field(edit self, take name: Str) -> Field {
  @field_names.push_unique(name)
  Field(@field_names.find(name) else panic("it's there now"))
}

// Adds `*object`, `@global` or `function.variable`. A right guess at the function saves a search.
pub fn Program.add_place_label(
  self,
  place: Place,
  edit out: List<u8>,
  likely_owner: FunctionId? = none,
) {
  claim out == old out + @place_words(place, likely_owner)

  if Int(place) >= @first_local() {
    return @functions[@owner_of(place, likely_owner)].add_label(self, place, edit out)
  }

  if Int(place) < @object_count { out.push('*') }
  out.extend(@place_names[place])
}

pub spec fn Program.place_words(self, place: Place, likely_owner: FunctionId?) -> [u8] {
  opaque
  name = @place_names.get(Int(place)) else return []
  if Int(place) < @first_local() {
    return if Int(place) < @object_count { ['*'] + name.bytes } else { name.bytes }
  }

  owner = @functions.get(@owner_of(place, likely_owner)) else return []
  owner.name.bytes + ['.'] + name.bytes
}

// Returns the number of the function that a variable belongs to, whatever the guess is.
fn Program.owner_of(self, local: Place, guess: FunctionId?) -> Int {
  claim if @first_local() <= Int(local) < @place_names.size {
    Int(@functions[result].first_place) <= Int(local) < @end_of_locals(result)
  }

  if guess is some(id) and @end_of_locals(Int(id) - 1) <= Int(local) < @end_of_locals(Int(id)) {
    return Int(id)
  }

  @functions.partition_point(function => function.first_place <= local) - 1
}

// Adds the label of one of its own variables.
fn Function.add_label(self, program: Program, variable: Place, edit out: List<u8>) {
  out.extend(@name)
  out.push('.')
  out.extend(program.place_names[variable])
}

pub fn Fact.add_citation(self, edit out: List<u8>) {
  claim out == old out + @citation()

  out.extend("line ")
  out.extend_number(@line_number, 10)
  out.extend(": ")
  out.extend(@text)
}

pub spec fn Fact.citation(self) -> [u8] {
  opaque
  "line ".bytes + signed_decimal(@line_number) + ": ".bytes + @text.bytes
}

// Adds `object` or `function()`.
pub fn Program.add_target_label(self, target: Target, edit out: List<u8>) {
  claim out == old out + @target_words(target)

  out.extend(@target_names[target])
  if Int(target) >= @object_count { out.extend("()") }
}

pub spec fn Program.target_words(self, target: Target) -> [u8] {
  opaque
  name = @target_names.get(Int(target)) else return []
  if Int(target) < @object_count { name.bytes } else { name.bytes + "()".bytes }
}

// Adds `.field`, or nothing for `any_field`.
pub fn Program.add_field_label(self, field: Field, edit out: List<u8>) {
  claim out == old out + @field_words(field)

  if field == any_field { return }
  out.push('.')
  out.extend(@field_names[field])
}

pub spec fn Program.field_words(self, field: Field) -> [u8] {
  opaque
  name = @field_names.get(Int(field)) else return []
  if field == any_field { [] } else { ['.'] + name.bytes }
}

pub fn Program.subject_label(self, subject: Subject) -> Text {
  var label = List<u8>()
  @add_target_label(subject.object, edit label)
  @add_field_label(subject.field, edit label)
  label.into_text_lossy()
}

pub fn Program.first_local(self) -> Int { @end_of_locals(-1) }

pub fn Program.end_of_locals(self, function: Int) -> Int {
  @functions.get(function + 1).map(next => Int(next.first_place)) else @place_names.size
}

// Returns the places in the order that they're printed in.
pub fn Program.places_by_label(self) -> List<Place> {
  claim every place: Place {
    if @has(place) { result.has(place) }
  }

  var places = List.filled_by(@place_names.size, number => Place(number))
  spec unsorted = places

  for at, function in @functions {
    invariant is_permutation(places, unsorted)

    places[Int(function.first_place)..@end_of_locals(at)].sort_by(place => @place_names[place])
  }

  places
}
