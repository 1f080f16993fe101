// Builds the chain that explains why a store may change an object, from the routes that targets
// took.
import ./chain { Chain, Step }
import ./evidence { Atlas, Tracer }
import ./program { FactId, Place, Program, Subject, Target }
import ./rules { PointsTo }
import ./solving { Crossing, Stage }

// `known` has the steps that have been worked out, for chains to share. Each comes after those that
// it relies on, and names them by their positions there.
pub type Explainer { pub readonly subject: Subject, pub readonly known: Map<PointsTo, Step> }

// Pointers can depend on each other to any depth, so the work is kept on a stack of these.
type Task = derive(PointsTo, limit: Stage) | record(Crossing, source: PointsTo)

pub fn Explainer.new(subject: Subject) -> Explainer { Explainer { subject, known: Map() } }

// Works out the steps for some stores, which the atlas has to bring the object to. Steps that are
// known already stay as they are, and are used again even if they came from another atlas.
pub fn Explainer.add(edit self, program: Program, atlas: Atlas, stores: [FactId]) {
  claim @subject == old @subject

  var tracer = Tracer.new(atlas)
  for store in stores { @follow(program, pointer_of(program, store), edit tracer) }
}

// Scratch space for picking out one chain's steps. `positions` says where those of the latest chain
// are in `known`, and `numbers` has the reverse.
pub type Picker { pub readonly positions: List<u32>, numbers: Map<u32, u32>, stack: List<u32> }

pub fn Picker.new() -> Picker { Picker { positions: [], numbers: Map(), stack: [] } }

// Returns the chain for one of the stores that were added.
pub fn Explainer.explain(self, program: Program, store: FactId, edit picker: Picker) -> Chain {
  claim result.is_valid(program) and result.store == store and result.subject == @subject
  claim @has_at(picker.positions, result.steps)

  steps = @steps_behind(@last_step(program, store), edit picker)
  found = Chain { steps, store, subject: @subject }
  if not found.is_valid(program) { panic("an explanation failed its check") }
  found
}

// Returns a limit on the length of each store's chain. A step that it uses twice counts twice.
pub fn Explainer.most_steps(self, program: Program, stores: [FactId]) -> List<Int> {
  var counts = List<Int>()
  for _, step in @known {
    var count = 1
    if step.source is some(at) { count += counts[at] }
    if step.pointer is some(at) { count += counts[at] }
    counts.push(min(count, counts.size + 1))
  }

  stores.map(store => counts[@last_step(program, store)])
}

fn Explainer.last_step(self, program: Program, store: FactId) -> Int {
  @position(PointsTo { place: pointer_of(program, store), target: @subject.object })
}

// Whether each step has the conclusion and the fact of the known step at its position.
pub spec fn Explainer.has_at(self, positions: [u32], steps: [Step]) -> Bool {
  positions.size == steps.size and every at, step in steps { @knows(positions[at], step) }
}

pub spec fn Explainer.knows(self, position: Int, step: Step) -> Bool {
  0 <= position < @known.size
    and @known.value_at(position).conclusion == step.conclusion
    and @known.value_at(position).fact == step.fact
}

fn pointer_of(program: Program, fact: FactId) -> Place {
  :load(_, pointer, _) | :store(pointer, _, _) | :call_through(pointer, _) =
    program.facts[fact].action else panic("it goes through a pointer")
  pointer
}

// Records the steps of the object's route to a place. That may cross a flow that goes through a
// pointer, and then that pointer's target needs a route too. It has one in earlier stages, so this
// comes to an end.
fn Explainer.follow(edit self, program: Program, end: Place, edit tracer: Tracer) {
  goal = PointsTo { place: end, target: @subject.object }
  route = tracer.object_route(program, goal, place => @known.has(PointsTo { ..goal, place }))
  var tasks = List<Task>()
  plan(program, route, goal.target, edit tasks)
  while tasks.pop() is some(task) {
    match task {
      :record(crossed, source) => @record(program, crossed, source)
      :derive(wanted, limit) => if not @known.has(wanted) {
        way = tracer.pointer_route(program, wanted, limit, place => {
          @known.has(PointsTo { ..wanted, place })
        })

        plan(program, way, wanted.target, edit tasks)
      }
    }
  }
}

fn plan(program: Program, route: [Crossing], target: Target, edit tasks: List<Task>) {
  for at, crossed in reverse route {
    source = if at == 0 {
      PointsTo { place: crossed.from, target }
    } else {
      outcome(program, route[at - 1], target)
    }

    tasks.push(:record(crossed, source))
    if condition(program, crossed) is some(needed) { tasks.push(:derive(needed, crossed.limit)) }
  }
}

// Returns what has to hold for a crossing to exist, or none if it's direct.
fn condition(program: Program, crossed: Crossing) -> PointsTo? {
  target = try crossed.through
  PointsTo { place: pointer_of(program, crossed.fact), target }
}

// A store may lead to a cell, and then what it shows is about the field that it names.
fn outcome(program: Program, crossed: Crossing, target: Target) -> PointsTo {
  :store(_, _, field) = program.facts[crossed.fact].action
    else return PointsTo { place: crossed.to, target }
  object = crossed.through else panic("a store goes through a pointer")
  PointsTo {
    place: program.contents(object) else panic("only an object is stored to"),
    target,
    field,
  }
}

fn Explainer.record(edit self, program: Program, crossed: Crossing, from: PointsTo) {
  conclusion = outcome(program, crossed, from.target)
  if @known.has(conclusion) { return }

  is_first = program.facts[crossed.fact].action is :point(_, _)
  source: Int? = if is_first { none } else { @position(from) }
  pointer = condition(program, crossed).map(needed => @position(needed))
  @known[conclusion] = Step { conclusion, fact: crossed.fact, source, pointer }
}

fn Explainer.position(self, conclusion: PointsTo) -> Int {
  @known.position(conclusion) else panic("a step is recorded before it's used")
}

// Returns a known step, after all of those that it relies on, renumbered from 0.
fn Explainer.steps_behind(self, last: Int, edit picker: Picker) -> List<Step> {
  claim @has_at(picker.positions, result)

  var steps = List<Step>()
  steps.reserve(picker.positions.size)
  picker.numbers.clear()
  picker.positions.clear()
  picker.stack.push(u32(last))
  while picker.stack.last() is some(position) {
    step = @known.value_at(position)
    if step.source is some(at) and not picker.numbers.has(u32(at)) {
      picker.stack.push(u32(at))
    } else if step.pointer is some(at) and not picker.numbers.has(u32(at)) {
      picker.stack.push(u32(at))
    } else {
      picker.numbers[position] = u32(steps.size)
      picker.positions.push(position)
      source = step.source.map(at => picker.number(at))
      steps.push(Step { ..step, source, pointer: step.pointer.map(at => picker.number(at)) })
      picker.stack.pop()
    }
  }

  steps
}

fn Picker.number(self, position: Int) -> Int {
  @numbers.get(u32(position)) else panic("it has been picked")
}
