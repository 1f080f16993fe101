// Finds the functions that may change an object, and explains each.
import ./chain { Chain, PointsTo, Step }
import ./network { Crossing, FlowId, Network }
import ./program { FactId, FunctionId, Place, Program, Target }
import ./routes { Finder, Tree }

pub data Writer { function: FunctionId, stores: List<FactId> }

// `known` has the steps that have been worked out, for later chains to share. Each comes after
// those that it relies on, and names them by their positions there.
pub type Explainer {
  network: read Network,
  object: Target,
  tree: Tree,
  finder: Finder,
  known: Map<PointsTo, Step>,
}

// Pointers can depend on each other to any depth, so the work is kept on a stack of these.
type Task = derive(PointsTo, limit: FlowId) | record(Crossing, Target)

pub fn Explainer.new(network: Network, object: Target) -> Explainer {
  tree = Tree.new(network, object)
  Explainer { network, object, tree, finder: Finder.new(network), known: Map() }
}

pub fn Explainer.writers(self, program: Program) -> List<Writer> {
  var stores = Map<FunctionId, List<FactId>>()
  for id: FactId, fact in program.facts {
    if fact.action is :store(pointer, _) and @tree.has(pointer) {
      stores.get_or_insert(fact.function, []).push(id)
    }
  }

  stores.map((function, own) => Writer { function, stores: own })
}

// Explains one of the stores that `writers` returned.
pub fn Explainer.explain(edit self, program: Program, store: FactId) -> Chain {
  tested claim result.is_valid(program) and result.store == store and result.object == old @object

  :store(pointer, _) = program.facts[store].action else panic("only a store changes an object")
  @derive(program, pointer)
  goal = PointsTo { place: pointer, target: @object }
  found = Chain { steps: @steps_behind(@position(goal)), store, object: @object }
  if not found.is_valid(program) { panic("an explanation failed its check") }
  found
}

// A route may cross a flow that was opened through a pointer, and then that pointer's target needs
// a route too. It has one among earlier flows, so this comes to an end.
fn Explainer.derive(edit self, program: Program, goal: Place) {
  var tasks = List<Task>()
  route = @tree.route(@network, goal, place => @known.has(PointsTo { place, target: @object }))
  plan(program, route, @object, edit tasks)
  while tasks.pop() is some(task) {
    match task {
      :record(crossed, target) => @record(program, crossed, target)
      :derive(wanted, limit) => if not @known.has(wanted) {
        target = wanted.target
        found = @finder.route(@network, target, wanted.place, limit, place => {
          @known.has(PointsTo { place, target })
        })

        plan(program, found, target, edit tasks)
      }
    }
  }
}

fn plan(program: Program, route: [Crossing], target: Target, edit tasks: List<Task>) {
  for crossed in reverse route {
    tasks.push(:record(crossed, target))
    if condition(program, crossed) is some(needed) { tasks.push(:derive(needed, crossed.limit)) }
  }
}

// Returns what has to hold for a crossing to exist, or none if it's direct.
fn condition(program: Program, crossed: Crossing) -> PointsTo? {
  target = try crossed.through
  :load(_, place) | :store(place, _) | :call_through(place, _) =
    program.facts[crossed.fact].action else panic("it went through a pointer")
  PointsTo { place, target }
}

fn Explainer.record(edit self, program: Program, crossed: Crossing, target: Target) {
  conclusion = PointsTo { place: crossed.to, target }
  if @known.has(conclusion) { return }

  is_first = program.facts[crossed.fact].action is :point(_, _)
  source: Int? = if is_first { none } else { @position(PointsTo { place: crossed.from, target }) }
  pointer = condition(program, crossed).map(needed => @position(needed))
  @known[conclusion] = Step { conclusion, fact: crossed.fact, source, pointer }
}

fn Explainer.position(self, conclusion: PointsTo) -> Int {
  @known.position(conclusion) else panic("a step is recorded before it's used")
}

// Returns a known step, after all of those that it relies on, renumbered from 0.
fn Explainer.steps_behind(self, last: Int) -> List<Step> {
  var needed = Set.of([last]), done = 0
  while done < needed.size {
    step = @known.value_at(needed.key_at(done))
    if step.source is some(at) { needed.add(at) }
    if step.pointer is some(at) { needed.add(at) }
    done += 1
  }

  positions = needed.into_list().sorted()
  positions.map(position => {
    step = @known.value_at(position)
    source = step.source.map(at => positions.partition_point(other => other < at))
    pointer = step.pointer.map(at => positions.partition_point(other => other < at))
    Step { ..step, source, pointer }
  })
}
