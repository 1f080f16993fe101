// Finds the functions that may change an object, and explains each.
import ./chain { Chain, PointsTo, Step }
import ./flow { Flow }
import ./program { FactId, FunctionId, Place, Program, Target }
import ./routes { Routes }
import ./solver { Solution }

pub data Writer { function: FunctionId, stores: List<FactId> }

pub fn find(program: Program, solution: Solution, object: Target) -> List<Writer> {
  var stores = Map<FunctionId, List<FactId>>()
  for id: FactId, fact in program.facts {
    if fact.action is :store(pointer, _) and solution.may_point_to(pointer, object) {
      stores.get_or_insert(fact.function, []).push(id)
    }
  }

  stores.map((function, own) => Writer { function, stores: own })
}

// `known` has the steps that have been worked out, for later chains to share. Each comes after
// those that it relies on, and names them by their positions there.
pub type Explainer { routes: Routes, known: Map<PointsTo, Step> }

// Pointers can depend on each other to any depth, so the work is kept on a stack of these.
type Task = derive(PointsTo, before_round: Int) | record(Flow, Target)

pub fn Explainer.new(program: Program, solution: Solution) -> Explainer {
  Explainer { routes: Routes.new(program, solution), known: Map() }
}

// Explains one of the stores that `find` returned for this object.
pub fn Explainer.explain(
  edit self,
  program: Program,
  solution: Solution,
  store: FactId,
  object: Target,
) -> Chain {
  claim result.is_valid(program) and result.store == store and result.object == object

  :store(pointer, _) = program.facts[store].action else panic("only a store changes an object")
  goal = PointsTo { place: pointer, target: object }
  @derive(program, solution, goal)
  found = Chain { steps: @steps_behind(@position(goal)), store, object }
  if not found.is_valid(program) { panic("an explanation failed its check") }
  found
}

// A route may cross a flow that was opened through a pointer, and then that pointer's target needs
// a route too. It has one in earlier rounds than the flow's, so this comes to an end.
fn Explainer.derive(edit self, program: Program, solution: Solution, goal: PointsTo) {
  var tasks: List<Task> = [:derive(goal, Int.max_value())]
  while tasks.pop() is some(task) {
    match task {
      :record(crossed, target) => @record(program, crossed, target)
      :derive(wanted, round) => {
        if @known.has(wanted) { continue }
        target = wanted.target
        route = @routes.find(solution, target, wanted.place, round, place => {
          @known.has(PointsTo { place, target })
        })

        for dated in reverse route {
          tasks.push(:record(dated.flow, target))
          if condition(program, dated.flow) is some(needed) {
            tasks.push(:derive(needed, dated.round))
          }
        }
      }
    }
  }
}

// Returns what has to hold for a flow to exist, or none if it's direct.
fn condition(program: Program, crossed: Flow) -> PointsTo? {
  target = try crossed.through
  place =
    flow.pointer_of(program.facts[crossed.fact].action) else panic("it went through a pointer")
  PointsTo { place, target }
}

fn Explainer.record(edit self, program: Program, crossed: Flow, target: Target) {
  conclusion = PointsTo { place: crossed.to, target }
  if @known.has(conclusion) { return }

  is_first = program.facts[crossed.fact].action is :point(_, _)
  source: Int? = if is_first { none } else { @position(PointsTo { place: crossed.from, target }) }
  pointer = condition(program, crossed).map(needed => @position(needed))
  @known[conclusion] = Step { conclusion, fact: crossed.fact, source, pointer }
}

fn Explainer.position(self, conclusion: PointsTo) -> Int {
  @known.position(conclusion) else panic("a step is recorded before it's used")
}

// Returns a known step, after all of those that it relies on, renumbered from 0.
fn Explainer.steps_behind(self, last: Int) -> List<Step> {
  var needed = Set.of([last]), done = 0
  while done < needed.size {
    step = @known.value_at(needed.key_at(done))
    if step.source is some(at) { needed.add(at) }
    if step.pointer is some(at) { needed.add(at) }
    done += 1
  }

  positions = needed.into_list().sorted()
  positions.map(position => {
    step = @known.value_at(position)
    source = step.source.map(at => positions.partition_point(other => other < at))
    pointer = step.pointer.map(at => positions.partition_point(other => other < at))
    Step { ..step, source, pointer }
  })
}
