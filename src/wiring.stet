// Turns facts into flows, which are the edges of the graph that targets spread along, and gives
// each place a node. Most places have only one source, and those share its node.
import parallel
import ./ports { Nodes, Role, nowhere }
import ./program { Call, Fact, FactId, Function, Place, Program, Target }

// Whatever `from` may point to, `to` may too, because of a fact.
pub data Flow { from: Place, to: Place, fact: FactId }

// A fact that points a place straight at a target.
pub data Seed { to: Place, target: Target, fact: FactId }

// Flows from places that point nowhere are left out.
pub data Wiring {
  seeds: List<Seed>,
  direct: List<Flow>,    // copies, and the arguments and results of direct calls
  at_ports: List<Flow>,  // loads, stores and indirect calls
}

// A variable that has a role in a pointer's targets, as the one that's loaded into does.
type Use { pointer: Place, role: Role, variable: Place, fact: FactId }

// What some consecutive facts say.
type Batch { seeds: List<Seed> = [], direct: List<Flow> = [], uses: List<Use> = [] }

const facts_in_batch = 4096

type Source = nothing | copy_of(Place) | load_through(Place) | several

pub fn wire(program: Program) -> (Wiring, Nodes) {
  batches =
    parallel.filled_by(program.facts.size.ceil_div(facts_in_batch), n => Batch.new(program, n))
  var nodes = nodes_for(sources_in(program, batches))
  var wiring = Wiring { seeds: [], direct: [], at_ports: [] }
  wiring.direct.reserve_exact(batches.sum(batch => batch.direct.size))
  wiring.at_ports.reserve_exact(batches.sum(batch => batch.uses.size))
  for batch in take batches {
    wiring.seeds.extend(batch.seeds)
    for flow in batch.direct {
      if nodes.of(flow.from) != nowhere { wiring.direct.push(flow) }
    }

    for use in batch.uses { connect(use, edit nodes, edit wiring.at_ports) }
  }

  (wiring, nodes)
}

fn Batch.new(program: Program, number: Int) -> Batch {
  var batch = Batch {}
  for at, Fact { action, .. } in program.facts.chunk_up_to(number, facts_in_batch) {
    fact = FactId(number * facts_in_batch + at)
    match action {
      :point(to, target) => batch.seeds.push(Seed { to, target, fact })
      :assign(to, from) => batch.direct.push(Flow { from, to, fact })
      :call(function, call) =>
        bind(program.calls[call], program.functions[function], fact, edit batch.direct)
      :load(variable, pointer) => batch.uses.push(Use { pointer, role: :read, variable, fact })
      :store(pointer, variable) => batch.uses.push(Use { pointer, role: :write, variable, fact })
      :call_through(pointer, id) => {
        call = program.calls[id]
        if call.result is some(variable) {
          batch.uses.push(Use { pointer, role: :result, variable, fact })
        }

        for position, variable in call.arguments {
          batch.uses.push(Use { pointer, role: :argument(u32(position)), variable, fact })
        }
      }
    }
  }

  batch
}

fn sources_in(program: Program, batches: [Batch]) -> SideTable<Place, Source> {
  var sources = SideTable<Place, Source>.filled(program.place_names, :nothing)
  sources.items[..program.object_count].fill(:several)
  for batch in batches {
    for flow in batch.direct { sources[flow.to].add(:copy_of(flow.from)) }
    for use in batch.uses {
      if use.role is :read { sources[use.variable].add(:load_through(use.pointer)) }
      if use.role is :result { sources[use.variable] = :several }
    }

    for seed in batch.seeds {
      sources[seed.to] = :several
      if program.callee(seed.target) is some(callee) {
        for parameter in callee.parameters { sources[parameter] = :several }
      }
    }
  }

  sources
}

fn Source.add(edit self, source: Source) {
  self = if self is :nothing { source } else { :several }
}

// A call may have more or fewer arguments than its callee has parameters. Those that are left over
// aren't bound.
fn bind(call: Call, callee: Function, fact: FactId, edit flows: List<Flow>) {
  for position in 0..min(call.arguments.size, callee.parameters.size) {
    flows.push(Flow { from: call.arguments[position], to: callee.parameters[position], fact })
  }

  if call.result is some(to) { flows.push(Flow { from: callee.result, to, fact }) }
}

// Follows each place's only source back as far as it goes. If that leads round in a loop, nothing
// can enter the loop, so its places are rightly left pointing nowhere.
fn nodes_for(take sources: SideTable<Place, Source>) -> Nodes {
  var nodes = Nodes.new(sources.items.size), path = List<(Place, Source)>()
  for first in 0..sources.items.size {
    var place = Place(first)
    loop {
      source = replace(edit sources[place], :nothing)
      if source is :several { nodes.put(place, nodes.add()) }
      :copy_of(next) | :load_through(next) = source else break
      path.push((place, source))
      place = next
    }

    var node = nodes.of(place)
    while path.pop() is some((later, source)) {
      if source is :load_through(_) and node != nowhere {
        port = nodes.port(node, :read)
        node = nodes.of(port)
      }

      nodes.put(later, node)
    }
  }

  nodes
}

// Joins a variable to one of a pointer's ports. It's on the other side from the pointer's targets.
fn connect(use: Use, edit nodes: Nodes, edit flows: List<Flow>) {
  if nodes.of(use.pointer) == nowhere or nodes.of(use.variable) == nowhere { return }
  port = nodes.port(nodes.of(use.pointer), use.role)
  link = use.role.link(use.variable, port)
  flows.push(Flow { from: link.from, to: link.to, fact: use.fact })
}
