// Turns facts into flows, which are the edges of the graph that targets spread along, and gives
// each place a node. Most places have only one source, and those share its node.
import ./ports { Nodes, Role, nowhere }
import ./program { Call, FactId, Function, Place, Program, Target }

// Whatever `from` may point to, `to` may too, because of a fact.
pub data Flow { from: Place, to: Place, fact: FactId }

// A fact that points a place straight at a target.
pub data Seed { to: Place, target: Target, fact: FactId }

// Flows from places that point nowhere are left out.
pub data Wiring {
  seeds: List<Seed>,
  direct: List<Flow>,    // copies, and the arguments and results of direct calls
  at_ports: List<Flow>,  // loads, stores and indirect calls
}

type Source = nothing | copy_of(Place) | load_through(Place) | several

pub fn wire(program: Program) -> (Wiring, Nodes) {
  var wiring = Wiring { seeds: [], direct: [], at_ports: [] }
  var sources = SideTable<Place, Source>.filled(program.place_names, :nothing)
  sources.items[..program.object_count].fill(:several)
  var uses = List<FactId>()
  for id: FactId, fact in program.facts {
    match fact.action {
      :point(to, target) => {
        wiring.seeds.push(Seed { to, target, fact: id })
        sources[to] = :several
        if program.callee(target) is some(callee) {
          for parameter in callee.parameters { sources[parameter] = :several }
        }
      }
      :assign(to, from) => wiring.direct.push(Flow { from, to, fact: id })
      :call(function, call) =>
        bind(program.calls[call], program.functions[function], id, edit wiring.direct)
      :load(to, pointer) => {
        sources[to].add(:load_through(pointer))
        uses.push(id)
      }
      :store(_, _) => uses.push(id)
      :call_through(_, call) => {
        if program.calls[call].result is some(to) { sources[to] = :several }
        uses.push(id)
      }
    }
  }

  for flow in wiring.direct { sources[flow.to].add(:copy_of(flow.from)) }

  var nodes = nodes_for(sources)
  for id in uses { connect_use(program, id, edit nodes, edit wiring.at_ports) }
  wiring.direct.retain(flow => nodes.of(flow.from) != nowhere)
  (wiring, nodes)
}

fn Source.add(edit self, source: Source) {
  self = if self is :nothing { source } else { :several }
}

// A call may have more or fewer arguments than its callee has parameters. Those that are left over
// aren't bound.
fn bind(call: Call, callee: Function, fact: FactId, edit flows: List<Flow>) {
  for position in 0..min(call.arguments.size, callee.parameters.size) {
    flows.push(Flow { from: call.arguments[position], to: callee.parameters[position], fact })
  }

  if call.result is some(to) { flows.push(Flow { from: callee.result, to, fact }) }
}

// Follows each place's only source back as far as it goes. If that leads round in a loop, nothing
// can enter the loop, so its places are rightly left pointing nowhere.
fn nodes_for(take sources: SideTable<Place, Source>) -> Nodes {
  var nodes = Nodes.new(sources.items.size), path = List<(Place, Source)>()
  for first in 0..sources.items.size {
    var place = Place(first)
    loop {
      source = replace(edit sources[place], :nothing)
      if source is :several { nodes.put(place, nodes.add()) }
      :copy_of(next) | :load_through(next) = source else break
      path.push((place, source))
      place = next
    }

    var node = nodes.of(place)
    while path.pop() is some((later, source)) {
      if source is :load_through(_) and node != nowhere {
        port = nodes.port(node, :read)
        node = nodes.of(port)
      }

      nodes.put(later, node)
    }
  }

  nodes
}

fn connect_use(program: Program, fact: FactId, edit nodes: Nodes, edit flows: List<Flow>) {
  match program.facts[fact].action {
    :load(to, pointer) => connect(pointer, :read, to, fact, edit nodes, edit flows)
    :store(pointer, from) => connect(pointer, :write, from, fact, edit nodes, edit flows)
    :call_through(pointer, id) => {
      call = program.calls[id]
      if call.result is some(to) { connect(pointer, :result, to, fact, edit nodes, edit flows) }
      for position, from in call.arguments {
        connect(pointer, :argument(u32(position)), from, fact, edit nodes, edit flows)
      }
    }
    :point(_, _) | :assign(_, _) | :call(_, _) => panic("it goes through no pointer")
  }
}

// Joins a variable to one of a pointer's ports. It's on the other side from the pointer's targets.
fn connect(
  pointer: Place,
  role: Role,
  variable: Place,
  fact: FactId,
  edit nodes: Nodes,
  edit flows: List<Flow>,
) {
  if nodes.of(pointer) == nowhere or nodes.of(variable) == nowhere { return }
  port = nodes.port(nodes.of(pointer), role)
  link = role.link(variable, port)
  flows.push(Flow { from: link.from, to: link.to, fact })
}
