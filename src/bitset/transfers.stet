// Turns facts into the two ways in which the bitset solver moves targets (see bitset_solver.stet).
//
// One is a copy from a place to another. The other is a channel, which takes what a sender's
// variable has to each receiver's whose pointer shares a target with the sender's. A field is a
// channel from its stores to its loads, and so is each argument of indirect calls, and their
// result.
//
// Each target has an origin, a made-up place that points to just it. An allocation is a copy from
// there, and a function's end of a channel has its origin for a pointer.
part proofs/transfers

import ../program { Action, Call, FactId, Field, Function, Place, Program, Target, any_field }
import ../rules { is_derivable, is_derivable_in }
import ../solving { Flow }

// `field(any_field)` has the stores by `*`, and `named` has all the others, for loads by `*`.
pub type Channel = field(Field) | named | argument(position: u32) | result

// A function's own end has no fact.
pub data End { channel: Channel, pointer: Place, variable: Place, fact: FactId? }

pub data Transfers { copies: List<Flow> = [], senders: List<End> = [], receivers: List<End> = [] }

// Only the targets below this count as shared, since a function has no fields.
pub fn Channel.limit(self, program: Program) -> Int {
  if self is :field(_) | :named { program.object_count } else { 1 << 32 }
}

pub fn place_count(program: Program) -> Int { program.place_names.size + program.target_names.size }

pub fn origin(program: Program, target: Target) -> Place {
  require Int(target) < program.target_names.size

  Place(program.place_names.size + Int(target))
}

pub fn Transfers.new(program: Program) -> Transfers {
  // They move no more than the facts do, and no less.
  claim result.follow_from(program) and result.cover(program)

  var all = Transfers {}
  for at, function in program.functions { all.add_function(program, function, at) }

  for at in 0..program.facts.size {
    // Each fact so far has all of its transfers, since none is ever taken away.
    invariant every done in 0..at { all.cover_fact(program, FactId(done)) }

    all.add_fact(program, FactId(at))
  }

  all
}

fn Transfers.add_function(edit self, program: Program, function: Function, number: Int) {
  proved require @follow_from(program), 0 <= number < program.functions.size
  proved require identical(function, program.functions[number])
  claim @follow_from(program) and @extend(old self) and @cover_function(program, number)

  pointer = origin(program, Target(program.object_count + number))
  @send(program, End { channel: :result, pointer, variable: function.result, fact: none })
  for at, variable in function.parameters {
    @receive(program, End { channel: :argument(u32(at)), pointer, variable, fact: none })
  }
}

fn Transfers.add_fact(edit self, program: Program, fact: FactId) {
  proved require @follow_from(program)
  claim @follow_from(program) and @extend(old self) and @cover_fact(program, fact)

  action = program.facts[fact].action
  match action {
    :point(to, target) => @add_copy(program, Flow { from: origin(program, target), to, fact })
    :assign(to, from) => @add_copy(program, Flow { from: program.variable(from), to, fact })
    :load(variable, pointer, field) => {
      end = End { channel: :field(any_field), pointer: program.variable(pointer), variable, fact }
      @receive(program, end)
      @receive(program, End { ..end, channel: by_name(field) })
    }
    :store(pointer, variable, field) => {
      end = End { channel: :field(field), pointer: program.variable(pointer), variable, fact }
      @send(program, end)
      if field != any_field { @send(program, End { ..end, channel: :named }) }
    }
    :call(function, call) => @bind(program, program.calls[call], program.functions[function], fact)
    :call_through(pointer, call) =>
      @bind_through(program, program.calls[call], program.variable(pointer), fact)
  }
}

// Returns the channel by which a load gets what was stored by name.
fn by_name(loaded: Field) -> Channel {
  if loaded == any_field { :named } else { :field(loaded) }
}

fn Transfers.bind(edit self, program: Program, call: Call, callee: Function, fact: FactId) {
  proved require @follow_from(program), may_bind(program, call, callee)
  claim @follow_from(program) and @extend(old self) and @cover_call(program, call, callee, fact)

  for at in 0..min(call.arguments.size, callee.parameters.size) {
    from = program.variable(call.arguments[at])
    @add_copy(program, Flow { from, to: callee.parameters[at], fact })
  }

  if call.result is some(to) {
    @add_copy(program, Flow { from: program.variable(callee.result), to, fact })
  }
}

fn Transfers.bind_through(edit self, program: Program, call: Call, pointer: Place, fact: FactId) {
  proved require @follow_from(program), may_bind_through(program, call, pointer)
  proved require program.is_variable(pointer)
  claim @follow_from(program) and @extend(old self)
  claim @cover_call_through(call, pointer, fact)

  for at, variable in call.arguments {
    @send(program, End { channel: :argument(u32(at)), pointer, variable, fact })
  }

  if call.result is some(variable) {
    @receive(program, End { channel: :result, pointer, variable, fact })
  }
}

inline fn Transfers.add_copy(edit self, program: Program, flow: Flow) {
  require program.is_variable(flow.to)
  proved require @follow_from(program),
    not program.has(flow.to) or feeds(program, flow.from, flow.to)
  claim @follow_from(program) and @extend(old self) and @copies.has(flow)

  @copies.push(flow)
}

inline fn Transfers.send(edit self, program: Program, end: End) {
  require program.is_variable(end.variable)
  proved require @follow_from(program),
    not program.has(end.variable) or may_send(program, end.channel, end.pointer, end.variable)
  claim @follow_from(program) and @extend(old self) and @senders.has(end)

  @senders.push(end)
}

inline fn Transfers.receive(edit self, program: Program, end: End) {
  require program.is_variable(end.variable)
  proved require @follow_from(program),
    not program.has(end.variable) or may_receive(program, end.channel, end.pointer, end.variable)
  claim @follow_from(program) and @extend(old self) and @receivers.has(end)

  @receivers.push(end)
}
