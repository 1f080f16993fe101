// Why the transfers move just what the facts do.
part of transfers

// ## They move nothing that isn't derivable

// The most that a place or an origin may point to.
pub spec fn may_have(program: Program, place: Place, target: u32) -> Bool {
  if program.has(place) { return is_derivable(program, place, Target(target)) }
  Int(place) == program.place_names.size + Int(target)
}

pub spec fn feeds(program: Program, from: Place, to: Place) -> Bool {
  every target: u32 {
    if may_have(program, from, target) { may_have(program, to, target) }
  }
}

// The most that may be sent on a channel through a pointer to `via`.
pub spec fn may_carry(program: Program, channel: Channel, via: u32, value: u32) -> Bool {
  match channel {
    :field(field) =>
      via >= program.object_count or is_derivable_in(program, Place(via), field, Target(value))
    :named => via >= program.object_count
      or any field: Field { is_derivable_in(program, Place(via), field, Target(value)) }
    :argument(at) => if program.callee(Target(via)) is some(callee)
        and callee.parameters.get(at) is some(parameter) {
      is_derivable(program, parameter, Target(value))
    } else {
      true
    }
    :result => program.callee(Target(via)) is some(callee)
      and is_derivable(program, callee.result, Target(value))
  }
}

pub spec fn may_send(program: Program, channel: Channel, pointer: Place, variable: Place) -> Bool {
  every via: u32 {
    every value: u32 {
      if may_have(program, pointer, via) and may_have(program, variable, value) {
        may_carry(program, channel, via, value)
      }
    }
  }
}

pub spec fn may_receive(
  program: Program,
  channel: Channel,
  pointer: Place,
  variable: Place,
) -> Bool {
  every via: u32 {
    every value: u32 {
      if via < channel.limit(program)
          and may_have(program, pointer, via)
          and may_carry(program, channel, via, value) {
        may_have(program, variable, value)
      }
    }
  }
}

pub spec fn Transfers.follow_from(self, program: Program) -> Bool {
  opaque
  (every flow in @copies {
    program.is_variable(flow.to) and feeds(program, flow.from, flow.to)
  })
    and (every end in @senders {
      program.is_variable(end.variable)
        and may_send(program, end.channel, end.pointer, end.variable)
    })
    and (every end in @receivers {
      program.is_variable(end.variable)
        and may_receive(program, end.channel, end.pointer, end.variable)
    })
}

spec fn may_copy(program: Program, from: Place, to: Place) -> Bool {
  not program.has(from) or not program.has(to) or feeds(program, from, to)
}

spec fn may_store(program: Program, channel: Channel, pointer: Place, from: Place) -> Bool {
  not program.has(pointer) or not program.has(from) or may_send(program, channel, pointer, from)
}

spec fn may_load(program: Program, channel: Channel, pointer: Place, to: Place) -> Bool {
  not program.has(pointer) or not program.has(to) or may_receive(program, channel, pointer, to)
}

spec fn may_bind(program: Program, call: Call, callee: Function) -> Bool {
  passes_arguments = every at in 0..min(call.arguments.size, callee.parameters.size) {
    may_copy(program, call.arguments[at], callee.parameters[at])
  }

  to = call.result else return passes_arguments
  passes_arguments and may_copy(program, callee.result, to)
}

spec fn may_bind_through(program: Program, call: Call, pointer: Place) -> Bool {
  passes_arguments = every at: u32 {
    if at < call.arguments.size {
      may_store(program, :argument(at), pointer, call.arguments[at])
    }
  }

  to = call.result else return passes_arguments
  passes_arguments and may_load(program, :result, pointer, to)
}

// ## Each fact has all of its transfers

spec fn Transfers.extend(self, earlier: Transfers) -> Bool {
  (every flow in earlier.copies { @copies.has(flow) })
    and (every end in earlier.senders { @senders.has(end) })
    and (every end in earlier.receivers { @receivers.has(end) })
}

pub spec fn Transfers.cover(self, program: Program) -> Bool {
  @cover_functions(program) and every at in 0..program.facts.size {
    at <= u32.max_value() and @cover_fact(program, FactId(at))
  }
}

spec fn Transfers.cover_functions(self, program: Program) -> Bool {
  every at in 0..program.functions.size { @cover_function(program, at) }
}

spec fn is_origin(program: Program, place: Place, target: Int) -> Bool {
  target < program.target_names.size and Int(place) == program.place_names.size + target
}

spec fn Transfers.cover_function(self, program: Program, number: Int) -> Bool {
  function = program.functions.get(number) else return false
  any pointer: Place {
    is_origin(program, pointer, program.object_count + number)
      and @senders.has(End { channel: :result, pointer, variable: function.result, fact: none })
      and every at, variable in function.parameters {
        at <= u32.max_value()
          and @receivers.has(End { channel: :argument(u32(at)), pointer, variable, fact: none })
      }
  }
}

spec fn Transfers.cover_fact(self, program: Program, fact: FactId) -> Bool {
  own = program.facts.get(Int(fact)) else return false
  match own.action {
    :point(to, target) => any flow in @copies {
      flow.to == to and is_origin(program, flow.from, Int(target))
    }
    :assign(to, from) => @cover_copy(program, Flow { from, to, fact })
    :load(variable, pointer, field) => program.is_variable(pointer)
      and @receivers.has(End { channel: :field(any_field), pointer, variable, fact })
      and @receivers.has(End { channel: by_name(field), pointer, variable, fact })
    :store(pointer, variable, field) => program.is_variable(pointer)
      and @senders.has(End { channel: :field(field), pointer, variable, fact })
      and (field == any_field or @senders.has(End { channel: :named, pointer, variable, fact }))
    :call(function, id) => program.functions.get(Int(function)) is some(callee)
      and program.calls.get(Int(id)) is some(call)
      and @cover_call(program, call, callee, fact)
    :call_through(pointer, id) => program.is_variable(pointer)
      and program.calls.get(Int(id)) is some(call)
      and @cover_call_through(call, pointer, fact)
  }
}

spec fn Transfers.cover_copy(self, program: Program, flow: Flow) -> Bool {
  program.is_variable(flow.from) and @copies.has(flow)
}

spec fn Transfers.cover_call(
  self,
  program: Program,
  call: Call,
  callee: Function,
  fact: FactId,
) -> Bool {
  passes_arguments = every at in 0..min(call.arguments.size, callee.parameters.size) {
    @cover_copy(program, Flow { from: call.arguments[at], to: callee.parameters[at], fact })
  }

  to = call.result else return passes_arguments
  passes_arguments and @cover_copy(program, Flow { from: callee.result, to, fact })
}

spec fn Transfers.cover_call_through(self, call: Call, pointer: Place, fact: FactId) -> Bool {
  passes_arguments = every at, variable in call.arguments {
    at <= u32.max_value()
      and @senders.has(End { channel: :argument(u32(at)), pointer, variable, fact })
  }

  variable = call.result else return passes_arguments
  passes_arguments and @receivers.has(End { channel: :result, pointer, variable, fact })
}
