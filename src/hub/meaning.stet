// What a solution says, for claims to use. None of this runs.
part of hub_solver

// A place points to just what can be derived for it, and so does a field if those were asked for.
pub spec fn HubSolution.is_exact(self, program: Program) -> Bool {
  @is_complete(program) and @is_sound(program)
}

// Nothing that follows from the facts is left out.
pub spec fn HubSolution.is_complete(self, program: Program) -> Bool {
  every place: Place {
    every target: Target {
      every field: Field {
        if @keeps_field(field) and rules.is_derivable_in(program, place, field, target) {
          @points_in(place, field, target)
        }
      }
    }
  }
}

pub spec fn HubSolution.keeps_field(self, field: Field) -> Bool {
  field == any_field or @detail is :fields
}

// There's nothing that doesn't follow from the facts.
pub spec fn HubSolution.is_sound(self, program: Program) -> Bool {
  every place: Place {
    every target: Target {
      every field: Field {
        if program.has(place) and @points_in(place, field, target) {
          rules.is_derivable_in(program, place, field, target)
        }
      }
    }
  }
}

pub spec fn HubSolution.points(self, place: Place, target: Target) -> Bool {
  @holds(@layout.nodes.node_of(place), target)
}

pub spec fn HubSolution.points_in(self, place: Place, field: Field, target: Target) -> Bool {
  @layout.nodes.node_with(place, field) is some(node) and @holds(node, target)
}

// Hubs may name each other to any depth, and in loops.
pub spec data Depth { hubs: Int }

// A node holds its own targets, and those of each hub that it names.
pub spec fn HubSolution.holds(self, node: NodeId, target: Target) -> Bool {
  opaque
  any depth: Depth { @holds_within(node, target, depth.hubs) }
}

pub spec fn HubSolution.holds_within(self, node: NodeId, target: Target, hubs: Int) -> Bool {
  decreases hubs + 1

  hubs >= 0 and any member in @members_of(node) {
    match @layout.meaning(member) {
      :target(own) => own == target
      :hub(hub) => @holds_within(hub, target, hubs - 1)
    }
  }
}

pub spec fn HubSolution.covers(self, node: NodeId, other: NodeId) -> Bool {
  opaque
  every target: Target {
    if @holds(other, target) { @holds(node, target) }
  }
}

pub spec fn HubSolution.members_of(self, node: NodeId) -> [Member] {
  opaque
  shard = @shards.get(@layout.owner(node)) else return []
  shard.members_of(@layout, node)
}

pub spec fn HubSolution.stands_for(self, member: Member, target: Target) -> Bool {
  match @layout.meaning(member) {
    :target(own) => own == target
    :hub(hub) => @holds(hub, target)
  }
}

pub proof fn HubSolution.a_set_is_its_members(self, node: NodeId) {
  claim every target: Target {
    @holds(node, target) == any member in @members_of(node) { @stands_for(member, target) }
  }

  prove every depth: Depth { @names_are_held(node, depth.hubs) } by {
    @one_hub_deeper(node, depth.hubs)
  }
}

spec fn HubSolution.names_are_held(self, node: NodeId, hubs: Int) -> Bool {
  every member in @members_of(node) {
    match @layout.meaning(member) {
      :target(own) => @holds(node, own)
      :hub(hub) => every target: Target {
        if @holds_within(hub, target, hubs) { @holds(node, target) }
      }
    }
  }
}

proof fn HubSolution.one_hub_deeper(self, node: NodeId, hubs: Int) {
  claim @names_are_held(node, hubs)

  deeper = Depth { hubs: max(hubs, 0) + 1 }
  prove every target: Target {
    if @holds_within(node, target, deeper.hubs) { @holds(node, target) }
  }
}
