// What a census says, and why the nodes' bounds allow its links (see bounds.stet).
part of crowds

pub spec fn Crowd.is_right(self, program: Program, solution: HubSolution) -> Bool {
  @found.hubs.has(@node)
    and @found.is_within(solution, @node)
    and (every hub in @found.hubs { @found.has_all_of(program, solution, hub) })
    and (every object in @stand_ins { @found.objects.has(object) })
    and solution.layout.nodes.are_field_ports(@node, @ports)
}

pub spec fn Found.has_all_of(self, program: Program, solution: HubSolution, node: NodeId) -> Bool {
  every member in solution.members_of(node) { @has(program, solution.layout.meaning(member)) }
}

pub spec fn Found.has(self, program: Program, member: Meaning) -> Bool {
  match member {
    :target(target) => program.contents(target) is none or @objects.has(target)
    :hub(hub) => @hubs.has(hub) or @larger.has(hub)
  }
}

spec fn Found.only_adds_to(self, earlier: Found) -> Bool {
  @hubs.size >= earlier.hubs.size
    and (every at in 0..earlier.hubs.size { @hubs.key_at(at) == earlier.hubs.key_at(at) })
    and (every hub in earlier.hubs { @hubs.has(hub) })
    and (every hub in earlier.larger { @larger.has(hub) })
    and (every object in earlier.objects { @objects.has(object) })
}

// If the solution keeps to its bounds, all that's found is within this node's.
spec fn Found.is_within(self, solution: HubSolution, node: NodeId) -> Bool {
  not solution.keeps_to_bounds() or @is_allowed(solution.layout, node)
}

spec fn Found.is_allowed(self, layout: Layout, node: NodeId) -> Bool {
  (every hub in @hubs { hub == node or layout.nodes.allows_edge(hub, node) })
    and (every hub in @larger { layout.nodes.allows_edge(hub, node) })
    and (every object in @objects { layout.nodes.allows_target(node, object) })
}

pub spec fn Crowd.is_allowed(self, layout: Layout) -> Bool {
  @found.is_allowed(layout, @node)
    and (every object in @stand_ins { @found.objects.has(object) })
    and layout.nodes.are_field_ports(@node, @ports)
}

// If two crowds share an object, the later one has a stand-in that's in both.
pub spec fn share_stand_ins(crowds: [Crowd]) -> Bool {
  opaque
  every at, later in crowds {
    every earlier in crowds[..at + 1] {
      every object in later.found.objects {
        if earlier.found.objects.has(object) {
          any stand_in in later.stand_ins { earlier.found.objects.has(stand_in) }
        }
      }
    }
  }
}

spec fn are_alike(classes: [Class], a: Target, b: Target) -> Bool {
  classes.get(Int(a)) is some(class) and classes.get(Int(b)) == class
}

spec fn are_classes_of(classes: [Class], crowds: [Crowd]) -> Bool {
  (every class in classes { class.crowd < crowds.size })
    and every crowd in crowds { splits_no_class(classes, crowd.found.objects) }
}

spec fn splits_no_class(classes: [Class], objects: Set<Target>) -> Bool {
  every a: Target {
    every b: Target {
      if are_alike(classes, a, b) { objects.has(a) == objects.has(b) }
    }
  }
}
