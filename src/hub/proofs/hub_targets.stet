// Why the parts that are listed for a node make up just its wanted targets.
part of hub_targets

spec fn Part.has(self, hub_sets: [SparseSet], target: Target) -> Bool {
  match self {
    :hubs(group) => hub_sets.get(group) is some(set) and set.has(u32(target))
    :target(own) => own == target
  }
}

spec fn is_among(hub_sets: [SparseSet], parts: [Part], target: Target) -> Bool {
  any part in parts { part.has(hub_sets, target) }
}

spec fn make_up(
  solution: HubSolution,
  wanted: Span,
  hub_sets: [SparseSet],
  parts: [Part],
  node: NodeId,
) -> Bool {
  opaque
  every target: Target {
    is_among(hub_sets, parts, target) == (wanted.has(target) and solution.holds(node, target))
  }
}

spec fn is_exact(
  solution: HubSolution,
  hubs: Hubs,
  wanted: Span,
  group: Int,
  set: SparseSet,
) -> Bool {
  opaque
  every hub: NodeId {
    every target: Target {
      if hubs.is_in(group, hub) {
        set.has(u32(target)) == (wanted.has(target) and solution.holds(hub, target))
      }
    }
  }
}

spec fn are_exact(solution: HubSolution, hubs: Hubs, wanted: Span, sets: [SparseSet]) -> Bool {
  every group, set in sets { is_exact(solution, hubs, wanted, group, set) }
}

// Whether a part stands for a member.
spec fn is_for(
  solution: HubSolution,
  hubs: Hubs,
  wanted: Span,
  part: Part,
  member: Member,
) -> Bool {
  match solution.layout.meaning(member) {
    :target(target) => wanted.has(target) and part == :target(target)
    :hub(hub) => part is :hubs(group) and hubs.is_in(group, hub)
  }
}

spec fn is_of(solution: HubSolution, hubs: Hubs, wanted: Span, part: Part, node: NodeId) -> Bool {
  any member in solution.members_of(node) { is_for(solution, hubs, wanted, part, member) }
}

spec fn is_of_group(
  solution: HubSolution,
  hubs: Hubs,
  wanted: Span,
  part: Part,
  group: Int,
) -> Bool {
  any hub: NodeId {
    hubs.is_in(group, hub) and is_of(solution, hubs, wanted, part, hub)
  }
}

spec fn list(
  solution: HubSolution,
  hubs: Hubs,
  wanted: Span,
  parts: [Part],
  member: Member,
) -> Bool {
  (solution.layout.meaning(member) is :target(target) and not wanted.has(target))
    or any part in parts { is_for(solution, hubs, wanted, part, member) }
}

spec fn list_all_of(
  solution: HubSolution,
  hubs: Hubs,
  wanted: Span,
  parts: [Part],
  node: NodeId,
) -> Bool {
  every member in solution.members_of(node) { list(solution, hubs, wanted, parts, member) }
}

spec fn are_of_group(
  solution: HubSolution,
  hubs: Hubs,
  wanted: Span,
  parts: [Part],
  group: Int,
) -> Bool {
  opaque
  (every part in parts { is_of_group(solution, hubs, wanted, part, group) }) and every hub: NodeId {
    if hubs.is_in(group, hub) { list_all_of(solution, hubs, wanted, parts, hub) }
  }
}

proof fn a_node_is_its_parts(
  solution: HubSolution,
  hubs: Hubs,
  wanted: Span,
  sets: [SparseSet],
  parts: [Part],
  node: NodeId,
) {
  require are_exact(solution, hubs, wanted, sets), sets.size == hubs.loops.groups.all.size
  require list_all_of(solution, hubs, wanted, parts, node)
  require every part in parts { is_of(solution, hubs, wanted, part, node) }
  claim make_up(solution, wanted, sets, parts, node)

  solution.a_set_is_its_members(node)
}

proof fn order_changes_nothing(
  solution: HubSolution,
  wanted: Span,
  sets: [SparseSet],
  parts: [Part],
  sorted: [Part],
  node: NodeId,
) {
  require make_up(solution, wanted, sets, parts, node)
  require every part: Part { sorted.has(part) == parts.has(part) }
  claim make_up(solution, wanted, sets, sorted, node)
}

// The next group's hubs may name each other, but that adds nothing to what else they name.
proof fn a_group_is_its_other_parts(
  solution: HubSolution,
  hubs: Hubs,
  wanted: Span,
  earlier: [SparseSet],
  parts: [Part],
  set: SparseSet,
) {
  require hubs.have_equal_groups(solution), is_next_group(solution, hubs, wanted, earlier, parts)
  require every target: Target { set.has(u32(target)) == is_among(earlier, parts, target) }
  claim is_exact(solution, hubs, wanted, earlier.size, set)

  prove every depth: hub_solver.Depth {
    reach(solution, hubs, wanted, earlier, parts, depth.hubs)
  } by {
    parts_reach_through_hubs(solution, hubs, wanted, earlier, parts, depth.hubs)
  }

  prove every hub: NodeId { holds_its_parts(solution, hubs, wanted, earlier, hub) } by {
    solution.a_set_is_its_members(hub)
  }

  prove every a: NodeId {
    every b: NodeId {
      if hubs.is_in(earlier.size, a) and hubs.is_in(earlier.size, b) { solution.covers(a, b) }
    }
  }
}

spec fn is_next_group(
  solution: HubSolution,
  hubs: Hubs,
  wanted: Span,
  earlier: [SparseSet],
  parts: [Part],
) -> Bool {
  are_exact(solution, hubs, wanted, earlier)
    and are_of_group(solution, hubs, wanted, parts, earlier.size)
    and every part in parts {
      if part is :hubs(group) { group <= earlier.size }
    }
}

spec fn holds_its_parts(
  solution: HubSolution,
  hubs: Hubs,
  wanted: Span,
  sets: [SparseSet],
  node: NodeId,
) -> Bool {
  every part: Part {
    every target: Target {
      if is_of(solution, hubs, wanted, part, node) and part.has(sets, target) {
        wanted.has(target) and solution.holds(node, target)
      }
    }
  }
}

spec fn reach(
  solution: HubSolution,
  hubs: Hubs,
  wanted: Span,
  earlier: [SparseSet],
  parts: [Part],
  depth: Int,
) -> Bool {
  every hub: NodeId {
    every target: Target {
      if hubs.is_in(earlier.size, hub)
          and wanted.has(target)
          and solution.holds_within(hub, target, depth) {
        is_among(earlier, parts, target)
      }
    }
  }
}

proof fn parts_reach_through_hubs(
  solution: HubSolution,
  hubs: Hubs,
  wanted: Span,
  earlier: [SparseSet],
  parts: [Part],
  depth: Int,
) {
  require is_next_group(solution, hubs, wanted, earlier, parts)
  decreases depth + 1
  claim reach(solution, hubs, wanted, earlier, parts, depth)

  if depth >= 0 {
    parts_reach_through_hubs(solution, hubs, wanted, earlier, parts, depth - 1)
  }
}
