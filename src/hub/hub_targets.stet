// Spells out the hub solver's sets, in which a hub stands for its members.
part proofs/hub_targets

import ../program { Program, Target }
import ../rows { Rows }
import ../solving { Span }
import ../sparse_set { SparseSet }
import ./hub_solver { HubSolution }
import ./hubs { Hubs }
import ./layout { Member }
import ./ports { NodeId }

// Some nodes' sets, in a form that outlives their solution. Each is the union of a row of parts, so
// the targets of a group of hubs are stored once.
pub type HubTargets { hub_sets: List<SparseSet>, hub_counts: List<Int>, parts: Rows<Part> }

// A set's hubs come first, and then its other targets, in order.
type Part = hubs(group: u32) | target(Target)

pub spec fn HubTargets.has(self, set: Int, target: Target) -> Bool {
  @parts.all.get(set) is some(parts) and is_among(@hub_sets, parts, target)
}

pub fn HubTargets.new(solution: HubSolution, nodes: [NodeId], wanted: Span) -> HubTargets {
  // Set n has just the wanted targets of nodes[n].
  claim every set, node in nodes {
    every target: Target {
      result.has(set, target) == (wanted.has(target) and solution.holds(node, target))
    }
  }

  hubs = Hubs.new(solution, nodes)
  hub_sets = sets_of(solution, hubs, wanted)
  var rows = Rows<Part>.new(), parts = List<Part>()
  for at, node in nodes {
    // Each row so far makes up its node's set.
    invariant every set in 0..at {
      make_up(solution, wanted, hub_sets, rows.all[set], nodes[set])
    }

    list_parts(solution, hubs, wanted, hub_sets, node, edit parts)
    rows.push(parts)
  }

  HubTargets { hub_counts: hub_sets.map(set => set.count()), hub_sets, parts: rows }
}

fn sets_of(solution: HubSolution, hubs: Hubs, wanted: Span) -> List<SparseSet> {
  proved require hubs.have_equal_groups(solution)
  claim are_exact(solution, hubs, wanted, result) and result.size == hubs.loops.groups.all.size

  var sets = List<SparseSet>(), parts = List<Part>()
  for group in 0..hubs.loops.groups.count() {
    invariant are_exact(solution, hubs, wanted, sets) and sets.size == group

    list_group(solution, hubs, wanted, group, edit parts)
    spec listed = parts
    parts.retain(part => not (part is :hubs(named) and named == group))
    put_in_order(edit parts)
    var set = SparseSet.new()
    unite(sets, parts, edit set)
    proof a_group_is_its_other_parts(solution, hubs, wanted, sets, listed, set)
    sets.push(set)
  }

  sets
}

fn list_group(solution: HubSolution, hubs: Hubs, wanted: Span, group: Int, edit parts: List<Part>) {
  claim are_of_group(solution, hubs, wanted, parts, group)

  parts.clear()
  positions = hubs.loops.groups.at(group)
  for done, at in positions {
    invariant every earlier in positions[..done] {
      earlier < hubs.nodes.size
        and list_all_of(solution, hubs, wanted, parts, hubs.nodes.key_at(earlier))
    }

    hub = hubs.nodes.key_at(at)
    add_parts(solution, hubs, wanted, hub, edit parts)
  }
}

fn list_parts(
  solution: HubSolution,
  hubs: Hubs,
  wanted: Span,
  hub_sets: [SparseSet],
  node: NodeId,
  edit parts: List<Part>,
) {
  proved require are_exact(solution, hubs, wanted, hub_sets),
    hub_sets.size == hubs.loops.groups.all.size
  claim make_up(solution, wanted, hub_sets, parts, node)

  parts.clear()
  if solution.is_large(node) {
    parts.push(:hubs(hubs.group_of(node)))
  } else {
    add_parts(solution, hubs, wanted, node, edit parts)
    proof a_node_is_its_parts(solution, hubs, wanted, hub_sets, parts, node)
  }

  // Either way the parts are right, and the rest only tidies them.
  prove make_up(solution, wanted, hub_sets, parts, node)
  parts.retain(part => not (part is :hubs(group) and hub_sets[group].is_empty()))
  prove make_up(solution, wanted, hub_sets, parts, node)  // An empty part added nothing.
  spec unsorted = parts
  put_in_order(edit parts)
  proof order_changes_nothing(solution, wanted, hub_sets, unsorted, parts, node)
}

fn add_parts(
  solution: HubSolution,
  hubs: Hubs,
  wanted: Span,
  node: NodeId,
  edit parts: List<Part>,
) {
  claim list_all_of(solution, hubs, wanted, parts, node)
  claim every part in old parts { parts.has(part) }
  claim every part in parts {
    (old parts).has(part) or is_of(solution, hubs, wanted, part, node)
  }

  members = solution.members(node)
  for position in 0..Int(members.count) {
    member = members.at(position)
    part: Part = match solution.layout.meaning(member) {
      :target(target) => if wanted.has(target) { :target(target) } else { continue }
      :hub(hub) => :hubs(hubs.group_of(hub))
    }

    parts.push(part)
  }
}

fn put_in_order(edit parts: List<Part>) {
  claim every part: Part { parts.has(part) == (old parts).has(part) }

  parts.sort_by_int(part => match part {
    :hubs(group) => -1 - Int(group)  // A later group tends to be larger.
    :target(target) => Int(target)
  })

  parts.dedup()
}

// Returns 0 only for an empty set.
pub fn HubTargets.count_at_most(self, set: Int) -> Int {
  @parts.at(set).sum(part => if part is :hubs(group) { @hub_counts[group] } else { 1 })
}

// Replaces `union` with a set's targets.
pub fn HubTargets.spell_out(self, set: Int, edit union: SparseSet) {
  claim every target: Target { union.has(u32(target)) == @has(set, target) }

  unite(@hub_sets, @parts.at(set), edit union)
}

fn unite(hub_sets: [SparseSet], parts: [Part], edit union: SparseSet) {
  claim every target: Target { union.has(u32(target)) == is_among(hub_sets, parts, target) }
  claim every part in parts {
    if part is :hubs(group) { group < hub_sets.size }
  }

  union.clear()
  for part in parts {
    match part {
      :hubs(group) => union.add_all(hub_sets[group].blocks)
      :target(target) => union.add(u32(target))
    }
  }
}
