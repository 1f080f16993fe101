// Keeps a large set that's used with many fields from needing a cell for each object and field.
//
// A node with many members and spare ports is a crowd. Its ports for fields aren't passed on to its
// hubs, and are linked only to the cells that exist. What one crowd stores has to reach another
// that shares an object with it, but it only has to go by one such object. So a few stand-ins are
// given cells for the crowd's fields, and any two crowds that share an object share a stand-in.
//
// The hub solver takes a census of the crowds whenever it runs out of mail, until one finds nothing
// new.
part proofs/crowds

import parallel
import ../program { Place, Program, Target }
import ../solving { Detail }
import ./bounds
import ./hub_solver { HubSolution }
import ./layout { Layout, Meaning }
import ./ports { NodeId, Port, Role }
import ./shard { Want, are_wants_allowed }

pub data Crowd {
  node: NodeId,
  ports: Map<Role, Place>,
  found: Found,
  stand_ins: Set<Target> = Set(),
}

// `hubs` has a crowd's node and the hubs that it leads to, and `objects` has their objects. But a
// large hub with more members than that node is left in `larger`, to be a crowd that many can
// share.
pub data Found { hubs: Set<NodeId>, larger: Set<NodeId> = Set(), objects: Set<Target> = Set() }

// Objects are in one class if they're in just the same crowds so far. It's named for the last of
// those, and the object's stand-in there.
type Class { crowd: Int, stand_in: Target }

// The work is added up after each batch of this many crowds.
const crowds_in_batch = 256

// A crowd has more stand-ins the later it comes, so those with the most ports come first. The rest
// are left out once the crowds' work comes to more than `most_work`.
pub fn census(
  program: Program,
  solution: HubSolution,
  most_work: Int = Int.max_value(),
) -> List<Crowd> {
  claim every crowd in result { crowd.is_right(program, solution) }
  claim share_stand_ins(result)

  spare_ports = solution.layout.nodes.spare_ports
  var nodes = spare_ports.keys().filter(node => solution.is_crowd(node))
  if nodes.is_empty() { return [] }

  nodes.sort_by_int(node => -spare_ports[node].size)
  var classes = List.filled(program.object_count, Class { crowd: -1, stand_in: Target(0) })
  var crowds = List<Crowd>(), work = 0
  while crowds.size < nodes.size and work <= most_work {
    invariant every done in crowds { done.is_right(program, solution) }
    invariant share_stand_ins(crowds) and are_classes_of(classes, crowds)

    batch = nodes[crowds.size..].first_items(crowds_in_batch)
    for crowd in take parallel.map(batch, node => Crowd.new(program, solution, node)) {
      // The classes tell apart any two objects that some crowd so far does.
      invariant every done in crowds { done.is_right(program, solution) }
      invariant share_stand_ins(crowds) and are_classes_of(classes, crowds)

      add_with_stand_ins(crowd, edit classes, edit crowds)
      work += crowds[crowds.size - 1].work(solution.detail)
    }
  }

  crowds
}

// About how many members were read to find it, and how many wants it has.
pub fn Crowd.work(self, detail: Detail) -> Int {
  owners = if detail is :fields { @found.objects.size } else { @stand_ins.size }
  @found.hubs.size + @found.objects.size + (@ports.size + 1) * (@found.larger.size + owners + 1)
}

fn Crowd.new(program: Program, solution: HubSolution, node: NodeId) -> Crowd {
  claim result.is_right(program, solution)

  // A small hub is quicker to go through than to share.
  most_members = max(solution.members(node).count, solution.layout.large_size())
  var found = Found { hubs: Set.of([node]) }, done = 0
  while done < found.hubs.size {
    invariant found.hubs.has(node) and found.is_within(solution, node)
    invariant every at in 0..done { found.has_all_of(program, solution, found.hubs.key_at(at)) }

    found.add_members(program, solution, copy found.hubs.key_at(done), most_members)
    done += 1
  }

  Crowd { node, ports: solution.layout.nodes.field_ports(node), found }
}

fn Found.add_members(
  edit self,
  program: Program,
  solution: HubSolution,
  node: NodeId,
  most_members: u32,
) {
  claim @has_all_of(program, solution, node) and @only_adds_to(old self)
  claim every root: NodeId {
    if (old self).is_within(solution, root) and (old @hubs).has(node) { @is_within(solution, root) }
  }

  members = solution.members(node)
  for position in 0..Int(members.count) {
    match solution.layout.meaning(members.at(position)) {
      :target(target) => if program.contents(target) is not none { @objects.add(target) }
      :hub(hub) => if solution.members(hub).count > most_members {
        @larger.add(hub)
      } else {
        @hubs.add(hub)
      }
    }
  }
}

// Picks a stand-in from each class that the crowd has any of, and then divides those classes in
// two.
fn add_with_stand_ins(take crowd: Crowd, edit classes: [Class], edit crowds: List<Crowd>) {
  proved require share_stand_ins(crowds), are_classes_of(classes, crowds)
  claim share_stand_ins(crowds) and are_classes_of(classes, crowds)
  claim crowds.size == old crowds.size + 1
  claim every object in crowds[crowds.size - 1].stand_ins { (old crowd).found.objects.has(object) }
  claim identical(
    crowds,
    old crowds + [Crowd { ..old crowd, stand_ins: crowds[crowds.size - 1].stand_ins }],
  )

  picked = stand_ins_for(crowd.found.objects, classes)
  divide(picked, crowds.size, edit classes)
  crowds.push(Crowd { ..crowd, stand_ins: Set.of(picked.values()) })
}

fn divide(picked: Map<Target, Target>, crowd: Int, edit classes: [Class]) {
  claim every object: Target {
    classes.get(Int(object))
      == if picked.get(object) is some(stand_in) {
        Class { crowd, stand_in }
      } else {
        (old classes).get(Int(object))
      }
  }

  claim every at, class in classes { class.crowd == crowd or class == (old classes)[at] }

  for object, stand_in in picked {
    invariant every other: Target {
      classes.get(Int(other))
        == if not _rest.has(other) and picked.get(other) is some(own) {
          Class { crowd, stand_in: own }
        } else {
          (old classes).get(Int(other))
        }
    }

    classes[Int(object)] = Class { crowd, stand_in }
  }
}

// Gives each object the first of them that's in its class.
fn stand_ins_for(objects: Set<Target>, classes: [Class]) -> Map<Target, Target> {
  claim every object: Target { result.has(object) == objects.has(object) }
  claim every object, stand_in in result {
    objects.has(stand_in) and are_alike(classes, object, stand_in)
  }

  var firsts = Map<Class, Target>(), picked = Map<Target, Target>()
  for object in objects {
    invariant every class, first in firsts {
      objects.has(first) and classes.get(Int(first)) == class
    }

    picked[object] = firsts.get_or_insert(classes[Int(object)], object)
  }

  picked
}

pub fn Crowd.has_port(self, port: Port) -> Bool {
  port.node == @node and @ports.get(port.role) == port.place
}

// Returns the objects that need a cell for a port.
pub fn Crowd.owners(self, role: Role, detail: Detail) -> read Set<Target> {
  if detail is :fields and not role.is_read() { @found.objects } else { @stand_ins }
}

// Returns what its ports need, apart from their links to the cells that exist.
pub fn Crowd.wants(self, solution: HubSolution) -> List<Want> {
  proved require @is_allowed(solution.layout)
  claim are_wants_allowed(solution.layout, result)

  var wants = List<Want>()
  for role, port in @ports {
    for hub in @found.larger { wants.push(Want { member: :hub(hub), role, port }) }
    for object in @owners(role, solution.detail) {
      wants.push(Want { member: :target(object), role, port })
    }

    // What was stored by `*` comes by one ordinary port.
    if role.is_read() { wants.push(Want { member: :hub(@node), role: :read, port }) }
  }

  wants
}
