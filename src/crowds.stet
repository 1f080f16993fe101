// Keeps a large set that's used with many fields from needing a cell for each object and field.
//
// A node with many members and spare ports is a crowd. Its ports for fields aren't passed on to its
// hubs, and are linked only to the cells that exist. What one crowd stores has to reach another
// that shares an object with it, but it only has to go by one such object. So a few stand-ins are
// given cells for the crowd's fields, and any two crowds that share an object share a stand-in.
//
// The solver takes a census of the crowds whenever it runs out of mail, until one finds nothing
// new.
part proofs/crowds

import parallel
import ./ports { NodeId, Port, Role }
import ./program { Place, Program, Target }
import ./shard { Want }
import ./solver { Detail, Solution }

// `hubs` has its node and the hubs that it leads to, and `objects` has their objects. But a large
// hub with more members than its node is left in `larger`, to be a crowd that many can share.
pub data Crowd {
  node: NodeId,
  ports: Map<Role, Place>,
  hubs: Set<NodeId>,
  larger: Set<NodeId> = Set(),
  objects: List<Target> = [],
  stand_ins: List<Target> = [],
}

// A crowd has more stand-ins the later it comes, so those with the most ports come first.
pub fn census(program: Program, solution: Solution) -> List<Crowd> {
  spare_ports = solution.layout.nodes.spare_ports
  var nodes = spare_ports.keys().filter(node => solution.is_crowd(node))
  if nodes.is_empty() { return [] }

  nodes.sort_by_int(node => -spare_ports[node].size)
  var crowds = parallel.map(nodes, node => Crowd.new(program, solution, node))
  var classes = List.filled(program.object_count, 0), count = 1
  for edit crowd in crowds { crowd.pick_stand_ins(edit classes, edit count) }
  crowds
}

fn Crowd.new(program: Program, solution: Solution, node: NodeId) -> Crowd {
  var crowd = Crowd { node, ports: solution.layout.nodes.field_ports(node), hubs: Set.of([node]) }
  var objects = Set<Target>()
  var done = 0

  // A small hub is quicker to go through than to share.
  most_members = max(solution.members(node).count, 8 * solution.layout.tuning.hub_size)
  while done < crowd.hubs.size {
    members = solution.members(copy crowd.hubs.key_at(done))
    done += 1
    for position in 0..Int(members.count) {
      match solution.layout.meaning(members.at(position)) {
        :target(target) => if program.contents(target) is not none { objects.add(target) }
        :hub(hub) => if solution.members(hub).count > most_members {
          crowd.larger.add(hub)
        } else {
          crowd.hubs.add(hub)
        }
      }
    }
  }

  crowd.objects = objects.into_list()
  crowd
}

// Picks one object from each class that the crowd has any of, and then divides those classes in
// two. Objects are in one class if they're in the same crowds so far.
fn Crowd.pick_stand_ins(edit self, edit classes: [Int], edit count: Int) {
  var inside = Map<Int, Int>()
  for object in @objects {
    class = classes[Int(object)]
    if not inside.has(class) {
      inside[class] = count
      count += 1
      @stand_ins.push(object)
    }

    classes[Int(object)] = inside[class]
  }
}

pub fn Crowd.has_port(self, port: Port) -> Bool {
  port.node == @node and @ports.get(port.role) == port.place
}

// Returns the objects that need a cell for a port.
pub fn Crowd.owners(self, role: Role, detail: Detail) -> [Target] {
  if detail is :fields and not role.is_read() { @objects } else { @stand_ins }
}

// Returns what its ports need, apart from their links to the cells that exist.
pub fn Crowd.wants(self, detail: Detail) -> List<Want> {
  var wants = List<Want>()
  for role, port in @ports {
    for hub in @larger { wants.push(Want { member: :hub(hub), role, port }) }
    for object in @owners(role, detail) { wants.push(Want { member: :target(object), role, port }) }

    // What was stored by `*` comes by one ordinary port.
    if role.is_read() { wants.push(Want { member: :hub(@node), role: :read, port }) }
  }

  wants
}
