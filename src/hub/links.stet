// Posts requests to link ports to cells and to other ports, and charges for the work.
import ../program { Place, Program, Target }
import ./layout { Layout }
import ./mail { Outbox, Request }
import ./meter { Tally }
import ./ports { NodeId, Role }

// Adding a node costs about as much as handling this many members or links.
const node_work = 8

// A link counts as work even if it turns out to need no mail.
pub inline fn request(layout: Layout, wanted: Request, edit outbox: Outbox, edit tally: Tally) {
  proved require outbox.is_allowed(layout), layout.allows_link(wanted.link)
  claim outbox.is_allowed(layout)

  tally.charge(1)
  outbox.request(layout, wanted)
}

// Links a node's ports to the cells that one of its targets already has.
pub fn to_existing_cells(
  program: Program,
  layout: Layout,
  node: NodeId,
  target: Target,
  edit outbox: Outbox,
  edit tally: Tally,
) {
  proved require outbox.is_allowed(layout),
    layout.is_for(program),
    layout.nodes.allows_target(node, target)
  claim outbox.is_allowed(layout)

  contents = program.contents(target) else return
  cells = layout.nodes.cells.get(contents) else return

  // Either may have thousands of fields while the other has a few, so go through the fewer.
  port_count = layout.nodes.field_port_count(node)
  tally.charge(min(port_count, cells.size))
  if port_count < cells.size {
    for role, port in layout.nodes.field_ports(node) {
      cell = cells.get(role.field() else continue) else continue
      request(
        layout,
        Request { link: role.link(port, cell), through: target },
        edit outbox,
        edit tally,
      )
    }

    return
  }

  for field, cell in cells {
    for role in [Role.read_field(field), Role.write_field(field)] {
      port = layout.nodes.find_port(node, role) else continue
      request(
        layout,
        Request { link: role.link(port.place, cell), through: target },
        edit outbox,
        edit tally,
      )
    }
  }
}

// Links a port to its cell in one of its node's targets.
pub fn to_cell(
  program: Program,
  target: Target,
  role: Role,
  port: Place,
  edit layout: Layout,
  edit outbox: Outbox,
  edit tally: Tally,
) {
  proved require layout.is_for(program), layout.may_link(port, role, :target(target))
  proved require outbox.is_allowed(layout)
  claim layout.extends(old layout), outbox.is_allowed(layout)

  count = layout.nodes.count()
  cell = layout.nodes.cell(role.cell_in(program, target) else return)
  tally.charge(node_work * (layout.nodes.count() - count))
  request(layout, Request { link: role.link(port, cell), through: target }, edit outbox, edit tally)
}

// Links a port to the hub's that it wants. Returns the hub's port if that's new.
pub fn to_hub(
  hub: NodeId,
  role: Role,
  user: Place,
  edit layout: Layout,
  edit outbox: Outbox,
  edit tally: Tally,
) -> Place? {
  proved require layout.may_link(user, role, :hub(hub)), outbox.is_allowed(layout)
  claim layout.extends(old layout), outbox.is_allowed(layout)
  claim if result is some(port) { layout.nodes.is_port_of(hub, role, port) }

  count = layout.nodes.count()
  layout.nodes.note_want(user, hub)
  port = layout.nodes.port(hub, role, layout.port_level(hub, role, user))
  tally.charge(node_work * (layout.nodes.count() - count))
  request(layout, Request { link: role.link(user, port), through: none }, edit outbox, edit tally)
  if layout.nodes.count() > count { port } else { none }
}
