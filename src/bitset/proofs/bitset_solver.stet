// Why the bitset solver finds just what's derivable.
part of bitset_solver

// ## Loops

spec fn are_sources(program: Program, sources: Graph) -> Bool {
  every to: u32 {
    every from: u32 {
      if sources.has_edge(to, from) { feeds(program, Place(from), Place(to)) }
    }
  }
}

proof fn sources_feed_a_place(program: Program, sources: Graph, to: u32) {
  require are_sources(program, sources)
  claim every from: u32 {
    if sources.leads(to, from) { feeds(program, Place(from), Place(to)) }
  }

  region = loops.every_node().filter(from => feeds(program, Place(from), Place(to)))
  prove sources.has_no_exit(region), region.has(to)
}

// ## Sets that no transfer adds to

spec fn has_origin(program: Program, sets: Sets, target: Int) -> Bool {
  0 <= target
    and program.place_names.size + target <= u32.max_value()
    and sets.has(Place(program.place_names.size + target), u32(target))
}

spec fn have_origins(program: Program, sets: Sets) -> Bool {
  every target in 0..program.target_names.size { has_origin(program, sets, target) }
}

spec fn have_copies(all: Transfers, sets: Sets) -> Bool {
  every flow in all.copies {
    every target: u32 {
      if sets.has(flow.from, target) { sets.has(flow.to, target) }
    }
  }
}

spec fn are_closed(program: Program, all: Transfers, sets: Sets) -> Bool {
  have_origins(program, sets)
    and have_copies(all, sets)
    and every end in all.receivers { channels.is_served(program, all.senders, sets, end) }
}

// An object has what's sent through pointers to it. What's stored by name is sent twice.
spec fn is_held(program: Program, all: Transfers, sets: Sets, known: PointsTo) -> Bool {
  PointsTo { place, target, field } = known
  if Int(place) >= program.object_count {
    return field == any_field and sets.has(place, u32(target))
  }

  is_sent(all.senders, sets, :field(field), u32(place), u32(target))
    and (field == any_field or is_sent(all.senders, sets, :named, u32(place), u32(target)))
}

spec fn is_world_of(program: Program, all: Transfers, sets: Sets, world: World) -> Bool {
  every known: PointsTo { world.has(known) == is_held(program, all, sets, known) }
}

spec fn are_complete(program: Program, all: Transfers, sets: Sets) -> Bool {
  every place: Place {
    every target: Target {
      every field: Field {
        if is_derivable_in(program, place, field, target) {
          is_held(program, all, sets, PointsTo { place, target, field })
        }
      }
    }
  }
}

proof fn closed_sets_are_complete(program: Program, all: Transfers, sets: Sets) {
  require all.cover(program), all.follow_from(program), are_closed(program, all, sets)
  claim are_complete(program, all, sets)

  world = rules.everything().filter(known => is_held(program, all, sets, known))
  prove every at, fact in program.facts { rules.obeys(program, world, fact.action) } by {
    the_world_obeys(program, all, sets, world, FactId(at))
  }
}

proof fn the_world_obeys(program: Program, all: Transfers, sets: Sets, world: World, fact: FactId) {
  require all.cover(program), all.follow_from(program), are_closed(program, all, sets)
  require is_world_of(program, all, sets, world), Int(fact) < program.facts.size
  claim rules.obeys(program, world, program.facts[fact].action)
}

// ## The result

spec fn is_stored(program: Program, board: Board, cell: Cell, value: u32) -> Bool {
  Int(cell.contents) < program.object_count
    and channels.is_offered(board, :field(cell.field), u32(cell.contents), value)
}

spec fn are_cells(program: Program, board: Board, kept: Pool, cells: Map<Cell, SetId>) -> Bool {
  every cell, id in cells {
    id < kept.size() and every value: u32 {
      kept.has(id, value) == is_stored(program, board, cell, value)
    }
  }
}

spec fn have_field(program: Program, board: Board, cells: Map<Cell, SetId>, field: Field) -> Bool {
  every contents: Place {
    every value: u32 {
      if is_stored(program, board, Cell { contents, field }, value) {
        cells.has(Cell { contents, field })
      }
    }
  }
}
