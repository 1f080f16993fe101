// The bitset solver, which runs Andersen's analysis on programs whose sets overlap in so many ways
// that few of them can stand for the others (see analysis.stet).
//
// Each place has a whole set of bits, and there are no ports, cells or links between them. A round
// spreads the sets along all the copies, treating each loop as one place. Then the threads work out
// what the receivers on the channels would get, and hand in only what's new to one of them.
part proofs/bitset_solver

import parallel
import ../allowance { BitsetAllowance }
import ../loops { Graph, nodes_in_page }
import ../program { FactId, Field, Place, Program, Target, any_field }
import ../rows { Rows }
import ../rules { PointsTo, World, is_derivable_in }
import ../solving { Cell, Detail }
import ../sparse_set { SparseSet }
import ./channels { Board, is_sent }
import ./pool { Pool, SetId }
import ./sets { Sets, all_feed }
import ./transfers { Transfers, feeds }

// `history` has each place's set after each round, for explanations. Only variables have sets
// there. An object's contents are among the `cells`, which are worked out only if they're asked
// for.
pub type BitsetSolution {
  pub readonly transfers: Transfers,
  pub readonly sets: Sets,
  pub readonly history: List<List<SetId>>,
  pub readonly cells: Map<Cell, SetId>,
}

// Returns none if that takes more than the allowance.
pub fn attempt(program: Program, detail: Detail, allowance: BitsetAllowance) -> BitsetSolution?
    uses nothing {
  claim if result is some(solution) { solution.is_exact(program, detail) }

  all = Transfers.new(program)
  sources = sources_in(program, all)
  groups = loops.find(sources).groups
  var sets = Sets.new(program, allowance), history = List<List<SetId>>()
  loop {
    invariant sets.are_sound(program)

    if history.size == allowance.rounds { return none }
    for at in 0..groups.count() {
      invariant sets.are_sound(program)

      spread_to(program, sources, groups.at(at), edit sets)
      if sets.would_overrun() { return none }
    }

    history.push(sets.ids)
    (gains, steps) = try channels.gains(program, all, sets)
    if gains.is_empty() { break }
    sets.steps += steps
    for gain in take gains {
      invariant sets.are_sound(program)

      sets.add(program, gain.variables, gain.values)
      if sets.would_overrun() { return none }
    }
  }

  if not copies_pass(program, all, sets) { panic("a solution failed its check") }
  proof closed_sets_are_complete(program, all, sets)
  board = channels.board_of(if detail is :fields { all.senders[..] } else { [] }, sets)
  cells = cells_of(program, board, edit sets.pool)
  BitsetSolution { transfers: all, sets, history, cells }
}

// Each place has an edge to those that are copied to it.
fn sources_in(program: Program, all: Transfers) -> Graph {
  proved require all.follow_from(program)
  claim are_sources(program, result)

  node_count = transfers.place_count(program)
  var by_place = List.filled(node_count, List<u32>())
  for flow in all.copies { by_place[Int(flow.to)].push(u32(flow.from)) }

  pages = List.filled_by(node_count.ceil_div(nodes_in_page), at => page(program, by_place, at))
  Graph { node_count, pages }
}

fn page(program: Program, by_place: [List<u32>], number: Int) -> Rows<u32> {
  proved require every to, own in by_place { all_feed(program, own, to) }
  claim every at, own in result.all { all_feed(program, own, number * nodes_in_page + at) }

  var rows = Rows<u32>.new()
  first = number * nodes_in_page
  for to in first..min(first + nodes_in_page, by_place.size) {
    invariant rows.all.size == to - first

    rows.push(by_place[to])
  }

  rows
}

// Gives the places of a loop, or a single place, all that they and their sources have.
fn spread_to(program: Program, sources: Graph, group: [u32], edit sets: Sets) {
  proved require sets.are_sound(program), are_sources(program, sources), sources.is_loop(group)
  claim sets.are_sound(program)

  var from = List<u32>()
  for place in group {
    prove every to in group { all_feed(program, [place] + sources.successors(place), to) } by {
      sources_feed_a_place(program, sources, to)
    }

    from.push(place)
    from.extend(sources.successors(place))
  }

  sets.unite(program, from, group)
}

// The channels were found to have nothing new, and this checks the rest.
fn copies_pass(program: Program, all: Transfers, sets: Sets) -> Bool {
  claim if result { have_origins(program, sets) and have_copies(all, sets) }

  for target in 0..program.target_names.size {
    invariant every done in 0..target { has_origin(program, sets, done) }

    if not sets.of(transfers.origin(program, Target(target))).contains(u32(target)) { return false }
  }

  parallel.find_where(all.copies, flow => not sets.includes(flow.to, flow.from)) is none
}

// Works out what's been stored in each field of each object, and by `*`.
fn cells_of(program: Program, board: Board, edit kept: Pool) -> Map<Cell, SetId> {
  claim kept.extends(old kept) and are_cells(program, board, kept, result)
  claim every field: Field { have_field(program, board, result, field) }

  var cells = Map<Cell, SetId>()
  for channel, _ in board {
    invariant every field: Field {
      _rest.has(:field(field)) or have_field(program, board, cells, field)
    }

    if channel is :field(field) { add_cells(program, board, field, edit kept, edit cells) }
  }

  cells
}

fn add_cells(
  program: Program,
  board: Board,
  field: Field,
  edit kept: Pool,
  edit cells: Map<Cell, SetId>,
) {
  proved require are_cells(program, board, kept, cells)
  claim kept.extends(old kept) and are_cells(program, board, kept, cells)
  claim have_field(program, board, cells, field) and every cell, _ in old cells { cells.has(cell) }

  offers = board[:field(field)]
  objects = offers.targets().within(0, program.object_count).list()
  stored = parallel.map(objects, object => offers.take_through(SparseSet.only(object)).values)
  for at, object in objects {
    invariant kept.extends(old kept) and are_cells(program, board, kept, cells)
    invariant every done in objects[..at] { cells.has(Cell { contents: Place(done), field }) }
    invariant every cell, _ in old cells { cells.has(cell) }

    cells[Cell { contents: Place(object), field }] = kept.add(stored[at])
  }
}

// The set of a variable, or of what's been stored in an object.
pub fn BitsetSolution.set_for(self, program: Program, place: Place, field: Field) -> SetId {
  if field == any_field and program.is_variable(place) {
    @sets.ids.get(Int(place)) else pool.empty
  } else {
    @cells.get(Cell { contents: place, field }) else pool.empty
  }
}

// Each variable points to just what can be derived for it, and so does each field and each object's
// contents, if those were asked for.
pub spec fn BitsetSolution.is_exact(self, program: Program, detail: Detail) -> Bool {
  every place: Place {
    every field: Field {
      every target: Target {
        if program.has(place) and detail.keeps(program, place, field) {
          @sets.pool.has(@set_for(program, place, field), u32(target))
            == is_derivable_in(program, place, field, target)
        }
      }
    }
  }
}
