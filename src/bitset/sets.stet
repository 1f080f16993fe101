// What each place is known to point to so far in the bitset solver, and what that has cost.
import ../allowance { BitsetAllowance }
import ../program { Place, Program, Target }
import ../sparse_set { SparseSet }
import ./pool { Pool, SetId }
import ./transfers { feeds, may_have }

// `ids` has a set for each place, and then for each origin. `steps` leaves out the pool's work.
pub data Sets { pool: Pool, ids: List<SetId>, allowance: BitsetAllowance, steps: Int = 0 }

// A union takes about this many steps for each block, and so does each visit to a place.
pub const steps_to_merge = 8

pub spec fn Sets.has(self, place: Place, target: u32) -> Bool {
  @ids.get(Int(place)) is some(id) and @pool.has(id, target)
}

pub spec fn Sets.are_sound(self, program: Program) -> Bool {
  (every id in @ids { id < @pool.size() }) and every place: Place {
    every target: u32 {
      if @has(place, target) { may_have(program, place, target) }
    }
  }
}

pub spec fn may_get(program: Program, places: [Place], values: SparseSet) -> Bool {
  every place in places {
    every target: u32 {
      if values.has(target) { may_have(program, place, target) }
    }
  }
}

pub spec fn all_feed(program: Program, sources: [u32], to: Int) -> Bool {
  not 0 <= to <= u32.max_value() or every from in sources { feeds(program, Place(from), Place(to)) }
}

// At first, only the origins point anywhere.
pub fn Sets.new(program: Program, allowance: BitsetAllowance) -> Sets {
  claim result.are_sound(program)

  ids = List.filled(transfers.place_count(program), pool.empty)
  var sets = Sets { pool: Pool.new(), ids, allowance }
  for target in 0..program.target_names.size {
    sets.add(program, [transfers.origin(program, Target(target))], SparseSet.only(u32(target)))
  }

  sets
}

pub inline fn Sets.id(self, place: Place) -> SetId { @ids[Int(place)] }

pub inline fn Sets.of(self, place: Place) -> read SparseSet {
  claim every target: u32 { result.has(target) == @has(place, target) }

  @pool.at(@id(place))
}

pub fn Sets.includes(self, to: Place, from: Place) -> Bool {
  claim every target: u32 {
    if result and @has(from, target) { @has(to, target) }
  }

  @id(to) == @id(from) or @of(to).has_all(@of(from))
}

// Adds the values to each of the places.
pub fn Sets.add(edit self, program: Program, places: [Place], values: SparseSet) {
  proved require @are_sound(program), may_get(program, places, values)
  claim @are_sound(program)

  added = @pool.add(values)
  for place in places {
    invariant @are_sound(program) and added < @pool.size()
    invariant every target: u32 { @pool.has(added, target) == values.has(target) }

    @ids[Int(place)] = @pool.unite([@id(place), added])
  }
}

// Gives each of the places the union of the sources' sets.
pub fn Sets.unite(edit self, program: Program, sources: [u32], places: [u32]) {
  proved require @are_sound(program), every to in places { all_feed(program, sources, to) }
  claim @are_sound(program)

  whole = @pool.unite(sources.map(from => @ids[from]))
  for to in places { @ids[to] = whole }

  @steps += steps_to_merge * sources.size
}

// Whether the allowance would run out if this much more were taken.
pub fn Sets.would_overrun(self, steps: Int = 0, blocks: Int = 0) -> Bool {
  @steps + steps_to_merge * @pool.work + steps > @allowance.steps
    or @pool.block_count + blocks > @allowance.blocks
}
