// Keeps each different set of targets once, under a number. A set never changes once it's there.
import ../sparse_set { SparseSet }

pub type SetId = u32

pub const empty: SetId = 0

// `unions` remembers what some sets came to. `work` is how many blocks were read to find those.
pub type Pool {
  sets: Set<SparseSet>,
  unions: Map<List<SetId>, SetId> = Map(),
  pub readonly block_count: Int = 0,
  pub readonly work: Int = 0,
}
  claim @sets.size > 0 and every number: u32 { not is_in(@sets, empty, number) }
  claim every parts, whole in @unions { is_union(@sets, whole, parts) }

spec fn is_in(sets: Set<SparseSet>, id: SetId, number: u32) -> Bool {
  id < sets.size and sets.key_at(id).has(number)
}

spec fn is_union(sets: Set<SparseSet>, whole: SetId, parts: [SetId]) -> Bool {
  whole < sets.size and (every part in parts { part < sets.size }) and every number: u32 {
    is_in(sets, whole, number) == any part in parts { is_in(sets, part, number) }
  }
}

pub spec fn Pool.has(self, id: SetId, number: u32) -> Bool { is_in(@sets, id, number) }

pub spec fn Pool.extends(self, earlier: Pool) -> Bool {
  @size() >= earlier.size() and every id: SetId {
    every number: u32 {
      if id < earlier.size() { @has(id, number) == earlier.has(id, number) }
    }
  }
}

pub fn Pool.new() -> Pool { Pool { sets: Set.of([SparseSet.new()]) } }

pub fn Pool.size(self) -> Size { @sets.size }

pub inline fn Pool.at(self, id: SetId) -> read SparseSet {
  claim id < @size() and every number: u32 { result.has(number) == @has(id, number) }

  @sets.key_at(id)
}

pub fn Pool.add(edit self, set: SparseSet) -> SetId {
  claim @extends(old self) and result < @size()
  claim every number: u32 { @has(result, number) == set.has(number) }

  if @sets.position(set) is some(id) { return u32(id) }
  @block_count += set.blocks.size
  @sets.add(set)
  u32(@sets.size - 1)
}

pub fn Pool.unite(edit self, take parts: List<SetId>) -> SetId {
  proved require every part in parts { part < @size() }
  claim @extends(old self) and result < @size()
  claim every number: u32 {
    @has(result, number) == any part in old parts { (old self).has(part, number) }
  }

  tidy(edit parts)
  if parts.size <= 1 { return parts.first() else empty }
  if @unions.get(parts) is some(whole) { return whole }

  var union = SparseSet.new()
  for done, part in parts {
    invariant every number: u32 {
      union.has(number) == any earlier in parts[..done] { @has(earlier, number) }
    }

    union.add_all(@at(part).blocks)
  }

  @work += parts.sum(part => @at(part).blocks.size)
  whole = @add(union)
  @unions[parts] = whole
  whole
}

fn tidy(edit parts: List<SetId>) {
  claim every id: SetId { parts.has(id) == (id != empty and (old parts).has(id)) }

  parts.retain(part => part != empty)
  parts.sort()
  parts.dedup()
}
