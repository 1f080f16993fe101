import ../sparse_set { Small, set_of }

test "equal sets get one number, and a union has just its parts' members" (
  lists: List<List<Small>>,
  picks: List<u8>,
) {
  var pool = Pool.new(), ids = List<SetId>()
  sets = lists.map(numbers => set_of(numbers.map(number => u32(number)))) + [SparseSet.new()]
  for set in sets { ids.push(pool.add(set)) }
  for at, set in sets { expect pool.at(ids[at]) == set and pool.add(set) == ids[at] }

  parts = picks.map(pick => ids[pick % ids.size])
  whole = pool.unite(parts)
  expect pool.at(whole) == set_of(picks.flat_map(pick => sets[pick % sets.size].list()))

  work = pool.work
  expect pool.unite(parts.reversed()) == whole and pool.work == work
}
