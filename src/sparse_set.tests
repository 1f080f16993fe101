// This spans some 20 blocks, so that numbers often share one, and often don't.
type Small = u32 where it < 640

fn set_of(numbers: [u32]) -> SparseSet {
  var set = SparseSet.new()
  for number in numbers { set.add(number) }
  set
}

fn SparseSet.list(self) -> List<u32> {
  var members = List<u32>()
  @each_member(number => members.push(number))
  members
}

test "adding one at a time agrees with a Set" (numbers: List<Small>) {
  var set = SparseSet.new(), model = Set<u32>()
  for number in numbers {
    is_new = set.add(number)
    expect is_new == not model.has(number)
    model.add(number)
  }

  expect set.list() == model.keys().sorted() and set.count() == model.size
}

test "adding in batches agrees with a Set" (batches: List<List<Small>>) {
  var set = SparseSet.new(), model = Set<u32>()
  for batch in batches {
    numbers = batch.map(number => u32(number))
    set.add_all(set_of(numbers).blocks)
    model.extend(numbers)
    expect set == set_of(model.keys())
  }
}

expect set_of([0xffff_ffff, 32, 31, 0]).list() == [0, 31, 32, 0xffff_ffff]
