// This spans some 20 blocks, so that numbers often share one, and often don't.
pub type Small = u32 where it < 640

pub fn set_of(numbers: [u32]) -> SparseSet {
  var set = SparseSet.new()
  for number in numbers { set.add(number) }
  set
}

pub fn list_of(set: SparseSet) -> List<u32> {
  set.blocks.flat_map(block => {
    List.filled_by(32, bit => block.index * 32 + u32(bit)).filter(number => set.contains(number))
  })
}

test "adding one at a time agrees with a Set" (numbers: List<Small>) {
  var set = SparseSet.new(), model = Set<u32>()
  for number in numbers {
    is_new = set.add(number)
    expect is_new == not model.has(number)
    model.add(number)
  }

  expect list_of(set) == model.keys().sorted() and set.count() == model.size
}

test "adding in batches agrees with a Set" (batches: List<List<Small>>) {
  var set = SparseSet.new(), model = Set<u32>()
  for batch in batches {
    numbers = batch.map(number => u32(number))
    set.add_all(set_of(numbers).blocks)
    model.extend(numbers)
    expect set == set_of(model.keys())
  }
}

expect list_of(set_of([0xffff_ffff, 32, 31, 0])) == [0, 31, 32, 0xffff_ffff]

test "members are named once each, from the smallest up" (numbers: List<Small>) {
  var names = Rows<u8>.new(), out = List<u8>()
  for number in 0..640 { names.push(" {number}") }
  set_of(numbers.map(number => u32(number))).add_names(names, edit out)
  expect out.utf8_lossy() == Set.of(numbers).keys().sorted().map(number => " {number}").join("")
}

test "comparing and narrowing sets agree with a Set" (
  a: List<Small>,
  b: List<Small>,
  ends: (Small, Small),
) {
  (first, second) = (a.map(number => u32(number)), b.map(number => u32(number)))
  (one, other) = (set_of(first), set_of(second))
  expect one.list() == Set.of(first).keys().sorted()
  expect one.first() == first.min()
  expect one.common(other) == set_of(first.filter(number => second.has(number)))
  expect one.within(ends.0, ends.1) == set_of(first.filter(number => ends.0 <= number < ends.1))
  expect one.has_all(other) == second.all(number => first.has(number))
  expect set_of(first + second).has_all(other)
  for number in first + second { expect one.search(number) == first.has(number) }
}
