fn list_of(set: SmallSet<3>) -> List<u32> { List.filled_by(set.count, at => set.at(at)) }

test "a small set agrees with a Set, and keeps the order" (numbers: List<u8>, spread: u8) {
  var set = SmallSet<3>.new(), model = Set<u32>()
  for number in numbers {
    for added in u32(number)..=u32(number) + u32(spread % 40) {
      expect set.has(added) == model.has(added)
      is_new = set.add(added)
      is_new_to_model = model.add(added)
      expect is_new == is_new_to_model
    }
  }

  expect list_of(set) == model.keys()
  expect model.all(number => set.has(number)) and not set.has(vacant)

  set.rename_all(number => if number % 7 == 3 { none } else { number & ~1 })
  expect list_of(set) == Set.of(model.keys().filter(n => n % 7 != 3).map(n => n & ~1)).keys()
}
