test "it agrees with a Set, and keeps the order" (numbers: List<u8>) {
  var members = Members.new(), model = Set<Member>()
  for number in numbers {
    is_new = members.add(u32(number % 20))
    is_new_to_model = model.add(u32(number % 20))
    expect is_new == is_new_to_model
  }

  expect List.filled_by(members.count, position => members.at(position)) == model.keys()
}
