test "places come due in order of their turns" {
  var agenda = Agenda.new()
  agenda.add(7, Place(1))
  agenda.add(3, Place(2))
  agenda.add(7, Place(3))
  expect agenda.next_turn() == 3
  expect agenda.take_due(2) == []  // Another shard may have an earlier turn.
  expect agenda.take_due(3) == [Place(2)]
  expect agenda.take_due(7) == [Place(1), Place(3)]
  expect agenda.next_turn() is none
}
