import ../sparse_set { Small }

fn set_of(numbers: [Small]) -> SparseSet { sparse_set.set_of(numbers.map(number => u32(number))) }

test "a pointer takes just what's offered through those that it shares a target with" (
  offered: List<(List<Small>, List<Small>)>,
  shared: List<Small>,
  pointer: List<Small>,
) {
  // Every other offer has some targets in common.
  pairs = List.filled_by(offered.size, at => {
    (if at % 2 == 0 { offered[at].0 + shared } else { copy offered[at].0 }, copy offered[at].1)
  })

  offers = Offers.all(pairs.map(((own, values)) => Offers.one(set_of(own), set_of(values))))
  expect offers.targets() == set_of(pairs.flat_map(pair => pair.0))
  for asked in [
    pointer,
    shared,
    copy shared.first_items(1),
    pairs.flat_map(pair => copy pair.0.last_items(1)),
  ] {
    reached = pairs.filter(((own, _)) => own.any(via => asked.has(via)))
    expect offers.take_through(set_of(asked)).values == set_of(reached.flat_map(pair => pair.1))
  }
}

test "a pointer doesn't visit each offer if it meets all of them, or only one" {
  offers =
    Offers.all(List.filled_by(600, n => Offers.one(set_of([0, u32(n + 1)]), set_of([u32(n)]))))
  expect offers.take_through(set_of([each(0, 300)])).work < 30 * visit_work
}
