fn meter_for(work: Int) -> Meter { Meter.new(HubAllowance { work, free_work: 10 }) }

test "a round's free work isn't owed, and can't be saved up for a later round" {
  var meter = meter_for(100)
  for _ in 0..50 {
    meter.add([4, 5])
    expect meter.settle() succeeds
  }

  meter.add([50, 60])
  expect meter.settle() succeeds
  meter.tally.charge(11)
  expect meter.settle() fails GaveUp {}
}

test "a shard gives up as soon as it's over its share of the allowance" {
  (shard_count, share) = each((1, 640), (4, 160), (16, 40), (64, 40))
  var tally = meter_for(640).share(shard_count)
  tally.charge(share)
  expect tally.check() succeeds
  tally.charge(1)
  expect tally.check() fails GaveUp {}
}
