// Counts the hub solver's work against its allowance. When that runs out, a check fails with
// GaveUp, which ends the attempt wherever it has got to.
import ../allowance { HubAllowance }

pub data GaveUp {}

// One thread's work in one round. A single round can run away, so this is checked as it goes.
pub type Tally { pub readonly limit: Int, pub readonly work: Int = 0 }

pub inline fn Tally.charge(edit self, work: Int) { @work += work }

pub inline fn Tally.check(self) {
  if @work > @limit { fail GaveUp {} }
}

// `tally` is for what's done between rounds, and `earlier` is all the other work so far. Of their
// sum, `settled` has been looked at, and `owed` is the part of that which wasn't free.
pub type Meter {
  allowance: HubAllowance,
  pub tally: Tally,
  earlier: Int = 0,
  settled: Int = 0,
  owed: Int = 0,
}

pub fn Meter.new(allowance: HubAllowance) -> Meter {
  Meter { allowance, tally: Tally { limit: allowance.work } }
}

// The shards can't see each other's work during a round, so each gets only a share of the
// allowance. But a busy node's work all falls to one shard, so there are at most this many shares.
// No known shape depends on that number, and each costs about the same with 1 or 64.
const most_shares = 16

pub fn Meter.share(self, shard_count: Size) -> Tally {
  Tally { limit: @allowance.work / min(shard_count, most_shares) }
}

// Adds what the shards have just done. What comes next adds to the first shard's mail, and so it
// adds to that one's work too.
pub fn Meter.add(edit self, by_shard: [Int]) {
  @earlier += @tally.work + by_shard[1..].sum()
  @tally.work = by_shard[0]
}

// Fails if the rounds so far have taken more than the allowance. Each call lets some work go free.
pub fn Meter.settle(edit self) {
  total = @earlier + @tally.work
  @owed = max(@owed + (total - @settled) - @allowance.free_work, 0)
  @settled = total
  if @owed > @allowance.work { fail GaveUp {} }
}
