// A set of numbers that keeps their order, and needs no memory of its own while it has up to n.

const vacant: u32 = 0xffff_ffff  // This can't be a member.

// Up to this many later members are quicker to search than to hash.
const most_unhashed = 32

pub type SmallSet<n> { first: [u32; n], pub readonly count: u32, later: Box<Later>? }

// `slots` is a hash table of the members, or is empty while there are few.
type Later { members: List<u32> = [], slots: List<u32> = [] }

pub fn SmallSet.new<n>() -> SmallSet<n> { SmallSet { first: [vacant; n], count: 0, later: none } }

pub inline fn SmallSet.at<n>(self, position: Int) -> u32 {
  if position < n { return @first[position] }
  later = @later else panic("the position is below the count")
  later.members[position - n]
}

// Returns whether the number is new.
pub inline fn SmallSet.add<n>(edit self, number: u32) -> ignorable Bool {
  var is_known = false
  for k in 0..n { is_known |= @first[k] == number }
  if is_known { return false }

  if @count < n {
    @first[@count] = number
  } else if not add_later(edit @later, number) {
    return false
  }

  @count += 1
  true
}

simd fn add_later(edit boxed: Box<Later>?, number: u32) -> Bool {
  if boxed is none { boxed = Box.of(Later {}) }
  edit later = boxed else panic("it was just made")
  if later.members.size < most_unhashed {
    if later.members.has(number) { return false }
  } else {
    if 2 * later.members.size >= later.slots.size { later.rehash() }
    if not later.insert(number) { return false }
  }

  later.members.push(number)
  true
}

fn Later.rehash(edit self) {
  @slots = List.filled(4 * @members.size, vacant)
  for at in 0..@members.size { _ = @insert(@members[at]) }
}

// The table's size is a power of two.
inline fn Later.insert(edit self, number: u32) -> Bool {
  var slot = Int((u64(number) *% 0x9e37_79b9_7f4a_7c15).mul_high(u64(@slots.size)))
  while @slots[slot] != vacant {
    if @slots[slot] == number { return false }
    slot = (slot + 1) & (@slots.size - 1)
  }

  @slots[slot] = number
  true
}

// Replaces each member by what `rename` returns, or drops it if that's none.
pub inline fn SmallSet.rename_all<n>(edit self, rename: fn(u32) -> u32?) {
  var unchanged = 0
  while unchanged < @count and rename(@at(unchanged)) == @at(unchanged) { unchanged += 1 }
  if unchanged == @count { return }

  before = replace(edit self, SmallSet.new())
  for position in 0..Int(before.count) {
    if rename(before.at(position)) is some(number) { @add(number) }
  }
}
