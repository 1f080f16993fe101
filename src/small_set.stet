// A set of numbers that keeps their order, and needs no memory of its own while it has up to n.

const vacant: u32 = 0xffff_ffff  // This can't be a member.

// Up to this many later members are quicker to search than to hash.
const most_unhashed = 32

pub type SmallSet<n> { first: [u32; n], pub readonly count: u32, later: Box<Later>? }
  claim members_of(@later).size == max(@count - n, 0)
  claim every k in Int(@count)..n { @first[k] == vacant }

// `slots` is a hash table of the members, or is empty while there are few.
type Later { members: List<u32> = [], slots: List<u32> = [] }
  claim every number in @slots { number == vacant or @members.has(number) }

// The members, in the order that they were added.
pub spec fn SmallSet.items<n>(self) -> [u32] {
  opaque

  claim result.size == @count

  @first[..min(Int(@count), n)] + members_of(@later)
}

spec fn members_of(boxed: Box<Later>?) -> [u32] {
  if boxed is some(later) { later.members } else { [] }
}

pub fn SmallSet.new<n>() -> SmallSet<n> {
  claim result.items() == []

  SmallSet { first: [vacant; n], count: 0, later: none }
}

pub inline fn SmallSet.at<n>(self, position: Int) -> u32 {
  require position < @count
  claim result == @items()[position]

  if position < n { return @first[position] }
  later = @later else panic("the position is below the count")
  later.members[position - n]
}

// Only a true answer is proved, since a check that gets a false one can only fail.
pub inline fn SmallSet.has<n>(self, number: u32) -> Bool {
  claim if result { @items().has(number) }

  if number == vacant { return false }
  is_among(@first, number) or (@later is some(later) and later.has(number))
}

inline fn is_among<n>(numbers: [u32; n], number: u32) -> Bool {
  claim result == any k in 0..n { numbers[k] == number }

  var is_found = false
  for k in 0..n { is_found |= numbers[k] == number }
  is_found
}

fn Later.has(self, number: u32) -> Bool {
  claim if result and number != vacant { @members.has(number) }

  if @slots.is_empty() { @members.has(number) } else { @slots[slot_for(@slots, number)] == number }
}

// Returns whether the number is new.
pub inline fn SmallSet.add<n>(edit self, number: u32) -> ignorable Bool {
  require number != vacant
  claim @items() == if result { old @items() + [number] } else { old @items() }
  claim @items().has(number)

  if is_among(@first, number) { return false }

  if @count < n {
    @first[@count] = number
  } else if not add_later(edit @later, number) {
    return false
  }

  @count += 1
  true
}

simd fn add_later(edit boxed: Box<Later>?, number: u32) -> Bool {
  claim members_of(boxed) == members_of(old boxed) + if result { [number] } else { [] }
  claim number == vacant or members_of(boxed).has(number)

  if boxed is none { boxed = Box.of(Later {}) }
  edit later = boxed else panic("it was just made")
  if later.members.size < most_unhashed {
    if later.members.has(number) { return false }
  } else {
    if 2 * later.members.size >= later.slots.size { later.rehash() }
    if not insert(edit later.slots, number) { return false }
  }

  later.members.push(number)
  true
}

fn Later.rehash(edit self) {
  @slots = List.filled(4 * @members.size, vacant)
  for number in @members { _ = insert(edit @slots, number) }
}

inline fn insert(edit slots: [u32], number: u32) -> Bool {
  claim result or (old slots).has(number)
  claim every slot in 0..slots.size { slots[slot] == number or slots[slot] == (old slots)[slot] }

  slot = slot_for(slots, number)
  if slots[slot] == number { return false }
  slots[slot] = number
  true
}

// Returns the slot that has the number, or else a vacant one. The table's size is a power of two.
inline fn slot_for(slots: [u32], number: u32) -> Int {
  var slot = Int((u64(number) *% 0x9e37_79b9_7f4a_7c15).mul_high(u64(slots.size)))
  while slots[slot] != vacant and slots[slot] != number { slot = (slot + 1) & (slots.size - 1) }
  slot
}

// Replaces each member by what `rename` returns, or drops it if that's none.
pub inline fn SmallSet.rename_all<n>(edit self, rename: fn(u32) -> u32?) {
  var unchanged = 0
  while unchanged < @count and rename(@at(unchanged)) == @at(unchanged) { unchanged += 1 }
  if unchanged == @count { return }

  before = replace(edit self, SmallSet.new())
  for position in 0..Int(before.count) {
    if rename(before.at(position)) is some(number) { @add(number) }
  }
}
