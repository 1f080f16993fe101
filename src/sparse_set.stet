// A set of u32s, kept as a bit set without its empty words. A set of a few numbers takes a few
// bytes however large they are, and a dense one is combined with another 32 numbers at a time.
import ./rows { Rows }

// The members from 32 * index up to 32 * index + 31.
pub data Block { index: u32, bits: u32 }
Block is Ordered

// The blocks are in order of index, and none is empty. Blocks that are passed in have to be too.
pub type SparseSet { pub readonly blocks: List<Block> }

pub spec fn SparseSet.has(self, number: u32) -> Bool { is_in(@blocks, number) }

pub spec fn is_in(blocks: [Block], number: u32) -> Bool {
  any block in blocks { block.has(number) }
}

pub spec fn Block.has(self, number: u32) -> Bool {
  opaque
  @index == number >> 5 and (@bits >> (number & 31)) & 1 == 1
}

pub fn SparseSet.new() -> SparseSet { SparseSet { blocks: [] } }

pub fn SparseSet.only(number: u32) -> SparseSet {
  claim every other: u32 { result.has(other) == (other == number) }

  SparseSet { blocks: [block_of(number)] }
}

fn block_of(number: u32) -> Block {
  claim every other: u32 { result.has(other) == (other == number) }

  Block { index: number >> 5, bits: 1 << (number & 31) }
}

pub fn SparseSet.is_empty(self) -> Bool { @blocks.is_empty() }

// This reads every block, so it's only for small sets.
pub fn SparseSet.contains(self, number: u32) -> Bool {
  claim result == @has(number)

  @blocks.any(block => block.index == number >> 5 and (block.bits >> (number & 31)) & 1 == 1)
}

// Returns whether it has the number. Unlike `contains`, this is quick in a large set, and unproved.
pub fn SparseSet.search(self, number: u32) -> Bool {
  wanted = block_of(number)
  at = @blocks.partition_point(block => block.index < wanted.index)
  holds(@blocks, at, wanted.index) and (@blocks[at].bits & wanted.bits) != 0
}

// Only a true answer is proved, since a false one can only lead to more work.
pub fn SparseSet.has_all(self, other: SparseSet) -> Bool {
  claim if result {
    every number: u32 {
      if other.has(number) { @has(number) }
    }
  }

  var at = 0
  for block in other.blocks {
    at = seek(@blocks, at, block.index)
    if not holds(@blocks, at, block.index) or not @blocks[at].covers(block) { return false }
    at += 1
  }

  true
}

inline fn Block.covers(self, other: Block) -> Bool {
  require @index == other.index
  claim every number: u32 {
    if result and other.has(number) { @has(number) }
  }

  (other.bits & ~@bits) == 0
}

// Returns the members that both have.
pub fn SparseSet.common(self, other: SparseSet) -> SparseSet {
  claim every number: u32 {
    if result.has(number) { @has(number) and other.has(number) }
  }

  var blocks = List<Block>(), at = 0
  for block in @blocks {
    at = seek(other.blocks, at, block.index)
    if not holds(other.blocks, at, block.index) { continue }
    both = block.masked(other.blocks[at].bits)
    if both.bits != 0 { blocks.push(both) }
    at += 1
  }

  SparseSet { blocks }
}

// Whether it has a member in common with the block that has its index and these bits.
pub inline fn Block.overlaps(self, bits: u32) -> Bool {
  require @index < 1 << 27
  claim result == any number: u32 { @has(number) and Block { index: @index, bits }.has(number) }

  both = @bits & bits
  spec first = @index * 32 + u32(both.trailing_zeros() & 31)
  prove if both != 0 { @has(first) and Block { index: @index, bits }.has(first) }
  both != 0
}

inline fn Block.masked(self, bits: u32) -> Block {
  claim every number: u32 {
    result.has(number) == (@has(number) and Block { index: @index, bits }.has(number))
  }

  Block { index: @index, bits: @bits & bits }
}

// Returns the members from `first` up to `end`.
pub fn SparseSet.within(self, first: Int, end: Int) -> SparseSet {
  claim every number: u32 {
    result.has(number) == (@has(number) and first <= number < end)
  }

  var blocks = List<Block>()
  for done, block in @blocks {
    invariant every number: u32 {
      is_in(blocks, number) == (is_in(@blocks[..done], number) and first <= number < end)
    }

    kept = block.within(first, end)
    if kept.bits != 0 { blocks.push(kept) }
  }

  SparseSet { blocks }
}

inline fn Block.within(self, first: Int, end: Int) -> Block {
  claim every number: u32 {
    result.has(number) == (@has(number) and first <= number < end)
  }

  Block { index: @index, bits: @bits & @bits_below(end) & ~@bits_below(first) }
}

// Returns a bit for each number in the block's range that's below `end`.
inline fn Block.bits_below(self, end: Int) -> u32 {
  claim every number: u32 {
    if @index == number >> 5 { ((result >> (number & 31)) & 1 == 1) == (number < end) }
  }

  start = Int(@index) * 32
  if end <= start { return 0 }
  if end >= start + 32 { u32.max_value() } else { (u32(1) << (end - start)) - 1 }
}

// Returns the members, from the smallest up.
pub fn SparseSet.list(self) -> List<u32> {
  claim every number: u32 { result.has(number) == @has(number) }

  var numbers = List<u32>()
  for block in @blocks { block.list(edit numbers) }

  numbers
}

inline fn Block.list(self, edit numbers: List<u32>) {
  claim every number: u32 {
    numbers.has(number) == ((old numbers).has(number) or @has(number))
  }

  for bit in 0..32 {
    invariant every number: u32 {
      numbers.has(number) == ((old numbers).has(number) or (@has(number) and (number & 31) < bit))
    }

    if (@bits >> bit) & 1 == 1 { numbers.push(@index * 32 + u32(bit)) }
  }
}

pub fn SparseSet.first(self) -> u32? {
  block = try @blocks.first()
  block.index * 32 + u32(block.bits.trailing_zeros())
}

pub fn SparseSet.clear(edit self) { @blocks.clear() }

pub fn SparseSet.count(self) -> Int { @blocks.sum(block => Int(block.bits.count_ones())) }

// The members, in the order that they're printed in.
pub spec fn SparseSet.members(self) -> [u32] { members_of(@blocks) }

pub spec fn members_of(blocks: [Block]) -> [u32] {
  claim every number: u32 { result.has(number) == is_in(blocks, number) }

  last = blocks.last() else return []
  members_of(blocks[..blocks.size - 1]) + last.members_below(32)
}

pub spec fn Block.members_below(self, bit: Int) -> [u32] {
  require 0 <= bit <= 32
  claim every number: u32 { result.has(number) == (@has(number) and (number & 31) < bit) }

  if bit == 0 { return [] }
  earlier = @members_below(bit - 1)
  if u32.of(Int(@index) * 32 + bit - 1) is some(number) and @has(number) {
    earlier + [number]
  } else {
    earlier
  }
}

pub spec fn named(numbers: [u32], names: [List<u8>]) -> [u8] {
  numbers.flat_map(number => names.get(number) else [])
}

// Adds each member's row of `names`, from the smallest member up.
pub inline fn SparseSet.add_names(self, names: Rows<u8>, edit out: List<u8>) {
  claim out == old out + named(@members(), names.all)

  for block in @blocks { block.add_names(names, edit out) }
}

inline fn Block.add_names(self, names: Rows<u8>, edit out: List<u8>) {
  claim out == old out + named(@members_below(32), names.all)

  var bits = @bits
  spec var done = 0
  while bits != 0 {
    invariant 0 <= done <= 32 and u64(bits) == (u64(@bits) >> done) << done
    invariant out == old out + named(@members_below(done), names.all)

    bit = bits.trailing_zeros()
    number = @index * 32 + u32(bit)
    proof @clear_bits_add_nothing(done, bit)
    prove @members_below(bit + 1) == @members_below(done) + [number]
    out.extend(names.at(number))
    bits &= bits - 1
    spec done = bit + 1
  }

  proof @clear_bits_add_nothing(done, 32)
}

proof fn Block.clear_bits_add_nothing(self, first: Int, end: Int) {
  require 0 <= first <= end <= 32, (u64(@bits) >> first) << first == (u64(@bits) >> end) << end
  decreases end
  claim @members_below(end) == @members_below(first)

  if first < end { @clear_bits_add_nothing(first, end - 1) }
}

// Returns whether the number is new.
pub fn SparseSet.add(edit self, number: u32) -> ignorable Bool {
  claim every other: u32 { @has(other) == ((old self).has(other) or other == number) }

  added = block_of(number)
  at = @blocks.partition_point(block => block.index < added.index)
  if not holds(@blocks, at, added.index) {
    @blocks.insert(at, added)
    return true
  }

  is_new = (@blocks[at].bits & added.bits) == 0
  combine(edit @blocks, at, added)
  is_new
}

pub fn SparseSet.add_all(edit self, added: [Block]) {
  claim every number: u32 {
    @has(number) == ((old self).has(number) or is_in(added, number))
  }

  if @blocks.is_empty() {
    @blocks.extend(added)
    return
  }

  var at = 0, new_blocks = List<Block>()
  for done, block in added {
    invariant every number: u32 {
      (@has(number) or is_in(new_blocks, number))
        == ((old self).has(number) or is_in(added[..done], number))
    }

    at = seek(@blocks, at, block.index)
    if holds(@blocks, at, block.index) {
      combine(edit @blocks, at, block)
    } else {
      new_blocks.push(block)
    }
  }

  merge(edit @blocks, new_blocks)
}

// Merges from the back, so that no block moves twice.
inline fn merge(edit blocks: List<Block>, added: [Block]) {
  claim every block: Block {
    blocks.has(block) == ((old blocks).has(block) or added.has(block))
  }

  var unmoved = blocks.size, left = added.size
  blocks.extend(added)
  while left > 0 {
    invariant blocks[..unmoved] == (old blocks)[..unmoved]
    invariant every block: Block {
      blocks[unmoved + left..].has(block)
        == ((old blocks)[unmoved..].has(block) or added[left..].has(block))
    }

    if unmoved > 0 and blocks[unmoved - 1].index > added[left - 1].index {
      unmoved -= 1
      blocks[unmoved + left] = blocks[unmoved]
    } else {
      left -= 1
      blocks[unmoved + left] = added[left]
    }
  }
}

inline fn combine(edit blocks: [Block], at: Int, added: Block) {
  proved require holds(blocks, at, added.index)
  claim every number: u32 {
    is_in(blocks, number) == (is_in(old blocks, number) or added.has(number))
  }

  blocks[at].bits |= added.bits
  prove every number: u32 {
    blocks[at].has(number) == ((old blocks)[at].has(number) or added.has(number))
  }
}

inline fn holds(blocks: [Block], at: Int, index: u32) -> Bool {
  blocks.get(at) is some(block) and block.index == index
}

// Returns the first position from `start` on whose index is at least `index`. The stride doubles,
// so that adding a few numbers to a large set doesn't read all of it.
inline fn seek(blocks: [Block], start: Int, index: u32) -> Int {
  // In sets of a like size, it's usually one of the first two.
  if start + 1 < blocks.size and blocks[start + 1].index >= index {
    return start + Int(blocks[start].index < index)
  }

  var at = start, stride = 1
  while at + stride <= blocks.size and blocks[at + stride - 1].index < index {
    at += stride
    stride *= 2
  }

  at + blocks[at..min(at + stride - 1, blocks.size)].partition_point(block => block.index < index)
}
