// A set of u32s, kept as a bit set without its empty words. A set of a few numbers takes a few
// bytes however large they are, and a dense one is combined with another 32 numbers at a time.

// The members from 32 * index up to 32 * index + 31.
pub data Block { index: u32, bits: u32 }

// The blocks are in order of index, and none is empty. Blocks that are passed in have to be too.
pub type SparseSet { pub readonly blocks: List<Block> }

pub fn SparseSet.new() -> SparseSet { SparseSet { blocks: [] } }

fn block_of(number: u32) -> Block { Block { index: number >> 5, bits: 1 << (number & 31) } }

pub fn SparseSet.is_empty(self) -> Bool { @blocks.is_empty() }

pub fn SparseSet.clear(edit self) { @blocks.clear() }

pub fn SparseSet.count(self) -> Int { @blocks.sum(block => Int(block.bits.count_ones())) }

// Visits the members from the smallest up.
pub fn SparseSet.each_member<E>(self, visit: fn(u32) fails E) {
  for block in @blocks {
    var bits = block.bits
    while bits != 0 {
      visit(block.index * 32 + u32(bits.trailing_zeros()))
      bits &= bits - 1
    }
  }
}

// Returns whether the number is new.
pub fn SparseSet.add(edit self, number: u32) -> ignorable Bool {
  added = block_of(number)
  at = @blocks.partition_point(block => block.index < added.index)
  if not holds(@blocks, at, added.index) {
    @blocks.insert(at, added)
    return true
  }

  is_new = (@blocks[at].bits & added.bits) == 0
  @blocks[at].bits |= added.bits
  is_new
}

pub fn SparseSet.add_all(edit self, added: [Block]) {
  if @blocks.is_empty() {
    @blocks.extend(added)
    return
  }

  var at = 0, new_blocks = 0
  for block in added {
    at = seek(@blocks, at, block.index)
    if holds(@blocks, at, block.index) { @blocks[at].bits |= block.bits } else { new_blocks += 1 }
  }

  // Merge in the new blocks from the back, so that no block moves twice.
  var unmoved = @blocks.size
  @blocks.grow_by(new_blocks, Block { index: 0, bits: 0 })
  for block in reverse added {
    if new_blocks == 0 { break }
    while unmoved > 0 and @blocks[unmoved - 1].index > block.index {
      unmoved -= 1
      @blocks[unmoved + new_blocks] = @blocks[unmoved]
    }

    if not holds(@blocks, unmoved - 1, block.index) {
      new_blocks -= 1
      @blocks[unmoved + new_blocks] = block
    }
  }
}

inline fn holds(blocks: [Block], at: Int, index: u32) -> Bool {
  blocks.get(at) is some(block) and block.index == index
}

// Returns the first position from `start` on whose index is at least `index`. The stride doubles,
// so that adding a few numbers to a large set doesn't read all of it.
inline fn seek(blocks: [Block], start: Int, index: u32) -> Int {
  var at = start, stride = 1
  while at + stride <= blocks.size and blocks[at + stride - 1].index < index {
    at += stride
    stride *= 2
  }

  at + blocks[at..min(at + stride - 1, blocks.size)].partition_point(block => block.index < index)
}
