// Which links a slide has to make, and which thread makes each.
part of space

// The first block of the chunk that a block is in.
spec fn Goal.chunk_of(self, index: Int) -> Int {
  opaque
  if @chunk_blocks < 1 or index < @first_block { return -1 }
  index - (index - @first_block) % @chunk_blocks
}

spec fn Goal.starts_chunk(self, address: Int) -> Bool {
  address >= 0 and address % 64 == 0 and @chunk_of(address / 64) == address / 64
}

spec fn Goal.has_start_in(self, index: Int) -> Bool {
  opaque
  any at in 64 * index..64 * index + 64 { @is_start(at) }
}

// Whether a block's chunk has a start on each side of the block's end, and so can link it.
spec fn Goal.is_inside_chunk(self, index: Int) -> Bool {
  opaque
  chunk = @chunk_of(index)
  (any low in chunk..index + 1 { @has_start_in(low) })
    and any high in index + 1..min(chunk + @chunk_blocks, @top() / 64) { @has_start_in(high) }
}

// Whether this is the link that a block has to end up with.
spec fn Goal.is_link(self, index: Int, link: Int) -> Bool {
  opaque
  @is_start(link)
    and if @has_start_in(index) {
      link >= 64 * index + 64 and every at in 64 * index + 64..link { not @is_start(at) }
    } else {
      link < 64 * index and every at in link + 1..64 * index { not @is_start(at) }
    }
}

// Whether these are a block's final start bits, with or without the one at the top.
spec fn Goal.has_starts(self, starts: u64, index: Int) -> Bool {
  opaque
  every at in 0..64 {
    64 * index + at == @top() or bits.has(starts, at) == @is_start(64 * index + at)
  }
}

// Whether the blocks below `linked` have their links, and so do those that a chunk could link.
spec fn Goal.has_links(self, blocks: [Block], linked: Int) -> Bool {
  @top() / 64 <= blocks.size and every index in 0..@top() / 64 {
    if index < linked or @is_inside_chunk(index) { @is_link(index, blocks[index].link) }
  }
}

// The same, of a Space that has been cut off at its new top, and has all its bits.
spec fn Goal.is_linked_below(self, space: Space, linked: Int) -> Bool {
  space.top == @top()
    and space.blocks.size == space.top / 64 + 2
    and @has_blocks(space.blocks, 0, space.top + 1)
    and @has_links(space.blocks, linked)
}

spec fn has_same_bits(blocks: [Block], others: [Block]) -> Bool {
  blocks.size == others.size and every at, block in blocks {
    block.starts == others[at].starts and block.references == others[at].references
  }
}

// A whole number of chunks after the start of one is the start of another.
proof fn chunks_follow(goal: Goal, chunk: Int, count: Int) {
  require goal.chunk_blocks >= 1,
    count >= 0,
    chunk >= 0,
    chunk == goal.first_block or goal.chunk_of(chunk) == chunk
  claim goal.chunk_of(chunk + count * goal.chunk_blocks) == chunk + count * goal.chunk_blocks
}

proof fn chunk_is_shared(goal: Goal, chunk: Int, index: Int) {
  require chunk >= 0, goal.chunk_of(chunk) == chunk
  claim if chunk <= index < chunk + goal.chunk_blocks { goal.chunk_of(index) == chunk }
}

proof fn starts_show(goal: Goal, starts: u64, index: Int) {
  require goal.has_starts(starts, index), index < goal.top() / 64, index >= 0
  claim goal.has_start_in(index) == (starts != 0)
}

proof fn cut_heap_has_bits(goal: Goal, space: Space) {
  require space.top == goal.top(), space.blocks.size == space.top / 64 + 2
  require goal.has_blocks(space.blocks, 0, space.top + 1)
  claim every at in 0..64 * space.blocks.size {
    space.is_start(at) == goal.is_start(at) and space.is_reference(at) == goal.is_reference(at)
  }
}

proof fn cut_heap_has_starts(goal: Goal, space: Space) {
  require space.top == goal.top(), space.blocks.size == space.top / 64 + 2
  require goal.has_blocks(space.blocks, 0, space.top + 1)
  claim every index in 0..space.top / 64 + 1 {
    goal.has_starts(space.blocks[index].starts, index)
      and goal.has_start_in(index) == (space.blocks[index].starts != 0)
  } by {
    if index < space.top / 64 { starts_show(goal, space.blocks[index].starts, index) }
  }

  claim goal.has_start_in(space.top / 64) by { prove goal.is_start(space.top) }
}

// Whether one object takes exactly the addresses in start..end.
spec fn Goal.is_object(self, start: Int, end: Int) -> Bool {
  0 <= start < end
    and @is_start(start)
    and @is_start(end)
    and every at in start + 1..end { not @is_start(at) }
}

// One object runs from the last start in a block to the first in the next block that has any.
proof fn object_between(goal: Goal, blocks: [Block], first: Int, previous: Int, next: Int) {
  require first >= 0, 0 <= previous < next < blocks.size
  require every at in previous..next + 1 {
    goal.has_starts(blocks[at].starts, first + at)
      and (blocks[at].starts != 0) == (at == previous or at == next)
  }

  spec start = 64 * (first + previous) + bits.highest(blocks[previous].starts)
  spec end = 64 * (first + next) + bits.lowest(blocks[next].starts)
  claim goal.is_object(start, end)

  prove every at in start + 1..end { not goal.is_start(at) } by {
    prove goal.has_starts(blocks[at / 64 - first].starts, at / 64)
  }
}

// A link reaches no further than the next start, so it stays right if the starts up to there do.
proof fn old_link_stays(goal: Goal, blocks: [Block], settled: Int, index: Int) {
  require 0 <= index < settled / 64, is_linked(blocks, index), has_start(blocks, settled)
  require every at in 0..settled + 1 { goal.is_start(at) == has_start(blocks, at) }
  claim goal.is_link(index, blocks[index].link)

  starts_in_block(blocks, index)
}
