// A bit for each word that survives a collection, and a running total for each block. A word's new
// address is the number of live words below it, which is one total plus a count of bits.
part live_map_proofs

import ./bits { block_of, block_words, position_of }

// The two are side by side so that finding a new address reads one cache line.
pub data Block { live: u64 = 0, live_before: Size = 0 }

pub type LiveMap { pub blocks: List<Block> }

pub fn LiveMap.new(capacity: Size) -> LiveMap {
  // Unlike `List.filled`, this gets huge pages.
  var blocks = List<Block>()
  blocks.reserve_exact(block_of(capacity) + 1)
  blocks.grow_to(block_of(capacity) + 1, Block {})
  LiveMap { blocks }
}

// Forgets the marks in the blocks up to the one that has `top`. Later blocks must not be read until
// they've been cleared too.
pub fn LiveMap.clear(edit self, top: Size) { @blocks[..block_of(top) + 1].fill(Block {}) }

pub fn LiveMap.is_live(self, address: Size) -> Bool {
  bits.has(@blocks[block_of(address)].live, position_of(address))
}

// Marks the words from start up to end.
pub fn LiveMap.mark(edit self, start: Size, end: Size) {
  require start < end

  last = end - 1
  var mask = ~bits.below(position_of(start))
  for block in block_of(start)..block_of(last) {
    @blocks[block].live |= mask
    mask = u64.max_value()
  }

  @blocks[block_of(last)].live |= mask & bits.through(position_of(last))
}

// Works out the totals that new_address needs, for the addresses up to `top`.
pub fn LiveMap.add_up(edit self, top: Size) {
  claim @is_added_up(top)
  claim @blocks.size == old @blocks.size
  claim every index, block in @blocks { block.live == (old @blocks)[index].live }

  var total = 0
  for index in 0..block_of(top) + 1 {
    invariant if index == 0 {
      total == 0
    } else {
      @is_added_up(64 * (index - 1)) and total == @blocks[index - 1].total()
    }

    @blocks[index].live_before = total
    total += @blocks[index].live.count_ones()
  }
}

pub fn LiveMap.new_address(self, address: Size) -> Size {
  block = @blocks[block_of(address)]
  block.live_before + bits.count_below(block.live, position_of(address))
}

// Returns the live address below `top` that moves to this one.
pub fn LiveMap.old_address(self, address: Size, top: Size) -> Size {
  block = @blocks[..block_of(top) + 1].partition_point(block => block.live_before <= address) - 1
  var live = @blocks[block].live
  for _ in @blocks[block].live_before..address { live &= live - 1 }
  block * block_words + bits.lowest(live)
}

pub fn LiveMap.block_bits(self, block: Size) -> u64 { @blocks[block].live }

// Returns the first live address from `from` up, or top if there's none below that.
pub fn LiveMap.next_live(self, from: Size, top: Size) -> Size {
  claim if from <= top { @is_next(from, top, true, result) }

  @next(from, top, true)
}

pub fn LiveMap.next_dead(self, from: Size, top: Size) -> Size {
  claim if from <= top { @is_next(from, top, false, result) }

  @next(from, top, false)
}

inline fn LiveMap.next(self, from: Size, top: Size, is_live: Bool) -> Size {
  claim if from <= top { @is_next(from, top, is_live, result) }

  var mask = ~bits.below(position_of(from))
  for block in block_of(from)..block_of(top) + 1 {
    invariant every position in 0..64 {
      bits.has(mask, position) == (64 * block + position >= from)
    }

    invariant every address in from..64 * block { @is_marked(address) != is_live }

    found = mask & if is_live { @blocks[block].live } else { ~@blocks[block].live }

    prove every address in 64 * block..64 * block + 64 {
      bits.has(found, address % 64) == (address >= from and @is_marked(address) == is_live)
    }

    if found != 0 { return min(block * block_words + bits.lowest(found), top) }
    mask = u64.max_value()
  }

  top
}
