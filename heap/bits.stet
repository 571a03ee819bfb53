// Arithmetic for bitmaps that have a bit for each word of the heap. The heap is divided into blocks
// of 64 words, so that a block's bits are one u64, with its first word in the lowest bit.

pub const block_words = 64

// A word's position in its block.
pub type Position = Int where 0 <= it < block_words

pub fn block_of(address: Size) -> Size { address >> 6 }

pub fn position_of(address: Size) -> Position { address & 63 }

pub fn has(bits: u64, position: Position) -> Bool { ((bits >> position) & 1) == 1 }

// Whether an address's bit is set, in bits whose lowest is for the address `first`.
pub spec fn has_at(bits: u64, first: Int, address: Int) -> Bool {
  first <= address < first + 64 and has(bits, address - first)
}

// Whether an address's bit is set in a whole bitmap.
pub spec fn is_set(blocks: [u64], address: Int) -> Bool {
  0 <= address < 64 * blocks.size and has(blocks[address / 64], address % 64)
}

pub fn only(position: Position) -> u64 {
  claim every other in 0..64 { has(result, other) == (other == position) }

  u64(1) << position
}

// A mask of the positions before this one.
pub fn below(position: Position) -> u64 {
  claim every other in 0..64 { has(result, other) == (other < position) }

  only(position) - 1
}

// A mask of this position and those before it.
pub fn through(position: Position) -> u64 {
  claim every other in 0..64 { has(result, other) == (other <= position) }

  u64.max_value() >> (63 - position)
}

pub fn lowest(bits: u64) -> Position {
  require bits != 0
  claim has(bits, result) and every other in 0..64 { other >= result or not has(bits, other) }

  bits.trailing_zeros()
}

pub fn highest(bits: u64) -> Position {
  require bits != 0
  claim has(bits, result) and every other in 0..64 { other <= result or not has(bits, other) }

  63 - bits.leading_zeros()
}

// A mask of the positions before the lowest bit that's set.
pub fn below_lowest(bits: u64) -> u64 {
  require bits != 0
  claim every other in 0..64 { has(result, other) == (other < lowest(bits)) }

  (bits - 1) & ~bits
}

// Marking's inner loop uses this, so it has no test at run time, and its subtraction has no guard.
pub inline fn without_lowest(bits: u64) -> u64 {
  proved require bits != 0
  claim every at in 0..64 { has(result, at) == (has(bits, at) and at != lowest(bits)) }

  bits & (bits -% 1)
}

// Adds the lowest `size` bits of `run` at a position.
pub inline fn add_run(bits: u64, run: u64, position: Position, size: Int) -> u64 {
  require 1 <= size <= 64
  claim every at in 0..64 {
    has(result, at)
      == (has(bits, at) or (position <= at < position + size and has(run, at - position)))
  }

  bits | ((run & through(size - 1)) <<% position)
}

// The 64 bits from a position in one block, which run on into the next.
pub fn window(bits: u64, next: u64, position: Position) -> u64 {
  claim every at in 0..64 {
    has(result, at)
      == if position + at < 64 { has(bits, position + at) } else { has(next, position + at - 64) }
  }

  (bits >> position) | ((next <<% 1) <<% (63 - position))
}

// The reverse of `window`: the parts of 64 bits from a position that are in each of the two blocks.
pub fn split(bits: u64, position: Position) -> (u64, u64) {
  claim every at in 0..64 {
    has(result.0, at) == (at >= position and has(bits, at - position))
  }

  claim every at in 0..64 {
    has(result.1, at) == (at < position and has(bits, at + 64 - position))
  }

  (bits <<% position, (bits >> 1) >> (63 - position))
}

// Sets every bit from each of the seeds up to, but not including, the next of the stops. Adding a
// seed carries through the positions that aren't stops, and flips them.
pub fn spread(seeds: u64, stops: u64) -> u64 {
  claim every at in 0..64 {
    has(result, at) == (not has(stops, at) and (has(seeds, at) or (at > 0 and has(result, at - 1))))
  }

  open = ~stops
  (((open +% (seeds & open)) ^ open) | seeds) & open
}

// Returns the first address from `from` up whose bit is as wanted, if the bitmap has one.
pub inline fn find(blocks: [u64], from: Size, wanted: Bool) -> Size? {
  claim if result is some(found) {
    from <= found < 64 * blocks.size
      and is_set(blocks, found) == wanted
      and every address in from..found { is_set(blocks, address) != wanted }
  } else {
    every address in from..64 * blocks.size { is_set(blocks, address) != wanted }
  }

  // Most searches end in their first block. A `for` over the blocks is unrolled, which slows those.
  flip = if wanted { 0 } else { u64.max_value() }
  var block = block_of(from)
  var found = ((try blocks.get(block)) ^ flip) & ~below(position_of(from))
  while found == 0 {
    invariant every address in from..64 * block { is_set(blocks, address) != wanted }
    invariant every address in 64 * block..64 * block + 64 {
      has(found, address % 64) == (address >= from and is_set(blocks, address) == wanted)
    }

    decreases blocks.size - block

    block += 1
    found = (try blocks.get(block)) ^ flip
  }

  block * block_words + lowest(found)
}

pub fn count_below(bits: u64, position: Position) -> Int {
  claim 0 <= result <= bits.count_ones()

  (bits & below(position)).count_ones()
}

// The position of the bit that's set, and has this many others set below it.
pub fn select(bits: u64, rank: Size) -> Position {
  proved require rank < bits.count_ones()
  claim has(bits, result) and count_below(bits, result) == rank

  var rest = bits
  proof nothing_is_below_lowest(bits)
  for dropped in 0..rank {
    invariant rest != 0
      and rest == bits & ~below(lowest(rest))
      and count_below(bits, lowest(rest)) == dropped

    proof dropping_lowest_counts_one(bits, lowest(rest))
    rest &= rest - 1
  }

  lowest(rest)
}

proof fn nothing_is_below_lowest(bits: u64) {
  require bits.count_ones() > 0
  claim bits != 0 and bits == bits & ~below(lowest(bits)) and count_below(bits, lowest(bits)) == 0
}

proof fn dropping_lowest_counts_one(bits: u64, position: Position) {
  require has(bits, position), count_below(bits, position) + 1 < bits.count_ones()

  spec rest = bits & ~below(position)
  spec next = rest & (rest -% 1)
  claim next != 0
    and next == bits & ~below(lowest(next))
    and count_below(bits, lowest(next)) == count_below(bits, position) + 1

  count_takes_in_bit(bits, position)
  prove position < 63
  prove if next == 0 { bits & below(position + 1) == bits } by bits
  prove next != 0
  prove bits & below(lowest(next)) == bits & below(position + 1) by bits
  prove next == bits & ~below(lowest(next)) by bits
}

// Counting one position further adds that position's bit.
pub proof fn count_takes_in_bit(bits: u64, position: Position) {
  spec next = if position == 63 { bits.count_ones() } else { count_below(bits, position + 1) }
  claim next == count_below(bits, position) + Int(has(bits, position))
  claim count_below(bits, 0) == 0
}

pub proof fn trailing_zeros_finds_lowest(bits: u64) {
  claim if bits != 0 {
    bits.trailing_zeros() < 64 and has(bits, bits.trailing_zeros())
  }

  claim every at in 0..64 {
    if has(bits, at) { bits != 0 and at >= bits.trailing_zeros() }
  }
}
