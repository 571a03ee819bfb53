// Arithmetic for bitmaps that have a bit for each word of the heap. The heap is divided into blocks
// of 64 words, so that a block's bits are one u64, with its first word in the lowest bit.

pub const block_words = 64

// A word's position in its block.
pub type Position = Int where 0 <= it < block_words

pub fn block_of(address: Size) -> Size { address >> 6 }

pub fn position_of(address: Size) -> Position { address & 63 }

pub fn has(bits: u64, position: Position) -> Bool { ((bits >> position) & 1) == 1 }

pub fn only(position: Position) -> u64 { u64(1) << position }

// A mask of the positions before this one.
pub fn below(position: Position) -> u64 { only(position) - 1 }

// A mask of this position and those before it.
pub fn through(position: Position) -> u64 { u64.max_value() >> (63 - position) }

pub fn lowest(bits: u64) -> Position {
  require bits != 0

  bits.trailing_zeros()
}

pub fn highest(bits: u64) -> Position {
  require bits != 0

  63 - bits.leading_zeros()
}

// Keeps only the lowest run of consecutive set bits. Adding the lowest bit carries through that run
// and clears it.
pub fn lowest_run(bits: u64) -> u64 { bits & ~(bits +% (bits & (0 -% bits))) }
