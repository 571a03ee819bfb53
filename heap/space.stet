// The heap's words, and the tables beside them that say where the objects and references are. An
// object has no header, so it takes exactly the words that were asked for.
part sliding

import hint
import ./bits { block_of, block_words, position_of }
import ./live_map { LiveMap }

// The addresses from start up to, but not including, end.
pub data Span { start: Size, end: Size }

// Describes 64 words. The last two fields let an object's bounds be found without a search, however
// many blocks it covers.
type Block {
  // A bit is set at each object's first word, and at the top of the heap.
  starts: u64 = 0,
  // A bit is set at each word that holds a reference.
  references: u64 = 0,
  // The last start before this block, and the first one after it, where there is one.
  previous_start: Size = 0,
  next_start: Size = 0,
}

// Words are zeroed this many at a time, which is few enough to stay in the fastest cache.
const batch_words = 512

// How far above the top each new object prefetches, so that the next batch is cached when it's due.
const prefetch_words = 2 * batch_words

// Objects fill the words below top, with no gaps. The lists end a little above that, and the words
// in between are zeros. Growing into reserved memory also gets huge pages, which a list that starts
// out full of zeros doesn't.
pub type Space {
  words: List<u64> = [],
  blocks: List<Block> = [Block { starts: 1 }],
  pub readonly capacity: Size,
  pub readonly top: Size = 0,
}

pub fn Space.new(capacity: Size) -> Space {
  var space = Space { capacity }
  space.prepare(0)
  space
}

pub fn Space.room(self) -> Int { @capacity - @top }

// Zeroes the words for an object, and a batch after it.
fn Space.prepare(edit self, size: Size) {
  hint.no_inline()

  // These only do anything the first time, or in a copy of a heap.
  @words.reserve_exact(@capacity - @words.size)
  @blocks.reserve_exact(blocks_for(@capacity) - @blocks.size)

  end = min(@top + size + batch_words, @capacity)
  @words.grow_to(end, 0)
  @blocks.grow_to(blocks_for(end), Block {})
}

// The top of a full heap needs a bit too, even if that takes another block.
fn blocks_for(words: Size) -> Size { block_of(words) + 1 }

// Adds an object of zeros at the top, and returns its address.
pub inline fn Space.push(edit self, size: Int) -> Size {
  require 1 <= size <= @room()

  start = @top
  end = start + size
  if end > @words.size { @prepare(size) }
  @words.prefetch(start + prefetch_words)
  @words.prefetch(start + prefetch_words + 8)
  @blocks[block_of(end)].starts |= bits.only(position_of(end))
  link_starts(edit @blocks, start, end)
  @top = end
  start
}

// Records two consecutive starts in the blocks that lie between them.
fn link_starts(edit blocks: [Block], start: Size, next: Size) {
  for block in block_of(start)..block_of(next) {
    blocks[block].next_start = next
    blocks[block + 1].previous_start = start
  }
}

// Returns the bounds of the object that an address is in.
pub fn Space.object_at(self, address: Size) -> Span {
  require address < @top

  block = @blocks[block_of(address)]
  base = address - position_of(address)
  before = block.starts & bits.through(position_of(address))
  after = block.starts ^ before
  Span {
    start: if before == 0 { block.previous_start } else { base + bits.highest(before) },
    end: if after == 0 { block.next_start } else { base + bits.lowest(after) },
  }
}

pub fn Space.word(self, address: Size) -> u64 { @words[address] }

pub fn Space.holds_reference(self, address: Size) -> Bool {
  bits.has(@blocks[block_of(address)].references, position_of(address))
}

pub fn Space.put_number(edit self, address: Size, number: u64) {
  @words[address] = number
  @blocks[block_of(address)].references &= ~bits.only(position_of(address))
}

pub fn Space.put_reference(edit self, address: Size, target: Size) {
  @words[address] = u64(target)
  @blocks[block_of(address)].references |= bits.only(position_of(address))
}

// Visits the address that each of an object's references points at. It doesn't read its numbers.
pub inline fn Space.each_target(self, object: Span, visit: fn(Size)) {
  last = object.end - 1
  var mask = ~bits.below(position_of(object.start))
  for block in block_of(object.start)..block_of(last) + 1 {
    if block == block_of(last) { mask &= bits.through(position_of(last)) }
    var references = @blocks[block].references & mask
    while references != 0 {
      visit(Size(@words[block * block_words + bits.lowest(references)]))
      references &= references - 1
    }

    mask = u64.max_value()
  }
}

pub fn Space.prefetch(self, address: Size) {
  @blocks.prefetch(block_of(address))
  @words.prefetch(address)
}
