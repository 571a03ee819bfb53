// The heap's words, and the tables beside them that say where the objects and references are. An
// object has no header, so it takes exactly the words that were asked for.
part sliding

import parallel
import ./bits { block_of, block_words, position_of }
import ./live_map { LiveMap }

// Bit n of `references` is set if the object's word n holds one.
pub data SmallObject { start: Size, references: u64 }

// Describes 64 words.
type Block {
  // A bit is set at each object's first word, and at the top of the heap.
  starts: u64 = 0,
  // A bit is set at each word that holds a reference.
  references: u64 = 0,
  // This lets an object's bounds be found without a search, however many blocks it covers. If the
  // block has a start, it's where its last object ends. Otherwise it's where its one object starts.
  link: Size = 0,
}

// Words are zeroed this many at a time, which is few enough to stay in the fastest cache.
const batch_words = 512

// How far above the top each new object prefetches, so that the next batch is cached when it's due.
const prefetch_words = 2 * batch_words

// Objects fill the words below top, with no gaps. The lists end a little above that, and the words
// in between are zeros. Growing into reserved memory also gets huge pages, which a list that starts
// out full of zeros doesn't.
pub type Space {
  words: List<u64> = [],
  blocks: List<Block> = [Block { starts: 1 }],
  pub readonly capacity: Size,
  pub readonly top: Size = 0,
  // The start of the object that was pushed last, or the top if there's been a slide since.
  newest: Size = 0,
}

pub fn Space.new(capacity: Size) -> Space {
  var space = Space { capacity }
  space.prepare(0)
  space
}

pub fn Space.room(self) -> Int { @capacity - @top }

// Zeroes the words for an object, and a batch after it.
fn Space.prepare(edit self, size: Size) {
  // These only do anything the first time, or in a copy of a heap.
  @words.reserve_exact(@capacity - @words.size)
  @blocks.reserve_exact(blocks_for(@capacity) - @blocks.size)

  end = min(@top + size + batch_words, @capacity)
  @words.grow_to(end, 0)
  @blocks.grow_to(blocks_for(end), Block {})
  for ahead in 0..batch_words / block_words by 2 { @blocks.prefetch(@blocks.size + ahead) }
}

// The top of a full heap needs a bit too, and `small_object_at` reads one block further.
fn blocks_for(words: Size) -> Size { block_of(words) + 2 }

// Adds an object of zeros at the top, and returns its address.
pub inline fn Space.push(edit self, size: Int) -> Size {
  require 1 <= size <= @room()

  start = @top
  end = start + size
  if end > @words.size { @prepare(size) }
  @words.prefetch(start + prefetch_words)
  @words.prefetch(start + prefetch_words + 8)
  @blocks[block_of(end)].starts |= bits.only(position_of(end))

  // This is right even if the object doesn't leave its block, and is cheaper than asking.
  @blocks[block_of(start)].link = end
  if size > block_words { link_covered_blocks(edit @blocks, start, end) }
  @newest = start
  @top = end
  start
}

// Links the blocks that lie wholly inside an object to its start.
fn link_covered_blocks(edit blocks: [Block], start: Size, end: Size) {
  for block in block_of(start) + 1..block_of(end) { blocks[block].link = start }
}

// Returns the first address of the object that an address is in. Whether that's in this block or
// the one before is hard to predict, so both are read.
pub inline fn Space.start_of(self, address: Size) -> Int {
  require address < @top

  block = block_of(address)
  previous = @blocks[max(block - 1, 0)]
  here = @blocks[block].starts & bits.through(position_of(address))
  starts = if here == 0 { previous.starts } else { here }
  if starts == 0 { return previous.link }
  (block - Int(here == 0)) * block_words + bits.highest(starts)
}

// Returns the address just past the object that an address is in.
pub inline fn Space.end_of(self, address: Size) -> Int {
  require address < @top

  found = @end_or_start(address)
  if found > address { found } else { @blocks[block_of(found)].link }
}

// The same, except that if the address's block has no start, it returns where the object starts.
inline fn Space.end_or_start(self, address: Size) -> Int {
  block = @blocks[block_of(address)]
  later = (block.starts >> 1) >> position_of(address)
  near = address + 1 + later.trailing_zeros()
  if later == 0 { block.link } else { near }
}

// Whether the word at an offset from an address is in the same object.
pub inline fn Space.is_in_object(self, address: Size, offset: Int) -> Bool {
  require address < @top

  if offset < 0 { return offset >= @start_of(address) - address }

  // Programs mostly use the object that they've just made.
  if address >= @newest { return offset < @top - address }

  // The first test is nearly always enough. Its `max` lets the compiler drop both for an offset
  // of 0.
  offset <= max(@end_or_start(address) - address - 1, 0) or offset < @end_of(address) - address
}

pub fn Space.word(self, address: Size) -> u64 { @words[address] }

pub fn Space.holds_reference(self, address: Size) -> Bool {
  bits.has(@blocks[block_of(address)].references, position_of(address))
}

pub fn Space.put_number(edit self, address: Size, number: u64) {
  @words[address] = number
  @blocks[block_of(address)].references &= ~bits.only(position_of(address))
}

pub fn Space.put_reference(edit self, address: Size, target: Size) {
  @words[address] = u64(target)
  @blocks[block_of(address)].references |= bits.only(position_of(address))
}

// The address that the reference in a word points at.
pub inline fn Space.target(self, address: Size) -> Size {
  word = @words[address]
  if word >= u64(@top) { panic("a reference points above the top of the heap") }
  Size(word)
}

pub fn Space.starts_in(self, block: Size) -> u64 { @blocks[block].starts }

// Describes the object that an address is in, unless it reaches more than 32 words to either side.
// One window of bits around the address then has all that's needed.
pub inline fn Space.small_object_at(self, address: Size) -> SmallObject? {
  first = try Size.of(address - 31)
  (one, two) = (@blocks[block_of(first)], @blocks[block_of(first) + 1])
  starts = bits.window(one.starts, two.starts, position_of(first))
  (before, after) = (u32.wrap(starts), starts & ~bits.below(32))
  if before == 0 or after == 0 { return none }

  skipped = bits.highest(before)
  references = bits.window(one.references, two.references, position_of(first))
  SmallObject { start: first + skipped, references: (references & (after - 1) & ~after) >> skipped }
}

// Visits each block that an object has words in, with the block's first address and a mask of the
// object's references there.
pub inline fn Space.each_block_of(self, start: Size, visit: fn(Size, u64)) {
  last = @end_of(start) - 1
  var mask = ~bits.below(position_of(start))
  for block in block_of(start)..block_of(last) + 1 {
    if block == block_of(last) { mask &= bits.through(position_of(last)) }
    visit(block * block_words, @blocks[block].references & mask)
    mask = u64.max_value()
  }
}

// Fetches what `small_object_at` will read.
pub fn Space.prefetch_blocks(self, address: Size) {
  @blocks.prefetch((address - 31) >> 6)
  @blocks.prefetch(((address - 31) >> 6) + 1)
}

pub fn Space.prefetch_word(self, address: Size) { @words.prefetch(address) }
