// The heap's words, and the tables beside them that say where the objects and references are. An
// object has no header, so it takes exactly the words that were asked for.
part linking_proofs, sliding, sliding_proofs, space_proofs

import parallel
import ./bits { block_of, block_words, position_of }
import ./live_map { LiveMap }
import ./sharing { most_blocks }
import ./span { Span }

// Bit n of `references` is set if the object's word n holds one.
pub data SmallObject { start: Size, references: u64 }

// Describes 64 words.
type Block {
  // A bit is set at each object's first word, and at the top of the heap.
  starts: u64 = 0,
  // A bit is set at each word that holds a reference.
  references: u64 = 0,
  // This lets an object's bounds be found without a search, however many blocks it covers. If the
  // block has a start, it's where its last object ends. Otherwise it's where its one object starts.
  link: Size = 0,
}

// Words are zeroed this many at a time, which is few enough to stay in the fastest cache.
const batch_words = 512

// How far above the top each new object prefetches, so that the next batch is cached when it's due.
const prefetch_words = 2 * batch_words

// A small object is found in a window of 64 bits, which starts this many words before the address.
const window_lead = block_words / 2 - 1

// Objects fill the words below top, with no gaps. The lists end a little above that, and the words
// in between are zeros. Growing into reserved memory also gets huge pages, which a list that starts
// out full of zeros doesn't.
pub type Space {
  words: List<u64> = [],
  blocks: List<Block> = [Block { starts: 1 }],
  pub readonly capacity: Size,
  pub readonly top: Size = 0,
  // The start of the object that was pushed last, or the top if there's been a slide since.
  newest: Size = 0,
}

pub fn Space.new(capacity: Size) -> Space {
  claim result.is_valid() and result.top == 0 and result.capacity == capacity

  var space = Space { capacity }
  space.prepare(0)
  space
}

pub fn Space.room(self) -> Int { @capacity - @top }

// Zeroes the words for an object, and a batch after it.
fn Space.prepare(edit self, size: Size) {
  proved require @words.size <= min(@top + size, @capacity) and @blocks.size <= @words.size / 64 + 2
  claim min(@top + size, @capacity) <= @words.size <= @capacity
    and @blocks.size == @words.size / 64 + 2
  claim @words.size >= old @words.size
  claim every at, word in @words {
    word == if at < old @words.size { (old @words)[at] } else { 0 }
  }

  claim every at, block in @blocks {
    block == if at < old @blocks.size { (old @blocks)[at] } else { Block {} }
  }

  // These only do anything the first time, or in a copy of a heap.
  @words.reserve_exact(@capacity - @words.size)
  @blocks.reserve_exact(blocks_for(@capacity) - @blocks.size)

  end = min(@top + size + batch_words, @capacity)
  @words.grow_to(end, 0)
  @blocks.grow_to(blocks_for(end), Block {})
  for ahead in 0..batch_words / block_words by 2 { @blocks.prefetch(@blocks.size + ahead) }
}

// The top of a full heap needs a bit too, and `small_object_at` reads one block further.
fn blocks_for(words: Size) -> Size { block_of(words) + 2 }

// Adds an object of zeros at the top, and returns its address.
pub inline fn Space.push(edit self, size: Int) -> Size {
  require 1 <= size <= @room()
  proved require @is_valid()
  claim @is_valid() and @capacity == old @capacity
  claim result == old @top and @top == result + size and @is_object(result, @top)
  claim every at in result..@top { @value(at) == 0 and not @is_reference(at) }
  claim every at in 0..result { @has_same_word(old self, at) }

  start = @top
  end = start + size
  if end > @words.size { @prepare(size) }
  spec prepared = @blocks

  @words.prefetch(start + prefetch_words)
  @words.prefetch(start + prefetch_words + 8)
  @blocks[block_of(end)].starts |= bits.only(position_of(end))

  // This is right even if the object doesn't leave its block, and is cheaper than asking.
  @blocks[block_of(start)].link = end
  if size > block_words { link_covered_blocks(edit @blocks, start, end) }
  @newest = start
  @top = end

  prove every at in 0..64 {
    bits.has(@blocks[end / 64].starts, at)
      == (bits.has(prepared[end / 64].starts, at) or at == end % 64)
  }

  prove every at in 0..64 * @blocks.size { @is_start(at) == (at == end or (old self).is_start(at)) }
  prove every block in 0..start / 64 { is_linked(@blocks, block) }

  prove @is_object(start, end)
  prove if start / 64 < end / 64 { is_linked(@blocks, start / 64) } by {
    prove @blocks[start / 64].starts != 0
  }

  prove every block in start / 64 + 1..end / 64 { is_linked(@blocks, block) } by {
    starts_in_block(@blocks, block)
  }

  prove @is_blank_above_top()
  start
}

// Links the blocks that lie wholly inside an object to its start.
fn link_covered_blocks(edit blocks: [Block], start: Size, end: Size) {
  proved require end / 64 <= blocks.size
  claim every at, block in blocks {
    was = (old blocks)[at]
    block.starts == was.starts
      and block.references == was.references
      and block.link == if start / 64 < at < end / 64 { start } else { was.link }
  }

  for block in block_of(start) + 1..block_of(end) { blocks[block].link = start }
}

// Returns the first address of the object that an address is in. Whether that's in this block or
// the one before is hard to predict, so both are read.
pub inline fn Space.start_of(self, address: Size) -> Int {
  require address < @top
  proved require @is_valid()
  claim result == @object_of(address)

  block = block_of(address)
  previous = @blocks[max(block - 1, 0)]
  here = @blocks[block].starts & bits.through(position_of(address))
  starts = if here == 0 { previous.starts } else { here }
  if starts == 0 { return previous.link }
  (block - Int(here == 0)) * block_words + bits.highest(starts)
}

// Returns the address just past the object that an address is in.
pub inline fn Space.end_of(self, address: Size) -> Int {
  require address < @top
  proved require @is_valid()
  claim address < result and @is_object(@object_of(address), result)

  found = @end_or_start(address)
  if found > address { found } else { @blocks[block_of(found)].link }
}

// The same, except that if the address's block has no start, it returns where the object starts.
inline fn Space.end_or_start(self, address: Size) -> Int {
  proved require @is_valid() and address < @top
  claim if result > address {
    @is_object(@object_of(address), result)
  } else {
    result == @object_of(address) and result / 64 < address / 64
  }

  block = @blocks[block_of(address)]
  later = (block.starts >> 1) >> position_of(address)
  near = address + 1 + later.trailing_zeros()

  proof bits.trailing_zeros_finds_lowest(later)
  prove every at in address + 1..address / 64 * 64 + 64 {
    @is_start(at) == bits.has(later, at - address - 1)
  }

  if later == 0 { block.link } else { near }
}

// Whether the word at an offset from an address is in the same object.
pub inline fn Space.is_in_object(self, address: Size, offset: Int) -> Bool {
  require address < @top
  proved require @is_valid()
  claim result
    == (0 <= address + offset < @top and @object_of(address + offset) == @object_of(address))

  if offset < 0 { return offset >= @start_of(address) - address }

  // Programs mostly use the object that they've just made.
  if address >= @newest { return offset < @top - address }

  // The first test is nearly always enough. Its `max` lets the compiler drop both for an offset
  // of 0.
  offset <= max(@end_or_start(address) - address - 1, 0) or offset < @end_of(address) - address
}

pub inline fn Space.word(self, address: Size) -> u64 {
  proved require @is_valid() and address < @top

  @words[address]
}

pub fn Space.words_in(self, span: Span) -> List<u64> {
  proved require @is_valid() and span.start <= span.end <= @top
  claim result.size == span.size() and every at, word in result { word == @value(span.start + at) }

  // Unlike `copy`, this gets huge pages.
  var words = List<u64>()
  words.reserve_exact(span.size())
  words.extend(@words[span.start..span.end])
  words
}

pub inline fn Space.holds_reference(self, address: Size) -> Bool {
  proved require @is_valid() and address < @top

  bits.has(@blocks[block_of(address)].references, position_of(address))
}

pub fn Space.put_number(edit self, address: Size, number: u64) {
  proved require @is_valid() and address < @top
  claim @is_valid() and @is_only_written_at(old self, address)
  claim @value(address) == number and not @is_reference(address)

  @words[address] = number
  @blocks[block_of(address)].references &= ~bits.only(position_of(address))
}

pub fn Space.put_reference(edit self, address: Size, target: Size) {
  proved require @is_valid() and address < @top and target < @top
  claim @is_valid() and @is_only_written_at(old self, address)
  claim @value(address) == target and @is_reference(address)

  @words[address] = u64(target)
  @blocks[block_of(address)].references |= bits.only(position_of(address))
}

// Writes numbers over a row of numbers.
pub fn Space.put_numbers(edit self, address: Size, numbers: [u64]) {
  spec end = address + numbers.size
  proved require @is_valid() and end <= @top and every at in address..end { not @is_reference(at) }
  claim @is_valid() and @has_layout_of(old self)
  claim every at in 0..@top {
    @value(at)
      == if address <= at < end { Int(numbers[at - address]) } else { (old self).value(at) }
  }

  @words[address..address + numbers.size].copy_from(numbers)
}

// The same, with what some other words hold, even if that's a reference's address.
pub fn Space.copy_numbers(edit self, from: Span, address: Size) {
  spec end = address + from.size()
  proved require @is_valid() and from.start <= from.end <= @top and end <= @top
  proved require every at in address..end { not @is_reference(at) }
  claim @is_valid() and @has_layout_of(old self)
  claim every at in 0..@top {
    @value(at) == (old self).value(if address <= at < end { at - address + from.start } else { at })
  }

  @words.copy_items(from.start, address, from.size())
}

// A mask of the references in the 64 words from an address.
pub inline fn Space.references_from(self, address: Size) -> u64 {
  proved require @is_valid() and address < @top
  claim every at in 0..64 { bits.has(result, at) == @is_reference(address + at) }

  block = block_of(address)
  bits.window(@blocks[block].references, @blocks[block + 1].references, position_of(address))
}

// Turns the numbers that such a mask picks into references to the addresses that they hold.
pub inline fn Space.add_references(edit self, address: Size, mask: u64) {
  proved require @is_valid() and address < @top and every at: Int {
    if bits.has_at(mask, address, at) { at < @top and @value(at) < @top }
  }

  claim @is_valid() and @top == old @top and @capacity == old @capacity
  claim every at: Int {
    @is_reference(at) == ((old self).is_reference(at) or bits.has_at(mask, address, at))
      and @is_start(at) == (old self).is_start(at)
      and @value(at) == (old self).value(at)
  }

  (here, next) = bits.split(mask, position_of(address))
  @blocks[block_of(address)].references |= here
  @blocks[block_of(address) + 1].references |= next
}

// The address that the reference in a word points at.
pub inline fn Space.target(self, address: Size) -> Size {
  proved require @is_valid() and @is_reference(address)
  claim result == @value(address) and result < @top

  Size(@words[address])
}

pub inline fn Space.starts_in(self, block: Size) -> u64 {
  proved require @is_valid() and block <= @top / 64
  claim every at in 0..64 { bits.has(result, at) == @is_start(64 * block + at) }

  @blocks[block].starts
}

// Describes the object that an address is in, if both of its ends are in the window around that
// address. One read of each table then has all that's needed.
pub inline fn Space.small_object_at(self, address: Size) -> SmallObject? {
  proved require @is_valid() and address < @top
  claim if result is some(object) {
    object.start == @object_of(address) and every field: Int {
      bits.has_at(object.references, object.start, field)
        == (@is_reference(field) and @object_of(field) == object.start)
    }
  }

  first = try Size.of(address - window_lead)
  (one, two) = (@blocks[block_of(first)], @blocks[block_of(first) + 1])
  starts = bits.window(one.starts, two.starts, position_of(first))
  (before, after) = (starts & bits.through(window_lead), starts & ~bits.through(window_lead))
  if before == 0 or after == 0 { return none }

  skipped = bits.highest(before)
  references = bits.window(one.references, two.references, position_of(first))
  own = (references & bits.below_lowest(after)) >> skipped
  spec end = bits.lowest(after)
  prove every at in first..first + 64 { @is_start(at) == bits.has(starts, at - first) }
  prove every at in 0..64 {
    if skipped < at < end { not bits.has(starts, at) }
  } by bits

  prove @is_start(first + skipped) and @is_start(first + end)
  SmallObject { start: first + skipped, references: own }
}

// A mask of the references in the part of a block that's in start..end.
pub inline fn Space.references_in(self, block: Size, start: Size, end: Size) -> u64 {
  proved require @is_valid() and start < end <= @top and start / 64 <= block <= (end - 1) / 64
  claim every at in 0..64 {
    bits.has(result, at) == (start <= 64 * block + at < end and @is_reference(64 * block + at))
  }

  var references = @blocks[block].references
  if block == block_of(start) { references &= ~bits.below(position_of(start)) }
  if block == block_of(end - 1) { references &= bits.through(position_of(end - 1)) }
  references
}

// Fetches what `small_object_at` will read.
pub fn Space.prefetch_blocks(self, address: Size) {
  // This is -1 near the bottom of the heap, which `block_of` would refuse and a prefetch ignores.
  block = (address - window_lead) >> 6
  @blocks.prefetch(block)
  @blocks.prefetch(block + 1)
}

pub fn Space.prefetch_word(self, address: Size) { @words.prefetch(address) }
