// Slides a Space's live words together, in one pass from the bottom of the heap to the top.
part of space

// Turns the references in dead words into numbers, up to the end of the block that has `end`. A
// dead object that's left in place would otherwise refer to objects that no longer exist.
pub fn Space.drop_dead_references(edit self, live: LiveMap, end: Size) {
  for block in 0..block_of(end) + 1 { @blocks[block].references &= live.block_bits(block) }
}

// Moves each live word to its new address, and rewrites the references to match. Every word below
// `settled` must be marked, and an object must start there unless it's the top. Those words stay
// where they are.
pub simd fn Space.slide(edit self, live: LiveMap, settled: Size) {
  for block in 0..block_of(@top) + 1 {
    @rewrite_references(live, block)
    if block >= block_of(settled) { @move_block(live, block) }
  }

  @top = live.new_address(@top)
  @blocks[block_of(@top)].starts |= bits.only(position_of(@top))
  @newest = @top
  @relink_from(settled)
  @words.truncate(@top)
  @blocks.truncate(blocks_for(@top))
}

// New addresses come from the live map alone, so it doesn't matter whether a target has moved yet.
inline fn Space.rewrite_references(edit self, live: LiveMap, block: Size) {
  var references = @blocks[block].references & live.block_bits(block)
  while references != 0 {
    edit word = @words[block * block_words + bits.lowest(references)]
    word = u64(live.new_address(Size(word)))
    references &= references - 1
  }
}

// Moves a block's live words, with their bits. They land in this block or in earlier ones, whose
// own words have already left.
inline fn Space.move_block(edit self, live: LiveMap, block: Size) {
  base = block * block_words
  to = live.new_address(base)
  starts = replace(edit @blocks[block].starts, 0)
  references = replace(edit @blocks[block].references, 0)

  // Each run of live words is copied at once, and its bits are packed after those of the last run.
  var remaining = live.block_bits(block), moved = 0
  var packed_starts = u64(0), packed_references = u64(0)
  while remaining != 0 {
    first = bits.lowest(remaining)
    run = bits.lowest_run(remaining)
    size = run.count_ones()
    @words.copy_items(base + first, to + moved, size)
    packed_starts |= (starts & run) >> (first - moved)
    packed_references |= (references & run) >> (first - moved)
    moved += size
    remaining ^= run
  }

  // The bits that are shifted out of one block belong in the next.
  shift = position_of(to)
  @blocks[block_of(to)].starts |= packed_starts <<% shift
  @blocks[block_of(to)].references |= packed_references <<% shift
  if shift + moved > block_words {
    @blocks[block_of(to) + 1].starts |= packed_starts >> (block_words - shift)
    @blocks[block_of(to) + 1].references |= packed_references >> (block_words - shift)
  }
}

// Rebuilds the links between blocks, for the objects from `start` up.
inline fn Space.relink_from(edit self, start: Size) {
  var previous = start
  for block in block_of(start)..block_of(@top) + 1 {
    starts = @blocks[block].starts
    if starts == 0 { continue }
    next = block * block_words + bits.lowest(starts)
    if block > block_of(previous) {
      @blocks[block_of(previous)].link = next
      link_covered_blocks(edit @blocks, previous, next)
    }

    previous = block * block_words + bits.highest(starts)
  }
}
