// Slides a Space's live words together.
//
// The compacted heap is cut into chunks, and each is filled by one thread from wherever its words
// are now. Chunks are filled in waves from the bottom up, so that no word is overwritten before it
// has been read.
part of space

// How many chunks a wave has when it goes by way of a buffer.
const buffered_chunks = 32

// How far ahead of a copy its words are prefetched.
const read_ahead = 512

type Plan {
  live: read LiveMap,
  old_top: Size,
  new_top: Size,
  chunk_blocks: Size,
  goal: ProofOnly<Goal>,
}
  claim @goal.is_sound() and @live.is_added_up(@old_top) and identical(@goal.live, @live)
  claim @old_top == @goal.before.top and @new_top == @goal.top() and @new_top <= @old_top
  claim @chunk_blocks == @goal.chunk_blocks and @chunk_blocks >= 1

fn Plan.chunk_words(self) -> Size { @chunk_blocks * block_words }

// The words from `first` up, which is the start of a block, and the blocks that describe them.
type Source { first: Size, words: [u64], blocks: [Block] }

// Turns the references in dead words into numbers, up to the end of the block that has `end`. A
// dead object that's left in place would otherwise refer to objects that no longer exist.
pub fn Space.drop_dead_references(edit self, live: LiveMap, end: Size) {
  for block in 0..block_of(end) + 1 { @blocks[block].references &= live.marks[block] }
}

// Moves each live word to its new address, and rewrites the references to match. Every word below
// `settled` must be marked, and an object must start there unless it's the top. Those words stay
// where they are.
pub fn Space.slide(edit self, live: LiveMap, settled: Size, chunk_blocks: Size) {
  spec goal = Goal { before: self, live, first_block: settled / 64, chunk_blocks }
  new_top = live.new_address(@top)
  plan = Plan { live, old_top: @top, new_top, chunk_blocks, goal: proof_only(goal) }
  first = settled - position_of(settled)
  if plan.new_top > settled {
    rewrite_prefix(edit @words[..first], @blocks, plan)
    fill_in_waves(edit @words, edit @blocks, first, plan)
  }

  @cut_off(plan.new_top)
  @link_across_chunks(block_of(first), chunk_blocks)
}

fn rewrite_prefix(edit words: [u64], blocks: [Block], plan: Plan) {
  words.parallel_chunks(plan.chunk_words(), (start, edit chunk) => {
    rewrite_in_place(edit chunk, blocks[block_of(start)..block_of(start + chunk.size)], plan, start)
  })
}

// Fills the addresses from `first` up with the words that belong there.
fn fill_in_waves(edit words: [u64], edit blocks: [Block], first: Size, plan: Plan) {
  buffer_size = min(buffered_chunks * plan.chunk_words(), plan.new_top - first)
  var word_buffer = List.filled(buffer_size, u64(0))
  var block_buffer = List.filled(buffer_size.ceil_div(block_words), Block {})

  var to = first
  while to < plan.new_top {
    from = plan.live.old_address(to, plan.old_top).round_down(block_words)
    vacant = (from - to).round_down(plan.chunk_words())
    end = min(to + max(vacant, buffer_size), plan.new_top)
    (low, high) = (block_of(to), end.ceil_div(block_words))

    if end - to <= vacant {
      // The wave lands wholly below the words that it reads.
      words.edit_split(from, (edit words_below, edit words_above) => {
        blocks.edit_split(block_of(from), (edit blocks_below, edit blocks_above) => {
          source = Source { first: from, words: words_above, blocks: blocks_above }
          fill_chunks(edit words_below[to..end], edit blocks_below[low..high], to, source, plan)
        })
      })
    } else {
      source = Source { first: 0, words, blocks }
      fill_chunks(edit word_buffer[..end - to], edit block_buffer[..high - low], to, source, plan)
      blocks[low..high].copy_from(block_buffer[..high - low])
      words[to..end].parallel_chunks(plan.chunk_words(), (start, edit chunk) => {
        chunk.copy_from(word_buffer[start..start + chunk.size])
      })
    }

    to = end
  }
}

// Fills the words and blocks whose first address is `to`.
fn fill_chunks(edit words: [u64], edit blocks: [Block], to: Size, source: Source, plan: Plan) {
  (chunk_words, chunk_blocks) = (plan.chunk_words(), plan.chunk_blocks)
  parallel.each_index(blocks.size.ceil_div(chunk_blocks), index => {
    edit chunk = words.chunk_up_to(index, chunk_words)
    edit its_blocks = blocks.chunk_up_to(index, chunk_blocks)
    first = to + index * chunk_words
    gather(edit chunk, edit its_blocks, first, source, plan)
    link_within(edit its_blocks, first)
  })
}

// Fills the chunk whose first address is `first`, and its blocks' bits. Each block's references are
// rewritten just after it's filled, while the words ahead are being fetched.
simd fn gather(edit words: [u64], edit blocks: [Block], first: Size, source: Source, plan: Plan) {
  spec goal = plan.goal
  spec end = first + words.size
  proved require first < end <= plan.new_top and blocks.size == (words.size + 63) / 64
  proved require source.is_intact(goal.before, goal.origin(first))
  claim goal.has_words(words, first, words.size, words.size)
  claim goal.has_blocks(blocks, first, words.size)

  live = plan.live
  top = plan.old_top
  blocks.fill(Block {})
  var to = 0, at = live.old_address(first, top)
  var run_end = at
  while to < words.size {
    invariant 0 <= to <= words.size and goal.origin(first) <= at <= run_end <= top
    invariant run_end - at <= words.size - to and live.marked_below(at) == first + to
    invariant every word in at..run_end { live.is_marked(word) }
    invariant goal.has_words(words, first, 64 * max(to / 64 - 1, 0), to)
    invariant goal.has_blocks(blocks, first, to)
    decreases words.size - to

    if at == run_end {
      at = live.next_live(at, top)
      proof live_map.marks_between(live, run_end, at)
      run_end = live.next_dead(at, min(at + words.size - to, top))
    }

    size = min(run_end - at, block_words - position_of(to))
    proof run_moves_whole(goal, at, first + to, size)
    proof source_has_run(goal, source, goal.origin(first), at, first + to, size)
    copy_run(source, at, edit words, edit blocks, to, size, proof_only(goal), proof_only(first))
    at += size
    to += size

    // This stays a block behind, since reading words straight after they're written is slow.
    if position_of(to) == 0 and block_of(to) >= 2 {
      rewrite_block(edit words, blocks, plan, block_of(to) - 2, proof_only(first), proof_only(to))
    }
  }

  for block in max(block_of(to) - 1, 0)..blocks.size {
    invariant goal.has_words(words, first, min(64 * block, to), to)

    rewrite_block(edit words, blocks, plan, block, proof_only(first), proof_only(to))
  }
}

// Adds to a chunk some marked words that all go in one block.
inline fn copy_run(
  source: Source,
  from: Size,
  edit words: [u64],
  edit blocks: [Block],
  to: Size,
  size: Size,
  goal: ProofOnly<Goal>,
  first: ProofOnly<Size>,
) {
  spec rewritten = 64 * max(to / 64 - 1, 0)
  proved require 1 <= size <= 64 - to % 64 and to + size <= words.size <= 64 * blocks.size
  proved require source.has_run(goal, from, first + to, size)
  proved require goal.has_words(words, first, rewritten, to) and goal.has_blocks(blocks, first, to)
  claim goal.has_words(words, first, rewritten, to + size)
  claim goal.has_blocks(blocks, first, to + size)

  copy_words(source.words[from - source.first..], edit words[to..], size)
  copy_bits(source.blocks, from - source.first, edit blocks[block_of(to)], position_of(to), size)
}

// Copies up to a block of words. Where there's room it copies whole rows, which may overwrite some
// more of `to`.
inline fn copy_words(from: [u64], edit to: [u64], size: Size) {
  require size <= block_words
  proved require size <= from.size and size <= to.size
  claim every at in 0..size { to[at] == from[at] }

  for line in 0..block_words by 8 { from.prefetch(read_ahead + line) }
  if from.size < block_words or to.size < block_words {
    to[..size].copy_from(from[..size])
    return
  }

  for done in 0..size by 16 {
    invariant every at in 0..done { to[at] == from[at] }

    var row = [u64(0); 16]
    for k in 0..16 { row[k] = from[done + k] }
    for k in 0..16 { to[done + k] = row[k] }
  }
}

// Adds the bits of some words to a block, at a position where they fit.
inline fn copy_bits(
  blocks: [Block],
  from: Size,
  edit to: Block,
  position: bits.Position,
  size: Size,
) {
  proved require 1 <= size <= 64 - position and from / 64 + 1 < blocks.size
  claim every at in 0..64 {
    is_added = position <= at < position + size
    bits.has(to.starts, at)
      == (bits.has(old to.starts, at) or (is_added and has_start(blocks, from + at - position)))
  }

  claim every at in 0..64 {
    is_added = position <= at < position + size
    bits.has(to.references, at)
      == (bits.has(old to.references, at)
        or (is_added and has_reference(blocks, from + at - position)))
  }

  (one, two) = (blocks[block_of(from)], blocks[block_of(from) + 1])
  starts = bits.window(one.starts, two.starts, position_of(from))
  references = bits.window(one.references, two.references, position_of(from))
  prove every at in 0..64 { bits.has(starts, at) == has_start(blocks, from + at) }
  prove every at in 0..64 { bits.has(references, at) == has_reference(blocks, from + at) }
  to.starts = bits.add_run(to.starts, starts, position, size)
  to.references = bits.add_run(to.references, references, position, size)
}

simd fn rewrite_in_place(edit words: [u64], blocks: [Block], plan: Plan, first: Size) {
  spec goal = plan.goal
  proved require words.size % 64 == 0 and words.size <= 64 * blocks.size
  proved require goal.has_words(words, first, 0, words.size)
    and goal.has_blocks(blocks, first, words.size)
  claim goal.has_words(words, first, words.size, words.size)

  for block in 0..block_of(words.size) {
    invariant goal.has_words(words, first, 64 * block, words.size)

    rewrite_block(edit words, blocks, plan, block, proof_only(first), proof_only(words.size))
  }
}

// New addresses come from the live map alone, so it doesn't matter whether a target has moved yet.
inline fn rewrite_block(
  edit words: [u64],
  blocks: [Block],
  plan: Plan,
  block: Size,
  first: ProofOnly<Size>,
  copied: ProofOnly<Size>,
) {
  spec goal = plan.goal
  proved require block < blocks.size and 64 * block < copied <= words.size
  proved require goal.has_words(words, first, 64 * block, copied)
  proved require goal.has_blocks(blocks, first, copied)
  claim goal.has_words(words, first, min(64 * block + 64, copied), copied)

  var references = blocks[block].references
  spec var done = 0
  while references != 0 {
    invariant 0 <= done <= 64 and 64 * block + done <= copied
    invariant every at in 0..64 {
      bits.has(references, at)
        == (at >= done and 64 * block + at < copied and goal.is_reference(first + 64 * block + at))
    }

    invariant goal.has_words(words, first, 64 * block + done, copied)
    decreases 64 - done

    at = block * block_words + bits.lowest(references)
    proof skip_numbers(goal, words, first, 64 * block + done, at, copied)
    spec was = words
    proof target_survives(goal, first + at)
    prove words[at] == goal.copied(first + at)
    edit word = words[at]
    word = u64(plan.live.new_address(Size(word)))
    prove words[at] == goal.value(first + at)
    spec done = bits.lowest(references) + 1
    references = bits.without_lowest(references)
  }

  proof skip_numbers(goal, words, first, 64 * block + done, min(64 * block + 64, copied), copied)
}

// Links the objects that both start and end in a chunk, whose first address is `first`.
simd fn link_within(edit blocks: [Block], first: Size) {
  var previous = blocks.find_where(block => block.starts != 0) else return
  for block in previous + 1..blocks.size {
    if blocks[block].starts == 0 { continue }
    link_blocks(edit blocks, first, previous, block)
    previous = block
  }
}

// Links the objects that cross from one chunk into the next.
fn Space.link_across_chunks(edit self, first_block: Size, chunk_blocks: Size) {
  var linked = first_block
  for edge in first_block + chunk_blocks..block_of(@top) + 1 by chunk_blocks {
    if edge > linked { linked = @link_across(edge) }
  }

  if block_of(@top) > linked { _ = @link_across(block_of(@top)) }
}

// Links the object that has the last word before a block, and returns the block of the next start.
fn Space.link_across(edit self, edge: Size) -> Size {
  var previous = edge - 1, next = edge
  while @blocks[previous].starts == 0 { previous -= 1 }
  while @blocks[next].starts == 0 { next += 1 }
  link_blocks(edit @blocks, 0, previous, next)
  next
}

// Links the object that starts last in one block, given the next block that has a start.
inline fn link_blocks(edit blocks: [Block], first: Size, previous: Size, next: Size) {
  blocks[previous].link = first + next * block_words + bits.lowest(blocks[next].starts)
  for block in previous + 1..next {
    blocks[block].link = first + previous * block_words + bits.highest(blocks[previous].starts)
  }
}

// Drops everything from a new top up.
fn Space.cut_off(edit self, top: Size) {
  (@top, @newest) = (top, top)
  @words.truncate(top)
  @blocks.truncate(blocks_for(top))
  @blocks[block_of(top) + 1] = Block {}
  edit last = @blocks[block_of(top)]
  last.starts = (last.starts & bits.below(position_of(top))) | bits.only(position_of(top))
  last.references &= bits.below(position_of(top))
}
