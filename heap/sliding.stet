// Slides a Space's live words together.
//
// The compacted heap is cut into chunks, and each is filled by one thread from wherever its words
// are now. Chunks are filled in waves from the bottom up, so that no word is overwritten before it
// has been read.
part of space

// How many chunks a wave has when it goes by way of a buffer.
const buffered_chunks = 32

// How far ahead of a copy its words are prefetched.
const read_ahead = 512

type Plan {
  live: read LiveMap,
  old_top: Size,
  new_top: Size,
  chunk_blocks: Size,
  goal: ProofOnly<Goal>,
}
  claim @goal.is_sound() and @live.is_added_up(@old_top) and identical(@goal.live, @live)
  claim @old_top == @goal.before.top and @new_top == @goal.top() and @new_top <= @old_top
  claim @chunk_blocks == @goal.chunk_blocks and 1 <= @chunk_blocks <= most_blocks

fn Plan.chunk_words(self) -> Size { @chunk_blocks * block_words }

// The words from `first` up, which is the start of a block, and the blocks that describe them.
type Source { first: Size, words: [u64], blocks: [Block] }

// Turns the references in dead words into numbers, in the blocks that a span lies in. A dead object
// that's left in place would otherwise refer to objects that no longer exist.
pub fn Space.drop_dead_references(edit self, live: LiveMap, span: Span) {
  spec first = span.start / 64
  spec last = span.end / 64
  proved require @is_valid() and span.end <= @top and live.covers(@top)
  claim @is_valid() and @top == old @top and @capacity == old @capacity
  claim every at: Int {
    @is_start(at) == (old self).is_start(at) and @value(at) == (old self).value(at)
  }

  claim every at: Int {
    @is_reference(at)
      == ((old self).is_reference(at) and (live.is_marked(at) or not first <= at / 64 <= last))
  }

  for block in block_of(span.start)..block_of(span.end) + 1 {
    @blocks[block].references &= live.marks[block]
  }

  prove every at: Int { @is_start(at) == (old self).is_start(at) }
  prove every at: Int {
    @is_reference(at)
      == ((old self).is_reference(at) and (live.is_marked(at) or not first <= at / 64 <= last))
  }
}

// Moves each live word to its new address, and rewrites the references to match. The words below
// `settled` stay where they are.
pub fn Space.slide(edit self, live: LiveMap, settled: Size, chunk_blocks: Size) {
  proved require @is_valid()
    and @is_closed(live)
    and live.is_added_up(@top)
    and 1 <= chunk_blocks <= most_blocks
  proved require settled <= @top
    and @is_start(settled)
    and every at in 0..settled { live.is_marked(at) }
  claim @is_valid() and @capacity == old @capacity and @is_compaction_of(old self, live)

  spec goal = Goal { before: self, live, first_block: settled / 64, chunk_blocks }
  proof prefix_stays(goal, settled)
  new_top = live.new_address(@top)
  plan = Plan { live, old_top: @top, new_top, chunk_blocks, goal: proof_only(goal) }
  first = settled - position_of(settled)
  if plan.new_top > settled { @move_words(first, plan) }

  @cut_off(plan.new_top, proof_only(goal))
  @link_across_chunks(block_of(first), chunk_blocks, proof_only(goal))
  proof goal_is_valid(goal, self)
  proof goal_is_compaction(goal, self)
}

inline fn Space.move_words(edit self, first: Size, plan: Plan) {
  spec goal = plan.goal
  proved require identical(self, goal.before)
    and @is_sized()
    and first == 64 * goal.first_block
    and first < plan.new_top
  proved require goal.is_in_place(@words, @blocks)
  claim goal.is_moved(@words, @blocks)
  claim @words.size == old @words.size and @blocks.size == old @blocks.size

  rewrite_prefix(edit @words[..first], @blocks, plan)
  fill_in_waves(edit @words, edit @blocks, first, plan)
  proof filled_heap_is_moved(goal, @words, @blocks)
}

fn rewrite_prefix(edit words: [u64], blocks: [Block], plan: Plan) {
  spec goal = plan.goal
  proved require words.size % 64 == 0
    and words.size <= 64 * blocks.size
    and words.size <= plan.new_top
  proved require every at, word in words { word == goal.copied(at) }
  proved require every index in 0..words.size / 64 { goal.has_final_bits(blocks[index], index) }
  claim every at, word in words { word == goal.value(at) }

  chunk_words = plan.chunk_words()
  parallel.each_index(words.size.ceil_div(chunk_words), index => {
    edit chunk = words.chunk_up_to(index, chunk_words)
    prove every at, word in chunk { word == goal.copied(index * chunk_words + at) }
    rewrite_in_place(edit chunk, blocks, index * chunk_words, plan)
  })
}

// Fills the addresses from `first` up with the words that belong there.
fn fill_in_waves(edit words: [u64], edit blocks: [Block], first: Size, plan: Plan) {
  spec goal = plan.goal
  proved require first == 64 * goal.first_block and first < plan.new_top
  proved require is_intact(words, blocks, 0, goal.before, first)
  claim goal.is_wave(words, blocks, old words, old blocks, first, plan.new_top)

  buffer_size = min(buffered_chunks * plan.chunk_words(), plan.new_top - first)
  var word_buffer = List.filled(buffer_size, u64(0))
  var block_buffer = List.filled(buffer_size.ceil_div(block_words), Block {})

  var to = first
  while to < plan.new_top {
    invariant to == plan.new_top
      or (goal.starts_chunk(to) and is_intact(words, blocks, 0, goal.before, to))
    decreases plan.new_top - to

    proof origins_rise(goal, to, to)
    from = plan.live.old_address(to, plan.old_top).round_down(block_words)
    vacant = (from - to).round_down(plan.chunk_words())
    end = min(to + max(vacant, buffer_size), plan.new_top)
    proof chunks_follow(goal, to / 64, buffered_chunks)
    proof chunks_follow(goal, to / 64, (from - to) / (64 * goal.chunk_blocks))
    prove to < end and (end == plan.new_top or goal.starts_chunk(end))
    spec earlier_words = words
    spec earlier_blocks = blocks

    if end - to <= vacant {
      fill_directly(edit words, edit blocks, to, end, from, plan)
    } else {
      edit its_blocks = block_buffer[..(end - to).ceil_div(block_words)]
      fill_by_buffer(
        edit words,
        edit blocks,
        to,
        edit word_buffer[..end - to],
        edit its_blocks,
        plan,
      )
    }

    proof waves_add_up(
      goal,
      words,
      blocks,
      earlier_words,
      earlier_blocks,
      old words,
      old blocks,
      first,
      to,
      end,
    )
    to = end
  }
}

// Fills a wave that lands wholly below `from`, and reads nothing below there.
inline fn fill_directly(
  edit words: [u64],
  edit blocks: [Block],
  to: Size,
  end: Size,
  from: Size,
  plan: Plan,
) {
  spec goal = plan.goal
  proved require goal.can_fill(to, end) and is_intact(words, blocks, 0, goal.before, to)
  proved require end <= from <= goal.origin(to) and from % 64 == 0
  claim goal.is_wave(words, blocks, old words, old blocks, to, end)

  (low, high) = (block_of(to), end.ceil_div(block_words))
  proof upper_part_is_intact(words, blocks, goal.before, to, from, goal.origin(to))
  words.edit_split(from, (edit words_below, edit words_above) => {
    blocks.edit_split(block_of(from), (edit blocks_below, edit blocks_above) => {
      source = Source { first: from, words: words_above, blocks: blocks_above }
      fill_chunks(edit words_below[to..end], edit blocks_below[low..high], to, source, plan)
    })
  })
}

// Fills a wave that may land on the words that it reads. It's the size of the buffer.
inline fn fill_by_buffer(
  edit words: [u64],
  edit blocks: [Block],
  to: Size,
  edit word_buffer: [u64],
  edit block_buffer: [Block],
  plan: Plan,
) {
  spec goal = plan.goal
  proved require goal.can_fill(to, to + word_buffer.size)
    and is_intact(words, blocks, 0, goal.before, to)
  proved require block_buffer.size == (word_buffer.size + 63) / 64
  claim goal.is_wave(words, blocks, old words, old blocks, to, to + word_buffer.size)

  proof origins_rise(goal, to, to)
  fill_chunks(edit word_buffer, edit block_buffer, to, Source { first: 0, words, blocks }, plan)
  blocks[block_of(to)..block_of(to) + block_buffer.size].copy_from(block_buffer)
  copy_in_chunks(word_buffer, edit words[to..to + word_buffer.size], plan.chunk_words())
}

inline fn copy_in_chunks(from: [u64], edit to: [u64], chunk_words: Size) {
  proved require from.size == to.size and chunk_words >= 1
  claim to == from

  to.parallel_chunks(chunk_words, (start, edit chunk) => {
    chunk.copy_from(from[start..start + chunk.size])
  })
}

// Fills the words and blocks whose first address is `to`.
fn fill_chunks(edit words: [u64], edit blocks: [Block], to: Size, source: Source, plan: Plan) {
  spec goal = plan.goal
  proved require goal.can_fill(to, to + words.size) and blocks.size == (words.size + 63) / 64
  proved require source.is_intact(goal.before, goal.origin(to))
  claim every at, word in words { word == goal.value(to + at) }
  claim every at, block in blocks { goal.is_filled(block, to / 64 + at) }

  (chunk_words, chunk_blocks) = (plan.chunk_words(), plan.chunk_blocks)
  parallel.each_index(blocks.size.ceil_div(chunk_blocks), index => {
    edit chunk = words.chunk_up_to(index, chunk_words)
    edit its_blocks = blocks.chunk_up_to(index, chunk_blocks)
    first = to + index * chunk_words
    prove first == to + 64 * (index * chunk_blocks) and index * chunk_blocks < blocks.size
    proof chunks_follow(goal, to / 64, index)
    proof if to + words.size < plan.new_top {
      chunk_is_shared(goal, first / 64, (to + words.size) / 64)
    }

    fill_chunk(edit chunk, edit its_blocks, first, source, plan, to)
  })
}

inline fn fill_chunk(
  edit words: [u64],
  edit blocks: [Block],
  first: Size,
  source: Source,
  plan: Plan,
  wave: Size,
) {
  spec goal = plan.goal
  proved require goal.starts_chunk(first) and wave <= first < plan.new_top
  proved require words.size == min(64 * plan.chunk_blocks, plan.new_top - first)
    and blocks.size == (words.size + 63) / 64
  proved require source.is_intact(goal.before, goal.origin(wave))
  claim every at, word in words { word == goal.value(first + at) }
  claim every at, block in blocks { goal.is_filled(block, first / 64 + at) }

  proof origins_rise(goal, wave, first)
  gather(edit words, edit blocks, first, source, plan)
  link_within(edit blocks, first, proof_only(goal))
}

// Fills the chunk whose first address is `first`, and its blocks' bits. Each block's references are
// rewritten just after it's filled, while the words ahead are being fetched.
simd fn gather(edit words: [u64], edit blocks: [Block], first: Size, source: Source, plan: Plan) {
  spec goal = plan.goal
  spec end = first + words.size
  proved require first < end <= plan.new_top and blocks.size == (words.size + 63) / 64
  proved require source.is_intact(goal.before, goal.origin(first))
  claim goal.has_words(words, first, words.size, words.size)
  claim goal.has_blocks(blocks, first, words.size)

  live = plan.live
  top = plan.old_top
  blocks.fill(Block {})
  var to = 0, at = live.old_address(first, top)
  var run_end = at
  while to < words.size {
    invariant 0 <= to <= words.size and goal.origin(first) <= at <= run_end <= top
    invariant run_end - at <= words.size - to and live.marked_below(at) == first + to
    invariant every word in at..run_end { live.is_marked(word) }
    decreases words.size - to

    if at == run_end {
      at = live.next_live(at, top)
      run_end = live.next_dead(at, min(at + words.size - to, top))
    }

    size = min(run_end - at, block_words - position_of(to))
    proof run_moves_whole(goal, at, first + to, size)
    proof source_has_run(goal, source, goal.origin(first), at, first + to, size)
    copy_run(source, at, edit words, edit blocks, to, size, proof_only(goal), proof_only(first))
    at += size
    to += size

    // This stays a block behind, since reading words straight after they're written is slow.
    if position_of(to) == 0 and block_of(to) >= 2 {
      rewrite_block(edit words, blocks, plan, block_of(to) - 2, proof_only(first), proof_only(to))
    }
  }

  for block in max(block_of(to) - 1, 0)..blocks.size {
    rewrite_block(edit words, blocks, plan, block, proof_only(first), proof_only(to))
  }
}

// Adds to a chunk some marked words that all go in one block.
inline fn copy_run(
  source: Source,
  from: Size,
  edit words: [u64],
  edit blocks: [Block],
  to: Size,
  size: Size,
  goal: ProofOnly<Goal>,
  first: ProofOnly<Size>,
) {
  spec rewritten = 64 * max(to / 64 - 1, 0)
  proved require 1 <= size <= 64 - to % 64 and to + size <= words.size <= 64 * blocks.size
  proved require source.has_run(goal, from, first + to, size)
  proved require goal.has_words(words, first, rewritten, to) and goal.has_blocks(blocks, first, to)
  claim goal.has_words(words, first, rewritten, to + size)
  claim goal.has_blocks(blocks, first, to + size)

  copy_words(source.words[from - source.first..], edit words[to..], size)
  copy_bits(source.blocks, from - source.first, edit blocks[block_of(to)], position_of(to), size)
}

// Copies up to a block of words. Where there's room it copies whole rows, which may overwrite some
// more of `to`.
inline fn copy_words(from: [u64], edit to: [u64], size: Size) {
  require size <= block_words
  proved require size <= from.size and size <= to.size
  claim every at in 0..size { to[at] == from[at] }

  for line in 0..block_words by 8 { from.prefetch(read_ahead + line) }
  if from.size < block_words or to.size < block_words {
    to[..size].copy_from(from[..size])
    return
  }

  for done in 0..size by 16 {
    var row = [u64(0); 16]
    for k in 0..16 { row[k] = from[done + k] }
    for k in 0..16 { to[done + k] = row[k] }
  }
}

// Adds the bits of some words to a block, at a position where they fit.
inline fn copy_bits(
  blocks: [Block],
  from: Size,
  edit to: Block,
  position: bits.Position,
  size: Size,
) {
  proved require 1 <= size <= 64 - position and from / 64 + 1 < blocks.size
  claim every at in 0..64 {
    is_added = position <= at < position + size
    bits.has(to.starts, at)
      == (bits.has(old to.starts, at) or (is_added and has_start(blocks, from + at - position)))
  }

  claim every at in 0..64 {
    is_added = position <= at < position + size
    bits.has(to.references, at)
      == (bits.has(old to.references, at)
        or (is_added and has_reference(blocks, from + at - position)))
  }

  (one, two) = (blocks[block_of(from)], blocks[block_of(from) + 1])
  starts = bits.window(one.starts, two.starts, position_of(from))
  references = bits.window(one.references, two.references, position_of(from))
  to.starts = bits.add_run(to.starts, starts, position, size)
  to.references = bits.add_run(to.references, references, position, size)
}

// Rewrites the references in the words whose first address is `first`.
simd fn rewrite_in_place(edit words: [u64], blocks: [Block], first: Size, plan: Plan) {
  spec goal = plan.goal
  spec end = first + words.size
  proved require first % 64 == 0
    and end % 64 == 0
    and end <= 64 * blocks.size
    and end <= plan.new_top
  proved require every at, word in words { word == goal.copied(first + at) }
  proved require every index in 0..end / 64 { goal.has_final_bits(blocks[index], index) }
  claim every at, word in words { word == goal.value(first + at) }

  its_blocks = blocks[block_of(first)..block_of(first + words.size)]
  prove goal.has_blocks(its_blocks, first, words.size)
  for block in 0..its_blocks.size {
    rewrite_block(edit words, its_blocks, plan, block, proof_only(first), proof_only(words.size))
  }
}

// New addresses come from the live map alone, so it doesn't matter whether a target has moved yet.
inline fn rewrite_block(
  edit words: [u64],
  blocks: [Block],
  plan: Plan,
  block: Size,
  first: ProofOnly<Size>,
  copied: ProofOnly<Size>,
) {
  spec goal = plan.goal
  proved require block < blocks.size and 64 * block < copied <= words.size
  proved require goal.has_words(words, first, 64 * block, copied)
  proved require goal.has_blocks(blocks, first, copied)
  claim goal.has_words(words, first, min(64 * block + 64, copied), copied)

  var references = blocks[block].references
  spec var done = 0
  while references != 0 {
    invariant 0 <= done <= 64 and 64 * block + done <= copied
    invariant every at in 0..64 {
      bits.has(references, at)
        == (at >= done and 64 * block + at < copied and goal.is_reference(first + 64 * block + at))
    }

    invariant goal.has_words(words, first, 64 * block + done, copied)
    decreases 64 - done

    at = block * block_words + bits.lowest(references)
    proof skip_numbers(goal, words, first, 64 * block + done, at, copied)
    spec was = words
    proof target_survives(goal, first + at)
    edit word = words[at]
    word = u64(plan.live.new_address(Size(word)))
    spec done = bits.lowest(references) + 1
    references = bits.without_lowest(references)
  }
}

// Links the objects that both start and end in a chunk, whose first address is `first`.
simd fn link_within(edit blocks: [Block], first: Size, goal: ProofOnly<Goal>) {
  proved require goal.starts_chunk(first) and goal.chunk_blocks >= 1
  proved require blocks.size == min(goal.chunk_blocks, (goal.top() - first + 63) / 64)
  proved require every at, block in blocks { goal.has_final_bits(block, first / 64 + at) }
  claim every at, block in blocks { goal.is_filled(block, first / 64 + at) }

  prove every at, block in blocks {
    goal.has_starts(block.starts, first / 64 + at) and goal.chunk_of(first / 64 + at) == first / 64
  }

  prove every index in first / 64..min(first / 64 + blocks.size, goal.top() / 64) {
    goal.has_start_in(index) == (blocks[index - first / 64].starts != 0)
  } by {
    starts_show(goal, blocks[index - first / 64].starts, index)
  }

  var previous = blocks.find_where(block => block.starts != 0) else return
  spec lowest = previous
  for block in previous + 1..blocks.size {
    invariant lowest <= previous < block and blocks[previous].starts != 0
    invariant has_same_bits(blocks, old blocks)
    invariant every at in previous + 1..block { blocks[at].starts == 0 }
    invariant every at in lowest..previous { goal.is_link(first / 64 + at, blocks[at].link) }

    if blocks[block].starts == 0 { continue }
    link_blocks(edit blocks, first, previous, block, goal)
    previous = block
  }

  prove every at, block in blocks { goal.has_final_bits(block, first / 64 + at) }
}

// Links the objects that cross from one chunk into the next.
fn Space.link_across_chunks(
  edit self,
  first_block: Size,
  chunk_blocks: Size,
  goal: ProofOnly<Goal>,
) {
  proved require first_block == goal.first_block
    and chunk_blocks == goal.chunk_blocks
    and chunk_blocks >= 1
  proved require first_block <= @top / 64 and goal.has_start_in(first_block)
  proved require goal.is_linked_below(self, first_block)
  claim goal.is_linked_below(self, @top / 64)
    and identical(self, Space { ..old self, blocks: @blocks })

  var linked = first_block
  var edge = first_block + chunk_blocks
  while edge <= block_of(@top) {
    decreases @top / 64 + chunk_blocks - edge

    if edge > linked {
      linked = @link_across(edge, proof_only(linked), proof_only(edge - chunk_blocks), goal)
    }

    edge += chunk_blocks
  }

  if block_of(@top) > linked {
    _ = @link_across(block_of(@top), proof_only(linked), proof_only(edge - chunk_blocks), goal)
  }
}

// Links the object that has the last word before a block, and returns the block of the next start.
fn Space.link_across(
  edit self,
  edge: Size,
  linked: ProofOnly<Size>,
  chunk: ProofOnly<Size>,
  goal: ProofOnly<Goal>,
) -> Size {
  proved require chunk <= linked < edge <= min(chunk + goal.chunk_blocks, @top / 64)
    and goal.chunk_of(chunk) == chunk
  proved require goal.has_start_in(linked) and goal.is_linked_below(self, linked)
  claim edge <= result <= @top / 64
    and goal.has_start_in(result)
    and goal.is_linked_below(self, result)
  claim identical(self, Space { ..old self, blocks: @blocks })

  proof cut_heap_has_starts(goal, self)
  var previous = edge - 1, next = edge
  while @blocks[previous].starts == 0 {
    invariant linked <= previous < edge
      and every at in previous + 1..edge { @blocks[at].starts == 0 }
    decreases previous

    previous -= 1
  }

  while @blocks[next].starts == 0 {
    decreases @top - next

    next += 1
  }

  prove every at in linked..previous { goal.is_inside_chunk(at) } by {
    chunk_is_shared(goal, chunk, at)
  }

  link_blocks(edit @blocks, 0, previous, next, goal)
  next
}

// Links the object that starts last in one block, given the next block that has a start.
inline fn link_blocks(
  edit blocks: [Block],
  first: Size,
  previous: Size,
  next: Size,
  goal: ProofOnly<Goal>,
) {
  proved require first % 64 == 0 and previous < next < blocks.size
  proved require every at in previous..next + 1 {
    goal.has_starts(blocks[at].starts, first / 64 + at)
      and (blocks[at].starts != 0) == (at == previous or at == next)
  }

  claim has_same_bits(blocks, old blocks)
  claim every at, block in blocks {
    if previous <= at < next {
      goal.is_link(first / 64 + at, block.link)
    } else {
      block.link == (old blocks)[at].link
    }
  }

  start = first + previous * block_words + bits.highest(blocks[previous].starts)
  end = first + next * block_words + bits.lowest(blocks[next].starts)
  proof object_between(goal, blocks, first / 64, previous, next)
  blocks[previous].link = end
  for block in previous + 1..next { blocks[block].link = start }
}

// Drops everything from a new top up.
fn Space.cut_off(edit self, top: Size, goal: ProofOnly<Goal>) {
  proved require top == goal.top() and top <= @words.size and top / 64 + 2 <= @blocks.size
  proved require goal.is_moved(@words, @blocks)
  claim @top == top
    and @newest == top
    and @capacity == old @capacity
    and @words == (old @words)[..top]
  claim goal.is_linked_below(self, goal.first_block)

  (@top, @newest) = (top, top)
  @words.truncate(top)
  @blocks.truncate(blocks_for(top))
  @blocks[block_of(top) + 1] = Block {}
  edit last = @blocks[block_of(top)]
  last.starts = (last.starts & bits.below(position_of(top))) | bits.only(position_of(top))
  last.references &= bits.below(position_of(top))

  prove goal.has_bits(@blocks[top / 64], top / 64 * 64, top + 1)
}
