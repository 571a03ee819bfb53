// Slides a Space's live words together.
//
// The compacted heap is cut into chunks, and each is filled by one thread from wherever its words
// are now. Chunks are filled in waves from the bottom up, so that no word is overwritten before it
// has been read.
part of space

// How many chunks a wave has when it goes by way of a buffer.
const buffered_chunks = 32

// How far ahead of a copy its words are prefetched.
const read_ahead = 512

// The words from `first` up, which is the start of a block, and the blocks that describe them.
type Source { first: Size, words: [u64], blocks: [Block] }

// Turns the references in dead words into numbers, up to the end of the block that has `end`. A
// dead object that's left in place would otherwise refer to objects that no longer exist.
pub fn Space.drop_dead_references(edit self, live: LiveMap, end: Size) {
  for block in 0..block_of(end) + 1 { @blocks[block].references &= live.marks[block] }
}

// Moves each live word to its new address, and rewrites the references to match. Every word below
// `settled` must be marked, and an object must start there unless it's the top. Those words stay
// where they are.
pub fn Space.slide(edit self, live: LiveMap, settled: Size, chunk_blocks: Size) {
  new_top = live.new_address(@top)
  first = settled - position_of(settled)
  if new_top > settled {
    blocks = @blocks[..]
    @words[..first].parallel_chunks(chunk_blocks * block_words, (start, edit words) => {
      rewrite_in_place(edit words, blocks[block_of(start)..], live)
    })

    @fill_in_waves(live, first, new_top, chunk_blocks)
  }

  @cut_off(new_top)
  @link_across_chunks(block_of(first), chunk_blocks)
}

// Fills the addresses from `first` up to `end` with the words that belong there.
fn Space.fill_in_waves(edit self, live: LiveMap, first: Size, end: Size, chunk_blocks: Size) {
  chunk_words = chunk_blocks * block_words
  buffer_size = min(buffered_chunks * chunk_words, end - first)
  var buffer_words = List.filled(buffer_size, u64(0))
  var buffer_blocks = List.filled(buffer_size.ceil_div(block_words), Block {})

  var to = first
  while to < end {
    from = live.old_address(to, @top).round_down(block_words)
    vacant = (from - to).round_down(chunk_words)
    size = min(max(vacant, buffer_size), end - to)
    (low, high) = (block_of(to), (to + size).ceil_div(block_words))
    top = @top

    if size <= vacant {
      // The wave lands wholly below the words that it reads.
      @words.edit_split(from, (edit words_below, edit words) => {
        @blocks.edit_split(block_of(from), (edit blocks_below, edit blocks) => {
          source = Source { first: from, words, blocks }
          fill_chunks(
            edit words_below[to..to + size],
            edit blocks_below[low..high],
            to,
            source,
            live,
            top,
            chunk_blocks,
          )
        })
      })
    } else {
      source = Source { first: 0, words: @words, blocks: @blocks }
      fill_chunks(
        edit buffer_words[..size],
        edit buffer_blocks[..high - low],
        to,
        source,
        live,
        top,
        chunk_blocks,
      )
      @words[to..to + size].parallel_chunks(chunk_words, (start, edit words) => {
        words.copy_from(buffer_words[start..start + words.size])
      })

      @blocks[low..high].copy_from(buffer_blocks[..high - low])
    }

    to += size
  }
}

fn fill_chunks(
  edit words: [u64],
  edit blocks: [Block],
  to: Size,
  source: Source,
  live: LiveMap,
  top: Size,
  chunk_blocks: Size,
) {
  chunk_words = chunk_blocks * block_words
  parallel.each_index(blocks.size.ceil_div(chunk_blocks), index => {
    edit chunk = words.chunk_up_to(index, chunk_words)
    edit its_blocks = blocks.chunk_up_to(index, chunk_blocks)
    first = to + index * chunk_words
    gather(edit chunk, edit its_blocks, source, live, live.old_address(first, top), top)
    link_within(edit its_blocks, first)
  })
}

// Fills a chunk with the live words from `from` up, and its blocks with their bits. Each block's
// references are rewritten just after it's filled, while the words ahead are being fetched.
simd fn gather(
  edit words: [u64],
  edit blocks: [Block],
  source: Source,
  live: LiveMap,
  from: Size,
  top: Size,
) {
  blocks.fill(Block {})
  var to = 0, at = from, run_end = from
  while to < words.size {
    if at == run_end {
      at = live.next_live(at, top)
      run_end = live.next_dead(at, min(at + words.size - to, top))
    }

    size = min(run_end - at, block_words - position_of(to))
    copy_words(source.words[at - source.first..], edit words[to..], size)
    copy_bits(source.blocks, at - source.first, edit blocks[block_of(to)], position_of(to), size)
    at += size
    to += size

    // This stays a block behind, since reading words straight after they're written is slow.
    if position_of(to) == 0 and block_of(to) >= 2 {
      rewrite_block(edit words, blocks, live, block_of(to) - 2)
    }
  }

  for block in max(block_of(to) - 1, 0)..blocks.size {
    rewrite_block(edit words, blocks, live, block)
  }
}

// Copies up to a block of words. Where there's room it copies whole rows, which may overwrite some
// more of `to`.
inline fn copy_words(from: [u64], edit to: [u64], size: Size) {
  require size <= block_words

  for line in 0..block_words by 8 { from.prefetch(read_ahead + line) }
  if from.size < block_words or to.size < block_words {
    to[..size].copy_from(from[..size])
    return
  }

  for done in 0..size by 16 {
    var row = [u64(0); 16]
    for k in 0..16 { row[k] = from[done + k] }
    for k in 0..16 { to[done + k] = row[k] }
  }
}

// Adds the bits of some words to a block, at a position where they fit.
inline fn copy_bits(
  blocks: [Block],
  from: Size,
  edit to: Block,
  position: bits.Position,
  size: Size,
) {
  (one, two) = (blocks[block_of(from)], blocks[block_of(from) + 1])
  mask = bits.through(size - 1)
  to.starts |= (bits.window(one.starts, two.starts, position_of(from)) & mask) <<% position
  to.references |= (bits.window(one.references, two.references, position_of(from)) & mask)
    <<% position
}

simd fn rewrite_in_place(edit words: [u64], blocks: [Block], live: LiveMap) {
  for block in 0..block_of(words.size) { rewrite_block(edit words, blocks, live, block) }
}

// New addresses come from the live map alone, so it doesn't matter whether a target has moved yet.
inline fn rewrite_block(edit words: [u64], blocks: [Block], live: LiveMap, block: Size) {
  var references = blocks[block].references
  while references != 0 {
    edit word = words[block * block_words + bits.lowest(references)]
    word = u64(live.new_address(Size(word)))
    references &= references - 1
  }
}

// Links the objects that both start and end in a chunk, whose first address is `first`.
simd fn link_within(edit blocks: [Block], first: Size) {
  var previous = blocks.find_where(block => block.starts != 0) else return
  for block in previous + 1..blocks.size {
    if blocks[block].starts == 0 { continue }
    link_blocks(edit blocks, first, previous, block)
    previous = block
  }
}

// Links the objects that cross from one chunk into the next.
fn Space.link_across_chunks(edit self, first_block: Size, chunk_blocks: Size) {
  var linked = first_block
  for edge in first_block + chunk_blocks..block_of(@top) + 1 by chunk_blocks {
    if edge > linked { linked = @link_across(edge) }
  }

  if block_of(@top) > linked { _ = @link_across(block_of(@top)) }
}

// Links the object that has the last word before a block, and returns the block of the next start.
fn Space.link_across(edit self, edge: Size) -> Size {
  var previous = edge - 1, next = edge
  while @blocks[previous].starts == 0 { previous -= 1 }
  while @blocks[next].starts == 0 { next += 1 }
  link_blocks(edit @blocks, 0, previous, next)
  next
}

// Links the object that starts last in one block, given the next block that has a start.
inline fn link_blocks(edit blocks: [Block], first: Size, previous: Size, next: Size) {
  blocks[previous].link = first + next * block_words + bits.lowest(blocks[next].starts)
  for block in previous + 1..next {
    blocks[block].link = first + previous * block_words + bits.highest(blocks[previous].starts)
  }
}

// Drops everything from a new top up.
fn Space.cut_off(edit self, top: Size) {
  @words.truncate(top)
  @blocks.truncate(block_of(top) + 1)
  edit last = @blocks[block_of(top)]
  last.starts = (last.starts & bits.below(position_of(top))) | bits.only(position_of(top))
  last.references &= bits.below(position_of(top))
  @blocks.push(Block {})
  (@top, @newest) = (top, top)
}
