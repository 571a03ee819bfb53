// A bit for each word that survives a collection, and a running total for each block. A word's new
// address is the number of live words below it, which is its block's total plus a count of bits.
part live_map_proofs

import parallel
import ./bits { block_of, block_words, position_of }

// A block's total counts from the start of its page, so that it fits in 16 bits.
const page_blocks = 1024
const page_words = page_blocks * block_words

pub type LiveMap {
  pub marks: List<u64> = [],
  live_before_block: List<u16> = [],
  live_before_page: List<Size> = [],
}

pub fn LiveMap.new(capacity: Size) -> LiveMap {
  claim result.covers(capacity)

  blocks = block_of(capacity) + 1
  var map = LiveMap {
    live_before_block: List.filled(blocks, u16(0)),
    live_before_page: List.filled(blocks.ceil_div(page_blocks), Size(0)),
  }

  // Unlike `List.filled`, this gets huge pages.
  map.marks.reserve_exact(blocks)
  map.marks.grow_to(blocks, 0)
  map
}

// Forgets the marks in the blocks up to the one that has `top`. Later blocks must not be read until
// they've been cleared too.
pub fn LiveMap.clear(edit self, top: Size) {
  proved require @covers(top)
  claim @has_sizes_of(old self) and every block in 0..top / 64 + 1 { @marks[block] == 0 }

  @marks[..block_of(top) + 1].parallel_chunks(8 * page_blocks, (_, edit marks) => marks.fill(0))
}

pub fn LiveMap.is_live(self, address: Size) -> Bool {
  proved require @covers(address)
  claim result == @is_marked(address)

  bits.has(@marks[block_of(address)], position_of(address))
}

// Marks the words from start up to end.
pub fn LiveMap.mark(edit self, start: Size, end: Size) {
  require start < end
  proved require @covers(end)
  claim @has_sizes_of(old self)
  claim every at: Int {
    @is_marked(at) == (start <= at < end or (old self).is_marked(at))
  }

  last = end - 1
  var mask = ~bits.below(position_of(start))
  for block in block_of(start)..block_of(last) {
    invariant every position in 0..64 {
      bits.has(mask, position) == (64 * block + position >= start)
    }

    invariant every at: Int {
      @is_marked(at) == (start <= at < 64 * block or (old self).is_marked(at))
    }

    @marks[block] |= mask
    mask = u64.max_value()
  }

  @marks[block_of(last)] |= mask & bits.through(position_of(last))
}

// Works out the totals that new_address needs, for the addresses up to `top`.
pub fn LiveMap.add_up(edit self, top: Size) {
  proved require @covers(top)
  claim @is_added_up(top) and @has_sizes_of(old self)
  claim @marks == old @marks

  blocks = block_of(top) + 1
  edit pages = @live_before_page[..blocks.ceil_div(page_blocks)]
  add_up_pages(@marks[..blocks], edit @live_before_block[..blocks], edit pages)
  sum_earlier(edit pages)
}

// Gives each block its total within its page, and each page its number of live words.
fn add_up_pages(marks: [u64], edit blocks: [u16], edit pages: [Size]) {
  require blocks.size == marks.size, pages.size == marks.size.ceil_div(page_blocks)
  claim every page, words in pages { is_page_added_up(marks, blocks, page, words) }

  parallel.each_index(pages.size, page => {
    pages[page] =
      add_up_page(marks.chunk_up_to(page, page_blocks), edit blocks.chunk_up_to(page, page_blocks))
  })
}

fn add_up_page(marks: [u64], edit blocks: [u16]) -> Size {
  require 1 <= marks.size <= page_blocks, blocks.size == marks.size
  claim is_page_added_up(marks, blocks, 0, result)

  var total = 0
  for block, live in marks {
    invariant total == if block == 0 { 0 } else { total_after(marks, blocks, block - 1) }

    blocks[block] = u16(total)
    total += live.count_ones()
  }

  total
}

// Replaces each number with the sum of those before it.
fn sum_earlier(edit numbers: [Size]) {
  proved require numbers.size <= 1 << 40 and every number in numbers { number <= page_words }
  claim numbers.is_empty() or numbers[0] == 0
  claim every at in 1..numbers.size { numbers[at] == numbers[at - 1] + (old numbers)[at - 1] }
  claim every at, sum in numbers { sum <= page_words * at }

  var total = 0
  for at in 0..numbers.size {
    invariant total == if at == 0 { 0 } else { numbers[at - 1] + (old numbers)[at - 1] }
    invariant at == 0 or numbers[0] == 0
    invariant every done in 1..at { numbers[done] == numbers[done - 1] + (old numbers)[done - 1] }
    invariant every later in at..numbers.size { numbers[later] == (old numbers)[later] }
    invariant total <= page_words * at
      and every done in 0..at { numbers[done] <= page_words * done }

    total += replace(edit numbers[at], total)
  }
}

inline fn LiveMap.live_before(self, block: Size) -> Int {
  proved require @covers(64 * block)
  claim result == @total_before(block)

  @live_before_page[block / page_blocks] + @live_before_block[block]
}

pub inline fn LiveMap.new_address(self, address: Size) -> Size {
  proved require @is_added_up(address)
  claim result == @marked_below(address)

  proof totals_count_marks(self, address)
  block = block_of(address)
  @live_before(block) + bits.count_below(@marks[block], position_of(address))
}

// Returns the live address below `top` that moves to this one.
pub fn LiveMap.old_address(self, address: Size, top: Size) -> Size {
  proved require @is_added_up(top) and address < @marked_below(top)
  claim result == @origin(address, top)

  blocks = @live_before_block[..block_of(top) + 1]
  pages = @live_before_page[..blocks.size.ceil_div(page_blocks)]
  page = pages.partition_point(before => before <= address) - 1
  in_page =
    blocks.chunk_up_to(page, page_blocks).partition_point(before => before <= address - pages[page])
  block = page * page_blocks + in_page - 1

  proof totals_count_marks(self, top)
  prove 0 <= block <= top / 64 and @total_before(block) <= address
  found = block * block_words + bits.select(@marks[block], address - @live_before(block))
  proof totals_count_marks(self, found)
  proof if found >= top { marks_between(self, top, found) }
  proof origin_undoes_count(self, top, found)
  found
}

// Returns the first live address from `from` up, or top if there's none below that.
pub fn LiveMap.next_live(self, from: Size, top: Size) -> Size {
  proved require @covers(top)
  claim if from <= top { @is_next(from, top, true, result) }

  @next(from, top, true)
}

pub fn LiveMap.next_dead(self, from: Size, top: Size) -> Size {
  proved require @covers(top)
  claim if from <= top { @is_next(from, top, false, result) }

  @next(from, top, false)
}

inline fn LiveMap.next(self, from: Size, top: Size, is_live: Bool) -> Size {
  proved require @covers(top)
  claim if from <= top { @is_next(from, top, is_live, result) }

  min(bits.find(@marks[..block_of(top) + 1], from, is_live) else top, top)
}
