// A bit for each word that survives a collection, and a running total for each block. A word's new
// address is the number of live words below it, which is its block's total plus a count of bits.
part live_map_proofs

import parallel
import ./bits { block_of, block_words, position_of }

// A block's total counts from the start of its page, so that it fits in 16 bits.
const page_blocks = 1024

pub type LiveMap {
  pub marks: List<u64> = [],
  live_before_block: List<u16> = [],
  live_before_page: List<Size> = [],
}

pub fn LiveMap.new(capacity: Size) -> LiveMap {
  blocks = block_of(capacity) + 1
  var map = LiveMap {
    live_before_block: List.filled(blocks, u16(0)),
    live_before_page: List.filled(blocks.ceil_div(page_blocks), Size(0)),
  }

  // Unlike `List.filled`, this gets huge pages.
  map.marks.reserve_exact(blocks)
  map.marks.grow_to(blocks, 0)
  map
}

// Forgets the marks in the blocks up to the one that has `top`. Later blocks must not be read until
// they've been cleared too.
pub fn LiveMap.clear(edit self, top: Size) {
  @marks[..block_of(top) + 1].parallel_chunks(8 * page_blocks, (_, edit marks) => marks.fill(0))
}

pub fn LiveMap.is_live(self, address: Size) -> Bool {
  bits.has(@marks[block_of(address)], position_of(address))
}

// Marks the words from start up to end.
pub fn LiveMap.mark(edit self, start: Size, end: Size) {
  require start < end

  last = end - 1
  var mask = ~bits.below(position_of(start))
  for block in block_of(start)..block_of(last) {
    @marks[block] |= mask
    mask = u64.max_value()
  }

  @marks[block_of(last)] |= mask & bits.through(position_of(last))
}

// Works out the totals that new_address needs, for the addresses up to `top`.
pub fn LiveMap.add_up(edit self, top: Size) {
  tested claim @is_added_up(top)
  tested claim @marks == old @marks

  marks = @marks[..block_of(top) + 1]
  edit blocks = @live_before_block[..marks.size]
  edit pages = @live_before_page[..marks.size.ceil_div(page_blocks)]
  parallel.each_index(pages.size, page => {
    pages[page] =
      add_up_page(marks.chunk_up_to(page, page_blocks), edit blocks.chunk_up_to(page, page_blocks))
  })

  var total = 0
  for edit page in pages { total += replace(edit page, total) }
}

// Returns how many words of the page are live.
fn add_up_page(marks: [u64], edit live_before: [u16]) -> Size {
  var total = 0
  for block, live in marks {
    live_before[block] = u16(total)
    total += live.count_ones()
  }

  total
}

fn LiveMap.live_before(self, block: Size) -> Int {
  @live_before_page[block / page_blocks] + @live_before_block[block]
}

pub inline fn LiveMap.new_address(self, address: Size) -> Size {
  block = block_of(address)
  @live_before(block) + bits.count_below(@marks[block], position_of(address))
}

// Returns the live address below `top` that moves to this one.
pub fn LiveMap.old_address(self, address: Size, top: Size) -> Size {
  blocks = @live_before_block[..block_of(top) + 1]
  pages = @live_before_page[..blocks.size.ceil_div(page_blocks)]
  page = pages.partition_point(before => before <= address) - 1
  in_page =
    blocks.chunk_up_to(page, page_blocks).partition_point(before => before <= address - pages[page])
  block = page * page_blocks + in_page - 1

  var live = @marks[block]
  for _ in @live_before(block)..address { live &= live - 1 }
  block * block_words + bits.lowest(live)
}

// Returns the first live address from `from` up, or top if there's none below that.
pub fn LiveMap.next_live(self, from: Size, top: Size) -> Size {
  claim if from <= top { @is_next(from, top, true, result) }

  @next(from, top, true)
}

pub fn LiveMap.next_dead(self, from: Size, top: Size) -> Size {
  claim if from <= top { @is_next(from, top, false, result) }

  @next(from, top, false)
}

inline fn LiveMap.next(self, from: Size, top: Size, is_live: Bool) -> Size {
  claim if from <= top { @is_next(from, top, is_live, result) }

  var mask = ~bits.below(position_of(from))
  for block in block_of(from)..block_of(top) + 1 {
    invariant every position in 0..64 {
      bits.has(mask, position) == (64 * block + position >= from)
    }

    invariant every address in from..64 * block { @is_marked(address) != is_live }

    found = mask & if is_live { @marks[block] } else { ~@marks[block] }

    prove every address in 64 * block..64 * block + 64 {
      bits.has(found, address % 64) == (address >= from and @is_marked(address) == is_live)
    }

    if found != 0 { return min(block * block_words + bits.lowest(found), top) }
    mask = u64.max_value()
  }

  top
}
