// What a LiveMap means, one word at a time, and proofs that its bit counting agrees.
part of live_map

pub spec fn LiveMap.is_marked(self, address: Int) -> Bool { bits.is_set(@marks, address) }

// How many words below this address are marked, counted one at a time.
pub spec fn LiveMap.marked_below(self, address: Int) -> Int {
  if address <= 0 { 0 } else { @marked_below(address - 1) + Int(@is_marked(address - 1)) }
}

// The marked address below `top` that has this many marked words below it, found by walking down.
pub spec fn LiveMap.origin(self, address: Int, top: Int) -> Int {
  opaque

  claim if 0 <= address < @marked_below(top) {
    0 <= result < top and @is_marked(result) and @marked_below(result) == address
  }

  if top <= 0 or @marked_below(top - 1) <= address { top - 1 } else { @origin(address, top - 1) }
}

// Whether `found` is the first address in from..top whose mark is as wanted, or else top.
pub spec fn LiveMap.is_next(self, from: Int, top: Int, wanted: Bool, found: Int) -> Bool {
  from <= found <= top
    and (found == top or @is_marked(found) == wanted)
    and every address in from..found { @is_marked(address) != wanted }
}

// What the tables give as the number of marked words before a block.
spec fn LiveMap.total_before(self, block: Int) -> Int {
  (@live_before_page.get(block / page_blocks) else 0) + (@live_before_block.get(block) else 0)
}

spec fn total_after(marks: [u64], blocks: [u16], block: Int) -> Int {
  blocks[block] + marks[block].count_ones()
}

// Whether a page's blocks have the totals that count from its start, and it has this many live
// words.
spec fn is_page_added_up(marks: [u64], blocks: [u16], page: Int, words: Int) -> Bool {
  first = page * page_blocks
  end = min(first + page_blocks, marks.size)
  0 <= first < end <= blocks.size
    and blocks[first] == 0
    and words == total_after(marks, blocks, end - 1)
    and words <= page_words
    and (every block in first..end { blocks[block] <= 64 * (block - first) })
    and every block in first + 1..end { blocks[block] == total_after(marks, blocks, block - 1) }
}

// Whether the tables have room for the addresses up to and including `top`.
pub spec fn LiveMap.covers(self, top: Int) -> Bool {
  top >= 0
    and top / 64 < @marks.size
    and top / 64 < @live_before_block.size
    and top / 64 / page_blocks < @live_before_page.size
}

pub spec fn LiveMap.has_sizes_of(self, other: LiveMap) -> Bool {
  @marks.size == other.marks.size
    and @live_before_block.size == other.live_before_block.size
    and @live_before_page.size == other.live_before_page.size
}

pub spec fn LiveMap.is_added_up(self, top: Int) -> Bool {
  @covers(top)
    and (every page in 0..top / 64 / page_blocks + 1 {
      @live_before_block[page * page_blocks] == 0
    })
    and @total_before(0) == 0
    and every block in 0..top / 64 {
      @total_before(block + 1) == @total_before(block) + @marks[block].count_ones()
        and @total_before(block + 1) <= 64 * (block + 1)
    }
}

// Counting bits gives the same address as counting the marked words one at a time.
proof fn totals_count_marks(map: LiveMap, address: Size) {
  require map.is_added_up(address)
  claim map.total_before(address / 64) + bits.count_below(map.marks[address / 64], address % 64)
    == map.marked_below(address)
  claim 0 <= map.marked_below(address) <= address

  bits.count_takes_in_bit(map.marks[address / 64], 0)
  if address > 0 {
    totals_count_marks(map, address - 1)

    // One more word adds one if it is marked, within a block or from one block to the next.
    bits.count_takes_in_bit(map.marks[(address - 1) / 64], (address - 1) % 64)
  }
}

// Each of the two lookups undoes the other.
pub proof fn old_address_undoes_new_address(map: LiveMap, top: Size, address: Size) {
  require map.is_added_up(top), address < top
  claim if map.is_marked(address) and map.new_address(address) returns moved {
    moved < map.marked_below(top) and if map.old_address(moved, top) returns was { was == address }
  }

  claim if address < map.marked_below(top) and map.old_address(address, top) returns was {
    map.new_address(was) == address
  }

  if map.is_marked(address) { origin_undoes_count(map, top, address) }
}

pub proof fn origin_undoes_count(map: LiveMap, top: Int, address: Int) {
  require address < top, map.is_marked(address)
  claim 0 <= map.marked_below(address) < map.marked_below(top)
  claim map.origin(map.marked_below(address), top) == address
}

// The count rises by one over each marked word, and not at all over the others.
pub proof fn marks_between(map: LiveMap, from: Int, to: Int) {
  require 0 <= from <= to

  spec marks = map.marked_below(to) - map.marked_below(from)
  claim 0 <= marks <= to - from
  claim if (every address in from..to { map.is_marked(address) }) { marks == to - from }
  claim if (every address in from..to { not map.is_marked(address) }) { marks == 0 }

  if from < to { marks_between(map, from, to - 1) }
}

pub spec fn ones(marks: [u64]) -> Int { marks.sum(block => block.count_ones()) }

// Counting the bits of whole blocks gives the same as counting their marked words one at a time.
pub proof fn blocks_count_marks(map: LiveMap, blocks: Int) {
  require 0 <= blocks <= map.marks.size
  claim map.marked_below(64 * blocks) == ones(map.marks[..blocks])

  if blocks > 0 {
    blocks_count_marks(map, blocks - 1)
    block_counts_marks(map, blocks - 1, 63)
    bits.count_takes_in_bit(map.marks[blocks - 1], 63)
  }
}

proof fn block_counts_marks(map: LiveMap, block: Int, position: bits.Position) {
  require 0 <= block < map.marks.size
  claim map.marked_below(64 * block + position)
    == map.marked_below(64 * block) + bits.count_below(map.marks[block], position)

  bits.count_takes_in_bit(map.marks[block], max(position - 1, 0))
  if position > 0 { block_counts_marks(map, block, position - 1) }
}
