// What a Space's tables mean, one word at a time.
part of space

spec fn has_start(blocks: [Block], address: Int) -> Bool {
  0 <= address < 64 * blocks.size and bits.has(blocks[address / 64].starts, address % 64)
}

spec fn has_reference(blocks: [Block], address: Int) -> Bool {
  0 <= address < 64 * blocks.size and bits.has(blocks[address / 64].references, address % 64)
}

pub spec fn Space.is_start(self, address: Int) -> Bool { has_start(@blocks, address) }

pub spec fn Space.is_reference(self, address: Int) -> Bool { has_reference(@blocks, address) }

// The number in a word, or the address that it refers to.
pub spec fn Space.value(self, address: Int) -> Int {
  if 0 <= address < @words.size { Int(@words[address]) } else { 0 }
}

// The start of the object that an address is in, found by walking down to it.
pub spec fn Space.object_of(self, address: Int) -> Int {
  claim min(address, 0) <= result <= address and (result <= 0 or @is_start(result))
  claim every inside in result + 1..address + 1 { not @is_start(inside) }

  if address <= 0 or @is_start(address) { address } else { @object_of(address - 1) }
}

// Whether one object takes exactly the words in start..end.
pub spec fn Space.is_object(self, start: Int, end: Int) -> Bool {
  0 <= start < end <= @top
    and @is_start(start)
    and @is_start(end)
    and every inside in start + 1..end { not @is_start(inside) }
}

// Whether a block's link is what Block says that it is.
spec fn is_linked(blocks: [Block], block: Int) -> Bool {
  if not 0 <= block < blocks.size { return false }
  link = blocks[block].link
  has_start(blocks, link)
    and if blocks[block].starts != 0 {
      link >= 64 * block + 64 and every at in 64 * block + 64..link { not has_start(blocks, at) }
    } else {
      link < 64 * block and every at in link + 1..64 * block { not has_start(blocks, at) }
    }
}

pub spec fn Space.is_sized(self) -> Bool {
  @newest <= @top <= @words.size <= @capacity and @blocks.size == @words.size / 64 + 2
}

// What's true of a Space between any two of its public calls.
pub spec fn Space.is_valid(self) -> Bool {
  @is_sized()
    and @is_start(0)
    and @is_start(@top)
    and @is_blank_above_top()
    and @has_shortcuts()
    and @has_no_dangling_reference()
}

spec fn Space.is_blank_above_top(self) -> Bool {
  (every at in @top + 1..64 * @blocks.size { not @is_start(at) })
    and (every at in @top..64 * @blocks.size { not @is_reference(at) })
    and every at in @top..@words.size { @words[at] == 0 }
}

// Whether `newest` and the links agree with the start bits.
spec fn Space.has_shortcuts(self) -> Bool {
  (every at in @newest + 1..@top { not @is_start(at) })
    and every block in 0..@top / 64 { is_linked(@blocks, block) }
}

pub spec fn Space.has_no_dangling_reference(self) -> Bool {
  every at in 0..@top {
    if @is_reference(at) { @value(at) < @top }
  }
}

// Whether a word holds the same in both, and starts an object in both or in neither.
pub spec fn Space.has_same_word(self, other: Space, address: Int) -> Bool {
  @value(address) == other.value(address)
    and @is_reference(address) == other.is_reference(address)
    and @is_start(address) == other.is_start(address)
}

// Whether it has the objects that it had before, and at most one word holds something else.
pub spec fn Space.is_only_written_at(self, before: Space, address: Int) -> Bool {
  @top == before.top
    and @capacity == before.capacity
    and @is_start(address) == before.is_start(address)
    and every other in 0..@top { other == address or @has_same_word(before, other) }
}

// Whether it has the objects and references that it had before, whatever their words hold.
pub spec fn Space.has_layout_of(self, before: Space) -> Bool {
  @top == before.top and @capacity == before.capacity and every at in 0..@top + 1 {
    @is_start(at) == before.is_start(at) and @is_reference(at) == before.is_reference(at)
  }
}

// Whether it's as it was before, but that some references in unmarked words are now numbers.
pub spec fn Space.has_only_dropped(self, before: Space, live: LiveMap) -> Bool {
  @top == before.top and @capacity == before.capacity and every at: Int {
    @is_start(at) == before.is_start(at)
      and @value(at) == before.value(at)
      and (@is_reference(at) == before.is_reference(at)
        or not (@is_reference(at) or live.is_marked(at)))
  }
}

// An object has the words from its start up to its end, and no others.
pub proof fn Space.has_words(self, start: Int, end: Int) {
  require @is_object(start, end)
  claim every at: Int { (@object_of(at) == start) == (start <= at < end) }
}

// A block's lowest and highest start bits are its first and last starts.
proof fn starts_in_block(blocks: [Block], block: Int) {
  require 0 <= block < blocks.size

  spec starts = blocks[block].starts
  claim if starts != 0 {
    has_start(blocks, 64 * block + bits.lowest(starts))
      and has_start(blocks, 64 * block + bits.highest(starts))
  }

  claim every at in 64 * block..64 * block + 64 {
    if has_start(blocks, at) {
      starts != 0 and bits.lowest(starts) <= at - 64 * block <= bits.highest(starts)
    }
  }
}
