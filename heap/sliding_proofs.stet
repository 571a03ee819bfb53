// What a slide has to do, one word at a time.
part of space

// Whether the marks cover whole objects, and no marked word refers to one that isn't marked.
pub spec fn Space.is_closed(self, live: LiveMap) -> Bool {
  @has_whole_objects(live) and every at in 0..@top {
    if live.is_marked(at) and @is_reference(at) { live.is_marked(@value(at)) }
  }
}

pub spec fn Space.has_whole_objects(self, live: LiveMap) -> Bool {
  every at in 1..@top {
    @is_start(at) or live.is_marked(at) == live.is_marked(at - 1)
  }
}

// The heap that a slide is to make. Addresses here are new ones, unless they're called `from`.
spec data Goal { before: Space, live: LiveMap, first_block: Int, chunk_blocks: Int }

spec fn Goal.is_sound(self) -> Bool {
  opaque
  @before.is_valid() and @before.is_closed(@live) and @chunk_blocks >= 1
}

spec fn Goal.top(self) -> Int { @live.marked_below(@before.top) }

spec fn Goal.origin(self, address: Int) -> Int { @live.origin(address, @before.top) }

spec fn Goal.is_start(self, address: Int) -> Bool {
  opaque
  address == @top() or (0 <= address < @top() and @before.is_start(@origin(address)))
}

spec fn Goal.is_reference(self, address: Int) -> Bool {
  opaque
  0 <= address < @top() and @before.is_reference(@origin(address))
}

// What a word holds once it's been copied, and before its reference has been rewritten.
spec fn Goal.copied(self, address: Int) -> Int {
  opaque
  @before.value(@origin(address))
}

spec fn Goal.value(self, address: Int) -> Int {
  opaque
  if @is_reference(address) { @live.marked_below(@copied(address)) } else { @copied(address) }
}

// Whether the block at an address has its final bits below `end`, and none from there up.
spec fn Goal.has_bits(self, block: Block, address: Int, end: Int) -> Bool {
  every at in 0..64 {
    bits.has(block.starts, at) == (address + at < end and @is_start(address + at))
      and bits.has(block.references, at) == (address + at < end and @is_reference(address + at))
  }
}

// Whether the blocks from the address `first` have the final bits of that many words, and no
// others.
spec fn Goal.has_blocks(self, blocks: [Block], first: Int, copied: Int) -> Bool {
  opaque
  every index, block in blocks { @has_bits(block, first + 64 * index, first + copied) }
}

// Whether that many of the words from the address `first` have been copied, and rewritten too.
spec fn Goal.has_words(self, words: [u64], first: Int, rewritten: Int, copied: Int) -> Bool {
  opaque
  copied <= words.size and every at in 0..copied {
    words[at] == if at < rewritten { @value(first + at) } else { @copied(first + at) }
  }
}

// Whether some words at an old address are the ones that belong at a new one.
spec fn Source.has_run(self, goal: Goal, from: Int, to: Int, size: Int) -> Bool {
  start = from - @first
  0 <= start
    and start + size <= @words.size
    and start / 64 + 1 < @blocks.size
    and (every at in 0..size { @words[start + at] == goal.copied(to + at) })
    and (every at in 0..size { has_start(@blocks, start + at) == goal.is_start(to + at) })
    and every at in 0..size {
      has_reference(@blocks, start + at) == goal.is_reference(to + at)
    }
}

// Whether the words and their bits are still as they were, from an old address up.
spec fn Source.is_intact(self, before: Space, from: Int) -> Bool {
  opaque
  @first % 64 == 0
    and @first <= from
    and before.top <= @first + @words.size
    and before.top / 64 + 2 <= @first / 64 + @blocks.size
    and (every at in from..before.top { @words[at - @first] == before.value(at) })
    and every block in from / 64..before.top / 64 + 2 {
      before.blocks.get(block) == @blocks[block - @first / 64]
    }
}

// Words keep their order, and never move up.
proof fn origins_rise(goal: Goal, low: Int, high: Int) {
  require 0 <= low <= high < goal.top()
  claim low <= goal.origin(low) and high - low <= goal.origin(high) - goal.origin(low)

  live_map.marks_between(goal.live, 0, goal.origin(low))
  if goal.origin(low) <= goal.origin(high) {
    live_map.marks_between(goal.live, goal.origin(low), goal.origin(high))
  } else {
    live_map.marks_between(goal.live, goal.origin(high) + 1, goal.origin(low))
  }
}

// A run of marked words moves as one.
proof fn run_moves_whole(goal: Goal, from: Int, to: Int, size: Int) {
  require 0 <= from, size >= 0, from + size <= goal.before.top, goal.live.marked_below(from) == to
  require every at in from..from + size { goal.live.is_marked(at) }
  claim goal.live.marked_below(from + size) == to + size and 0 <= to and to + size <= goal.top()
  claim every at in to..to + size { goal.origin(at) == from + at - to } by {
    live_map.marks_between(goal.live, from, from + at - to)
    live_map.origin_undoes_count(goal.live, goal.before.top, from + at - to)
  }

  live_map.marks_between(goal.live, 0, from)
  live_map.marks_between(goal.live, from, from + size)
  live_map.marks_between(goal.live, from + size, goal.before.top)
}

// A survivor's reference points at a survivor.
proof fn target_survives(goal: Goal, address: Int) {
  require goal.is_sound(), goal.is_reference(address)
  claim 0 <= goal.copied(address) < goal.before.top and goal.live.is_marked(goal.copied(address))
  claim 0 <= goal.value(address) < goal.top()

  live_map.origin_undoes_count(goal.live, goal.before.top, goal.copied(address))
}

proof fn source_has_run(goal: Goal, source: Source, intact: Int, from: Int, to: Int, size: Int) {
  require source.is_intact(goal.before, intact), intact <= from, size >= 1
  require from + size <= goal.before.top, 0 <= to, to + size <= goal.top()
  require every at in to..to + size { goal.origin(at) == from + at - to }
  claim source.has_run(goal, from, to, size)

  prove every at in from..from + size {
    has_start(source.blocks, at - source.first) == goal.before.is_start(at)
      and has_reference(source.blocks, at - source.first) == goal.before.is_reference(at)
  } by {
    prove goal.before.blocks.get(at / 64) == source.blocks[at / 64 - source.first / 64]
  }
}

// A number needs no rewriting.
proof fn skip_numbers(goal: Goal, words: [u64], first: Int, low: Int, high: Int, copied: Int) {
  require goal.has_words(words, first, low, copied), low <= high
  require every at in low..high { not goal.is_reference(first + at) }
  claim goal.has_words(words, first, high, copied)
}
