// What a slide has to do, one word at a time.
part of space

// Whether the marks cover whole objects, and no marked word refers to one that isn't marked.
pub spec fn Space.is_closed(self, live: LiveMap) -> Bool {
  @has_whole_objects(live) and every at in 0..@top {
    if live.is_marked(at) and @is_reference(at) { live.is_marked(@value(at)) }
  }
}

pub spec fn Space.has_whole_objects(self, live: LiveMap) -> Bool {
  every at in 1..@top {
    @is_start(at) or live.is_marked(at) == live.is_marked(at - 1)
  }
}

// Whether it has just the marked words of `before`. Each is at the address that counts the marks
// below it, and so is the target of each reference.
pub spec fn Space.is_compaction_of(self, before: Space, live: LiveMap) -> Bool {
  @top == live.marked_below(before.top) and every from in 0..before.top {
    to = live.marked_below(from)
    value = before.value(from)
    if live.is_marked(from) {
      @is_start(to) == before.is_start(from)
        and @is_reference(to) == before.is_reference(from)
        and @value(to) == if before.is_reference(from) { live.marked_below(value) } else { value }
    }
  }
}

// The heap that a slide is to make. Addresses here are new ones, unless they're called `from`.
spec data Goal { before: Space, live: LiveMap, first_block: Int, chunk_blocks: Int }

spec fn Goal.is_sound(self) -> Bool {
  opaque
  @before.is_valid() and @before.is_closed(@live) and @chunk_blocks >= 1
}

spec fn Goal.top(self) -> Int { @live.marked_below(@before.top) }

spec fn Goal.origin(self, address: Int) -> Int { @live.origin(address, @before.top) }

spec fn Goal.is_start(self, address: Int) -> Bool {
  opaque
  address == @top() or (0 <= address < @top() and @before.is_start(@origin(address)))
}

spec fn Goal.is_reference(self, address: Int) -> Bool {
  opaque
  0 <= address < @top() and @before.is_reference(@origin(address))
}

// What a word holds once it's been copied, and before its reference has been rewritten.
spec fn Goal.copied(self, address: Int) -> Int {
  opaque
  @before.value(@origin(address))
}

spec fn Goal.value(self, address: Int) -> Int {
  opaque
  if @is_reference(address) { @live.marked_below(@copied(address)) } else { @copied(address) }
}

// Whether the block at an address has its final bits below `end`, and none from there up.
spec fn Goal.has_bits(self, block: Block, address: Int, end: Int) -> Bool {
  every at in 0..64 {
    bits.has(block.starts, at) == (address + at < end and @is_start(address + at))
      and bits.has(block.references, at) == (address + at < end and @is_reference(address + at))
  }
}

// Whether the blocks from the address `first` have the final bits of that many words, and no
// others.
spec fn Goal.has_blocks(self, blocks: [Block], first: Int, copied: Int) -> Bool {
  opaque
  every index, block in blocks { @has_bits(block, first + 64 * index, first + copied) }
}

// Whether that many of the words from the address `first` have been copied, and rewritten too.
spec fn Goal.has_words(self, words: [u64], first: Int, rewritten: Int, copied: Int) -> Bool {
  opaque
  copied <= words.size and every at in 0..copied {
    words[at] == if at < rewritten { @value(first + at) } else { @copied(first + at) }
  }
}

// Whether some words at an old address are the ones that belong at a new one.
spec fn Source.has_run(self, goal: Goal, from: Int, to: Int, size: Int) -> Bool {
  start = from - @first
  0 <= start
    and start + size <= @words.size
    and start / 64 + 1 < @blocks.size
    and (every at in 0..size { @words[start + at] == goal.copied(to + at) })
    and (every at in 0..size { has_start(@blocks, start + at) == goal.is_start(to + at) })
    and every at in 0..size {
      has_reference(@blocks, start + at) == goal.is_reference(to + at)
    }
}

// Whether the words and blocks from the address `first` are still as they were, from `from` up.
spec fn is_intact(words: [u64], blocks: [Block], first: Int, before: Space, from: Int) -> Bool {
  opaque
  first % 64 == 0
    and 0 <= first <= from
    and before.top <= first + words.size
    and before.top / 64 + 2 <= first / 64 + blocks.size
    and (every at in from..before.top { words[at - first] == before.value(at) })
    and every block in from / 64..before.top / 64 + 2 {
      before.blocks.get(block) == blocks[block - first / 64]
    }
}

spec fn Source.is_intact(self, before: Space, from: Int) -> Bool {
  is_intact(@words, @blocks, @first, before, from)
}

spec fn Goal.has_final_bits(self, block: Block, index: Int) -> Bool {
  opaque
  @has_bits(block, 64 * index, @top())
}

// Whether a block is as its chunk leaves it.
spec fn Goal.is_filled(self, block: Block, index: Int) -> Bool {
  @has_final_bits(block, index) and if @is_inside_chunk(index) { @is_link(index, block.link) }
}

// Whether the addresses in to..end are some whole chunks, or the last of them is cut off by the
// top.
spec fn Goal.can_fill(self, to: Int, end: Int) -> Bool {
  0 <= to < end <= @top() and @starts_chunk(to) and (end == @top() or @starts_chunk(end))
}

// Whether the addresses in to..end have been filled, and nothing else has changed.
spec fn Goal.is_wave(
  self,
  words: [u64],
  blocks: [Block],
  old_words: [u64],
  old_blocks: [Block],
  to: Int,
  end: Int,
) -> Bool {
  opaque
  words.size == old_words.size
    and blocks.size == old_blocks.size
    and (every at, word in words {
      word == if to <= at < end { @value(at) } else { Int(old_words[at]) }
    })
    and every index, block in blocks {
      if to / 64 <= index < (end + 63) / 64 {
        @is_filled(block, index)
      } else {
        block == old_blocks[index]
      }
    }
}

// Whether the blocks below the first chunk need no change, and nor do their words but to be
// rewritten.
spec fn Goal.is_in_place(self, words: [u64], blocks: [Block]) -> Bool {
  0 <= 64 * @first_block <= words.size
    and @first_block <= blocks.size
    and (every at in 0..64 * @first_block { words[at] == @copied(at) })
    and every index in 0..@first_block {
      @has_final_bits(blocks[index], index) and @is_link(index, blocks[index].link)
    }
}

// Whether all that's left is to cut off the top, and to link across chunks.
spec fn Goal.is_moved(self, words: [u64], blocks: [Block]) -> Bool {
  opaque
  0 <= @top() <= words.size
    and @top() / 64 < blocks.size
    and (every at in 0..@top() { words[at] == @value(at) })
    and (every at in 0..@top() {
      has_start(blocks, at) == @is_start(at) and has_reference(blocks, at) == @is_reference(at)
    })
    and @has_links(blocks, @first_block)
}

// Words keep their order, and never move up.
proof fn origins_rise(goal: Goal, low: Int, high: Int) {
  require 0 <= low <= high < goal.top()
  claim low <= goal.origin(low) and high - low <= goal.origin(high) - goal.origin(low)

  live_map.marks_between(goal.live, 0, goal.origin(low))
  if goal.origin(low) <= goal.origin(high) {
    live_map.marks_between(goal.live, goal.origin(low), goal.origin(high))
  }
}

// A run of marked words moves as one.
proof fn run_moves_whole(goal: Goal, from: Int, to: Int, size: Int) {
  require 0 <= from, size >= 0, from + size <= goal.before.top, goal.live.marked_below(from) == to
  require every at in from..from + size { goal.live.is_marked(at) }
  claim goal.live.marked_below(from + size) == to + size and 0 <= to and to + size <= goal.top()
  claim every at in to..to + size { goal.origin(at) == from + at - to } by {
    live_map.origin_undoes_count(goal.live, goal.before.top, from + at - to)
  }

  live_map.marks_between(goal.live, from, from + size)
}

// A survivor's reference points at a survivor.
proof fn target_survives(goal: Goal, address: Int) {
  require goal.is_sound(), goal.is_reference(address)
  claim 0 <= goal.copied(address) < goal.before.top and goal.live.is_marked(goal.copied(address))
  claim 0 <= goal.value(address) < goal.top()

  live_map.origin_undoes_count(goal.live, goal.before.top, goal.copied(address))
}

proof fn source_has_run(goal: Goal, source: Source, intact: Int, from: Int, to: Int, size: Int) {
  require source.is_intact(goal.before, intact), intact <= from, size >= 1
  require from + size <= goal.before.top, 0 <= to, to + size <= goal.top()
  require every at in to..to + size { goal.origin(at) == from + at - to }
  claim source.has_run(goal, from, to, size)
}

// A number needs no rewriting.
proof fn skip_numbers(goal: Goal, words: [u64], first: Int, low: Int, high: Int, copied: Int) {
  require goal.has_words(words, first, low, copied), low <= high
  require every at in low..high { not goal.is_reference(first + at) }
  claim goal.has_words(words, first, high, copied)
}

proof fn upper_part_is_intact(
  words: [u64],
  blocks: [Block],
  before: Space,
  intact: Int,
  first: Int,
  from: Int,
) {
  require is_intact(words, blocks, 0, before, intact),
    intact <= first <= from < before.top,
    first % 64 == 0
  claim first <= words.size and first / 64 <= blocks.size
  claim is_intact(words[first..], blocks[first / 64..], first, before, from)
}

// A wave keeps what the earlier ones filled, and what the later ones will read.
proof fn waves_add_up(
  goal: Goal,
  words: [u64],
  blocks: [Block],
  earlier_words: [u64],
  earlier_blocks: [Block],
  old_words: [u64],
  old_blocks: [Block],
  first: Int,
  to: Int,
  end: Int,
) {
  require 0 <= first <= to < end,
    to % 64 == 0,
    is_intact(earlier_words, earlier_blocks, 0, goal.before, to)
  require goal.is_wave(earlier_words, earlier_blocks, old_words, old_blocks, first, to)
  require goal.is_wave(words, blocks, earlier_words, earlier_blocks, to, end)
  claim goal.is_wave(words, blocks, old_words, old_blocks, first, end)
  claim if end % 64 == 0 { is_intact(words, blocks, 0, goal.before, end) }
}

proof fn filled_heap_is_moved(goal: Goal, words: [u64], blocks: [Block]) {
  require 0 <= 64 * goal.first_block < goal.top() <= words.size, goal.top() / 64 < blocks.size
  require every at in 0..goal.top() { words[at] == goal.value(at) }
  require every index in 0..(goal.top() + 63) / 64 { goal.has_final_bits(blocks[index], index) }
  require goal.has_links(blocks, goal.first_block)
  claim goal.is_moved(words, blocks)
}

// Marked words at the very bottom are already where they belong.
proof fn prefix_stays(goal: Goal, settled: Int) {
  spec before = goal.before

  require goal.is_sound(),
    0 <= settled <= before.top,
    before.is_start(settled),
    goal.first_block == settled / 64
  require every at in 0..settled { goal.live.is_marked(at) }

  claim settled <= goal.top() <= before.top and goal.is_start(0) and goal.has_start_in(settled / 64)
  claim goal.is_in_place(before.words, before.blocks)
  claim if goal.top() == settled { goal.is_moved(before.words, before.blocks) }

  prove before.is_valid() and before.is_closed(goal.live)
  live_map.marks_between(goal.live, 0, before.top)
  run_moves_whole(goal, 0, 0, settled)
  prove every at in 0..settled {
    goal.is_start(at) == before.is_start(at)
      and goal.is_reference(at) == before.is_reference(at)
      and goal.copied(at) == before.value(at)
  }

  // The next survivor either starts there, or follows a dead word.
  if settled < goal.top() {
    origins_rise(goal, settled, settled)
    spec next = goal.origin(settled)
    if next > settled { live_map.marks_between(goal.live, settled, next - 1) }
    prove before.is_start(next)
  }

  prove goal.is_start(settled)
  prove every index in 0..settled / 64 { goal.is_link(index, before.blocks[index].link) } by {
    old_link_stays(goal, before.blocks, settled, index)
  }

  prove if goal.top() == settled {
    every at in 0..settled { goal.value(at) == goal.copied(at) }
  } by {
    prove every at in 0..settled {
      if goal.is_reference(at) { goal.value(at) == goal.copied(at) }
    } by {
      target_survives(goal, at)
      if goal.copied(at) >= settled {
        live_map.marks_between(goal.live, settled, goal.copied(at))
      } else {
        live_map.marks_between(goal.live, 0, goal.copied(at))
      }
    }
  }
}

proof fn goal_is_valid(goal: Goal, space: Space) {
  require goal.is_sound(), goal.is_start(0), goal.is_linked_below(space, space.top / 64)
  require space.is_sized(), space.words.size == space.top, space.newest == space.top
  require every at, word in space.words { word == goal.value(at) }
  claim space.is_valid()

  cut_heap_has_bits(goal, space)
  cut_heap_has_starts(goal, space)

  prove every at in 0..space.top {
    if space.is_reference(at) { space.value(at) < space.top }
  } by {
    target_survives(goal, at)
  }
}

proof fn goal_is_compaction(goal: Goal, space: Space) {
  require goal.is_linked_below(space, space.top / 64), space.words.size == space.top
  require every at, word in space.words { word == goal.value(at) }
  claim space.is_compaction_of(goal.before, goal.live)

  cut_heap_has_bits(goal, space)
  prove every from in 0..goal.before.top {
    to = goal.live.marked_below(from)
    if goal.live.is_marked(from) { 0 <= to < goal.top() and goal.origin(to) == from }
  } by {
    live_map.origin_undoes_count(goal.live, goal.before.top, from)
  }
}
