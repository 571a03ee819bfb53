// Which words hold weak references.
//
// To the Space, a weak reference is just a number that happens to be an address. So marking doesn't
// follow it, and sliding carries it along. It's cleared or rewritten here, before the slide.
import ./bits { block_of, block_words, position_of }
import ./live_map { LiveMap }
import ./space { Space }

// A bit for each word. The list reaches only as far as it has to, so a heap with no weak references
// has nothing to keep up or to search.
pub type WeakWords { blocks: List<u64> = [] }

pub spec fn WeakWords.is_weak(self, address: Int) -> Bool { bits.is_set(@blocks, address) }

// Whether each weak word is in an object, points into one, and isn't an ordinary reference too.
pub spec fn WeakWords.are_in(self, space: Space) -> Bool {
  every at: Int {
    if @is_weak(at) {
      at < space.top and space.value(at) < space.top and not space.is_reference(at)
    }
  }
}

// Whether a marked word holds a weak reference to one that isn't marked.
pub spec fn WeakWords.is_broken(self, space: Space, live: LiveMap, address: Int) -> Bool {
  @is_weak(address) and live.is_marked(address) and not live.is_marked(space.value(address))
}

pub spec fn WeakWords.broken_below(self, space: Space, live: LiveMap, address: Int) -> Int {
  claim 0 <= result <= max(address, 0)

  if address <= 0 { return 0 }
  @broken_below(space, live, address - 1) + Int(@is_broken(space, live, address - 1))
}

// Whether it has just the words of `before`, each at the address that counts the marks below it.
pub spec fn WeakWords.are_relocated(self, before: WeakWords, live: LiveMap, top: Int) -> Bool {
  every to: Int {
    @is_weak(to) == (0 <= to < live.marked_below(top) and before.is_weak(live.origin(to, top)))
  }
}

pub fn WeakWords.new() -> WeakWords { WeakWords {} }

pub inline fn WeakWords.has(self, address: Size) -> Bool {
  claim result == @is_weak(address)

  block_of(address) < @blocks.size and bits.has(@blocks[block_of(address)], position_of(address))
}

pub fn WeakWords.add(edit self, address: Size) {
  claim every at: Int { @is_weak(at) == (at == address or (old self).is_weak(at)) }

  @blocks.grow_to(block_of(address) + 1, 0)
  @blocks[block_of(address)] |= bits.only(position_of(address))
}

pub inline fn WeakWords.remove(edit self, address: Size) {
  claim every at: Int { @is_weak(at) == (at != address and (old self).is_weak(at)) }

  if @has(address) {
    @blocks[block_of(address)] &= ~bits.only(position_of(address))
  }
}

// A mask of the weak references in the 64 words from an address.
pub inline fn WeakWords.bits_from(self, address: Size) -> u64 {
  claim every at in 0..64 { bits.has(result, at) == @is_weak(address + at) }

  block = block_of(address)
  bits.window(@blocks.get(block) else 0, @blocks.get(block + 1) else 0, position_of(address))
}

// Adds the words that such a mask picks.
pub inline fn WeakWords.add_bits(edit self, address: Size, mask: u64) {
  claim every at: Int {
    @is_weak(at) == ((old self).is_weak(at) or bits.has_at(mask, address, at))
  }

  if mask == 0 { return }
  (here, next) = bits.split(mask, position_of(address))
  @blocks.grow_to(block_of(address) + 2, 0)
  @blocks[block_of(address)] |= here
  @blocks[block_of(address) + 1] |= next
}

// Forgets the weak references in dead words, and turns those from a live word to a dead one into
// the number 0. Returns how many it turned.
pub fn WeakWords.clear_dead(edit self, edit space: Space, live: LiveMap) -> Size {
  spec before = old self
  spec was = old space
  proved require space.is_valid() and @are_in(space) and live.covers(space.top)
  claim space.is_valid() and space.has_layout_of(was)
  claim every at: Int {
    @is_weak(at) == (before.is_weak(at) and live.is_marked(at) and live.is_marked(was.value(at)))
  }

  claim every at in 0..was.top {
    space.value(at) == if before.is_broken(was, live, at) { 0 } else { was.value(at) }
  }

  claim result == before.broken_below(was, live, was.top)
  claim terminates

  var cleared = 0, from = 0
  while bits.find(@blocks, from, wanted: true) is some(at) {
    invariant cleared == before.broken_below(was, live, from)
    invariant every word: Int {
      @is_weak(word)
        == (before.is_weak(word)
          and (word >= from or (live.is_marked(word) and live.is_marked(was.value(word)))))
    }

    invariant every word in 0..was.top {
      space.value(word)
        == if word < from and before.is_broken(was, live, word) { 0 } else { was.value(word) }
    }

    decreases was.top - from

    proof none_is_broken(before, was, live, from, at)
    if not live.is_live(at) {
      @remove(at)
    } else if not live.is_live(Size(space.word(at))) {
      @remove(at)
      space.put_number(at, 0)
      cleared += 1
    }

    from = at + 1
  }

  proof none_is_broken(before, was, live, from, was.top)
  cleared
}

proof fn none_is_broken(weak: WeakWords, space: Space, live: LiveMap, from: Int, to: Int) {
  require 0 <= from <= to, every at in from..to { not weak.is_weak(at) }
  claim weak.broken_below(space, live, to) == weak.broken_below(space, live, from)

  if from < to { none_is_broken(weak, space, live, from, to - 1) }
}

// Gives each weak reference its target's new address, and moves its bit to where the slide will put
// its word.
pub fn WeakWords.relocate(edit self, edit space: Space, live: LiveMap) {
  spec was = old space
  proved require space.is_valid() and @are_in(space) and live.is_added_up(space.top)
  proved require every at: Int {
    if @is_weak(at) { live.is_marked(at) }
  }

  claim space.is_valid() and space.has_layout_of(was) and @are_relocated(old self, live, was.top)
  claim terminates
  claim every at in 0..was.top {
    space.value(at)
      == if (old self).is_weak(at) { live.marked_below(was.value(at)) } else { was.value(at) }
  }

  var moved = WeakWords(), from = 0
  while bits.find(@blocks, from, wanted: true) is some(at) {
    invariant every word in 0..was.top {
      space.value(word)
        == if word < from and @is_weak(word) {
          live.marked_below(was.value(word))
        } else {
          was.value(word)
        }
    }

    invariant every to: Int {
      origin = live.origin(to, was.top)
      moved.is_weak(to)
        == (0 <= to < live.marked_below(was.top) and origin < from and @is_weak(origin))
    }

    decreases was.top - from

    proof live_map.origin_undoes_count(live, was.top, at)
    space.put_number(at, u64(live.new_address(Size(space.word(at)))))
    moved.add(live.new_address(at))
    from = at + 1
  }

  self = moved
}
