// Which words hold weak references.
//
// To the Space, a weak reference is just a number that happens to be an address. So marking doesn't
// follow it, and sliding carries it along. It's cleared or rewritten here, before the slide.
import ./bits { block_of, block_words, position_of }
import ./live_map { LiveMap }
import ./space { Space }

// A bit for each word. The list reaches only as far as it has to, so a heap with no weak references
// has nothing to keep up or to search.
pub type WeakWords { blocks: List<u64> = [] }

pub fn WeakWords.new() -> WeakWords { WeakWords {} }

pub inline fn WeakWords.has(self, address: Size) -> Bool {
  block_of(address) < @blocks.size and bits.has(@blocks[block_of(address)], position_of(address))
}

pub fn WeakWords.add(edit self, address: Size) {
  @blocks.grow_to(block_of(address) + 1, 0)
  @blocks[block_of(address)] |= bits.only(position_of(address))
}

pub inline fn WeakWords.remove(edit self, address: Size) {
  if @has(address) {
    @blocks[block_of(address)] &= ~bits.only(position_of(address))
  }
}

// Returns the first weak word from an address up.
inline fn WeakWords.next(self, from: Size) -> Size? {
  var mask = ~bits.below(position_of(from))
  for block in block_of(from)..@blocks.size {
    found = @blocks[block] & mask
    if found != 0 { return block * block_words + bits.lowest(found) }
    mask = u64.max_value()
  }

  none
}

// Forgets the weak references in dead words, and turns those from a live word to a dead one into
// the number 0. Returns how many it turned.
pub fn WeakWords.clear_dead(edit self, edit space: Space, live: LiveMap) -> Size {
  var cleared = 0, from = 0
  while @next(from) is some(at) {
    if not live.is_live(at) {
      @remove(at)
    } else if not live.is_live(Size(space.word(at))) {
      @remove(at)
      space.put_number(at, 0)
      cleared += 1
    }

    from = at + 1
  }

  cleared
}

// Gives each weak reference its target's new address, and moves its bit to where the slide will put
// its word.
pub fn WeakWords.relocate(edit self, edit space: Space, live: LiveMap) {
  var moved = WeakWords(), from = 0
  while @next(from) is some(at) {
    space.put_number(at, u64(live.new_address(Size(space.word(at)))))
    moved.add(live.new_address(at))
    from = at + 1
  }

  self = moved
}
