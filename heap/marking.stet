// Finds the objects that can be reached from the roots.
import ./bits { block_of }
import ./live_map { Block, LiveMap }
import ./roots { Roots }
import ./space { Space }
import ./tracing { Tracer }

// Marks every word of every reachable object, and returns how many words that is.
pub simd fn mark_reachable(space: Space, roots: Roots, edit live: LiveMap) -> Size {
  live.clear(space.top)
  edit marks = live.blocks[..block_of(space.top) + 1]
  var tracer = Tracer(0, space.top)
  roots.each(address => tracer.inbox.push(address))
  tracer.trace(space, edit marks, _ => false)
  spread_marks(space, edit marks)
}

// Extends each mark from an object's first word to all of its words, and returns how many words are
// then marked.
inline fn spread_marks(space: Space, edit marks: [Block]) -> Size {
  var words = 0, is_inside = false
  for index, edit block in marks {
    block.live = bits.spread(block.live | u64(is_inside), space.starts_in(index) & ~block.live)
    is_inside = bits.has(block.live, 63)
    words += block.live.count_ones()
  }

  words
}
