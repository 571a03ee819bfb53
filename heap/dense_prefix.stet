// Decides how much of the bottom of the heap to leave where it is.
import ./live_map { LiveMap }
import ./space { Space }
import ./span { Span }

// A stretch of the heap is nearly full if at most one word in this many is dead.
const words_per_dead_word = 8

// Holes that are closer than this are listed as one, which keeps the list short.
const least_gap = 4096

// The words below `end`, of which `dead_words` are dead. Those all lie in `holes`, so dealing with
// them takes no longer in a longer prefix.
pub data Prefix { end: Size, dead_words: Size = 0, holes: List<Span> = [] }

pub spec fn Prefix.lists_holes(self, live: LiveMap) -> Bool {
  (every hole in @holes { hole.start < hole.end <= @end }) and every at in 0..@end {
    live.is_marked(at) or any hole in @holes { hole.has(at) }
  }
}

// The prefix starts as the words below the first hole, which wouldn't move anyway. It then takes in
// each further stretch that ends with a survivor and is nearly full, while the allowance lasts.
// Judging each stretch by itself stops a full bottom from hiding a sparse part above it.
pub fn choose(live: LiveMap, top: Size, allowance: Size) -> Prefix {
  proved require live.covers(top)
  claim result.end <= top and result.dead_words == result.end - live.marked_below(result.end)
  claim result.dead_words <= allowance
  claim 8 * result.dead_words <= result.end and result.lists_holes(live)

  // It ends with a survivor, just before a hole, so every survivor above it has to move.
  claim result.end == 0 or live.is_marked(result.end - 1)
  claim result.end == top or not live.is_marked(result.end)

  // No further stretch is both nearly full and within the allowance.
  claim every later in result.end + 1..top + 1 { is_too_sparse(live, result, later, allowance) }

  var prefix = Prefix { end: live.next_dead(0, top) }
  var end = prefix.end, dead_words = 0
  proof live_map.marks_between(live, 0, end)
  while end < top {
    invariant prefix.end <= end <= top and dead_words == end - live.marked_below(end)

    // Every end that has been passed over would have left too much dead.
    invariant every later in prefix.end + 1..end + 1 {
      is_too_sparse(live, prefix, later, allowance)
    }

    decreases top - end

    spec hole = end
    survivor = live.next_live(end, top)
    dead_words += survivor - end
    proof dead_words_rise(live, hole, survivor, top)
    if survivor == top or dead_words > allowance { break }

    end = live.next_dead(survivor, top)
    proof live_map.marks_between(live, survivor, end)
    if (dead_words - prefix.dead_words) * words_per_dead_word <= end - prefix.end {
      add_hole(edit prefix.holes, Span { start: prefix.end, end: survivor })
      (prefix.end, prefix.dead_words) = (end, dead_words)
    }
  }

  prefix
}

fn add_hole(edit holes: List<Span>, hole: Span) {
  proved require hole.start < hole.end
  proved require every other in holes { other.start < other.end <= hole.start }
  claim every other in holes { other.start < other.end <= hole.end }
  claim every at: Int {
    if hole.has(at) or (any other in old holes { other.has(at) }) {
      any other in holes { other.has(at) }
    }
  }

  if edit holes.last() is some(last) and hole.start - last.end < least_gap {
    last.end = hole.end
  } else {
    holes.push(hole)
  }
}

// Marks the prefix's dead words, so that they stay where they are, and drops their references.
pub fn Prefix.keep_holes(self, edit space: Space, edit live: LiveMap) {
  proved require space.is_valid() and @end <= space.top and live.covers(space.top)
  proved require @lists_holes(live)
  claim space.is_valid() and space.has_only_dropped(old space, old live)
  claim every at in 0..@end { (old live).is_marked(at) or not space.is_reference(at) }
  claim live.has_sizes_of(old live)
  claim every at: Int {
    live.is_marked(at) == (0 <= at < @end or (old live).is_marked(at))
  }

  for index, hole in @holes {
    invariant every done in 0..index, at in @holes[done].start..@holes[done].end {
      live.is_marked(at) or not space.is_reference(at)
    }

    space.drop_dead_references(live, hole)
  }

  for index, hole in @holes {
    invariant live.has_sizes_of(old live) and every at: Int {
      live.is_marked(at)
        == ((old live).is_marked(at) or any done in 0..index { @holes[done].has(at) })
    }

    live.mark(hole.start, hole.end)
  }
}

// Whether a prefix that went on up to `end` would leave too much dead, in all or for what it adds.
spec fn is_too_sparse(live: LiveMap, prefix: Prefix, end: Int, allowance: Int) -> Bool {
  dead_words = end - live.marked_below(end)
  dead_words > allowance or 8 * (dead_words - prefix.dead_words) > end - prefix.end
}

// Every word of a hole adds to the dead words, and nothing above it takes any away.
proof fn dead_words_rise(live: LiveMap, hole: Size, survivor: Size, top: Size) {
  require hole <= survivor <= top, every at in hole..survivor { not live.is_marked(at) }
  claim every at in hole..survivor + 1 { live.marked_below(at) == live.marked_below(hole) }
  claim every at in survivor..top + 1 {
    live.marked_below(at) - live.marked_below(survivor) <= at - survivor
  }
}

// The allowance for a collection that a request started. `spare` is what a full compaction would
// leave free once the request was met. Leaving all of that dead would meet the request too, but the
// heap would be full again, and every later request could need a collection of its own.
pub fn allowance_for_request(allowance: Size, spare: Size) -> Size {
  claim result <= allowance and 2 * result <= spare

  min(allowance, spare / 2)
}
