// Decides how much of the bottom of the heap to leave where it is.
import ./live_map { LiveMap }

// A stretch of the heap is nearly full if at most one word in this many is dead.
const words_per_dead_word = 8

// The words below `end`, of which `dead_words` are dead.
pub data Prefix { end: Size, dead_words: Size }

// The prefix starts as the words below the first hole, which wouldn't move anyway. It then takes in
// each further stretch that ends with a survivor and is nearly full, while the allowance lasts.
// Judging each stretch by itself stops a full bottom from hiding a sparse part above it.
pub fn choose(live: LiveMap, top: Size, allowance: Size) -> Prefix {
  proved require live.covers(top)
  claim result.end <= top and result.dead_words == result.end - live.marked_below(result.end)
  claim result.dead_words <= allowance
  claim 8 * result.dead_words <= result.end

  // It ends with a survivor, just before a hole, so every survivor above it has to move.
  claim result.end == 0 or live.is_marked(result.end - 1)
  claim result.end == top or not live.is_marked(result.end)

  // No further stretch is both nearly full and within the allowance.
  claim every later in result.end + 1..top + 1 { is_too_sparse(live, result, later, allowance) }

  var prefix = Prefix { end: live.next_dead(0, top), dead_words: 0 }
  var end = prefix.end, dead_words = 0
  proof live_map.marks_between(live, 0, end)
  while end < top {
    invariant prefix.end <= end <= top and dead_words == end - live.marked_below(end)

    // Every end that has been passed over would have left too much dead.
    invariant every later in prefix.end + 1..end + 1 {
      is_too_sparse(live, prefix, later, allowance)
    }

    decreases top - end

    spec hole = end
    survivor = live.next_live(end, top)
    dead_words += survivor - end
    proof dead_words_rise(live, hole, survivor, top)
    if survivor == top or dead_words > allowance { break }

    end = live.next_dead(survivor, top)
    proof live_map.marks_between(live, survivor, end)
    if (dead_words - prefix.dead_words) * words_per_dead_word <= end - prefix.end {
      prefix = Prefix { end, dead_words }
    }
  }

  prefix
}

// Whether a prefix that went on up to `end` would leave too much dead, in all or for what it adds.
spec fn is_too_sparse(live: LiveMap, prefix: Prefix, end: Int, allowance: Int) -> Bool {
  dead_words = end - live.marked_below(end)
  dead_words > allowance or 8 * (dead_words - prefix.dead_words) > end - prefix.end
}

// Every word of a hole adds to the dead words, and nothing above it takes any away.
proof fn dead_words_rise(live: LiveMap, hole: Size, survivor: Size, top: Size) {
  require hole <= survivor <= top, every at in hole..survivor { not live.is_marked(at) }
  claim every at in hole..survivor + 1 { live.marked_below(at) == live.marked_below(hole) }
  claim every at in survivor..top + 1 {
    live.marked_below(at) - live.marked_below(survivor) <= at - survivor
  }
}

// The allowance for a collection that a request started. `spare` is what a full compaction would
// leave free once the request was met. Leaving all of that dead would meet the request too, but the
// heap would be full again, and every later request could need a collection of its own.
pub fn allowance_for_request(allowance: Size, spare: Size) -> Size {
  claim result <= allowance and 2 * result <= spare

  min(allowance, spare / 2)
}
