// Finds the objects that can be reached from the roots.
import ./live_map { LiveMap }
import ./roots { Roots }
import ./space { Space, Span }

// Marks every word of every reachable object, and returns how many words that is.
pub simd fn mark_reachable(space: Space, roots: Roots, edit live: LiveMap) -> Size {
  live.clear(space.top)

  // These are marked, but their references haven't been followed. With a list in place of
  // recursion, a long chain of objects can't overflow the stack.
  var pending = List<Span>()
  roots.each(address => reach(space, address, edit live, edit pending))

  var live_words = 0
  while pending.pop() is some(object) {
    live_words += object.end - object.start
    space.each_target(object, address => reach(space, address, edit live, edit pending))
  }

  live_words
}

inline fn reach(space: Space, address: Size, edit live: LiveMap, edit pending: List<Span>) {
  // All of an object's words are marked, so this test works for an interior reference too.
  if live.is_live(address) { return }
  object = space.object_at(address)
  live.mark(object.start, object.end)
  pending.push(object)
}
