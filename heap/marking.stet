// Finds the objects that can be reached from the roots.
import ./live_map { LiveMap }
import ./roots { Roots }
import ./space { Space, Span }

const queue_size = 16

// Marking mostly waits for memory. So each address is prefetched when it's found, and then waits
// in a short queue, which lets several cache misses overlap.
type Marker {
  queue: [Size; queue_size] = [0; queue_size],
  entered: Size = 0,
  left: Size = 0,
  // These are marked, but their references haven't been followed. With a list in place of
  // recursion, a long chain of objects can't overflow the stack.
  unscanned: List<Span> = [],
}

// Marks every word of every reachable object, and returns how many words that is.
pub simd fn mark_reachable(space: Space, roots: Roots, edit live: LiveMap) -> Size {
  live.clear(space.top)
  var marker = Marker {}, live_words = 0
  roots.each(address => marker.enqueue(space, edit live, address))

  loop {
    while marker.unscanned.pop() is some(object) {
      live_words += object.end - object.start
      space.each_target(object, address => marker.enqueue(space, edit live, address))
    }

    if marker.left == marker.entered { return live_words }
    marker.mark_oldest(space, edit live)
  }
}

inline fn Marker.enqueue(edit self, space: Space, edit live: LiveMap, address: Size) {
  live.prefetch(address)
  space.prefetch(address)
  if @entered - @left == queue_size { @mark_oldest(space, edit live) }
  @queue[@entered % queue_size] = address
  @entered += 1
}

inline fn Marker.mark_oldest(edit self, space: Space, edit live: LiveMap) {
  address = @queue[@left % queue_size]
  @left += 1

  // All of an object's words are marked, so this test works for an interior reference too.
  if live.is_live(address) { return }
  object = space.object_at(address)
  live.mark(object.start, object.end)
  @unscanned.push(object)
}
