// Checks that a collection takes as long as what's in the heap now, and not what was there once.
import compactor { ObjectHeap, Root, Watch }

const peak = 1_000_000

// The best of several tries, so that a busy machine can't fail the check.
fn time_collections(edit heap: ObjectHeap) -> Duration {
  var best = 1h
  for _ in 0..20 {
    start = Clock.monotonic()
    for _ in 0..100 { heap.collect() }
    best = min(best, Clock.monotonic() - start)
  }

  best
}

// Holds this many objects at once, and then releases all but the last.
fn heap_after(objects: Int) -> ObjectHeap {
  var heap = ObjectHeap(2 * peak), roots = List<Root>()
  for _ in 0..objects { roots.push(heap.hold(heap.allocate(2))) }
  for root in roots[..objects - 1] { heap.release(root) }
  heap.collect()
  heap
}

// Gives this many objects a weak reference and two watches. One watch is cancelled, and the other
// ends as its object dies. The notices are left waiting.
fn heap_after_watching(objects: Int) -> ObjectHeap {
  var heap = heap_after(1), watches = List<Watch>()
  for number in 0..objects {
    object = heap.allocate(1)
    heap.write_weak_ref(object, 0, object)
    heap.watch(object, u64(number))
    watches.push(heap.watch(object, u64(number)))
  }

  for watch in watches { heap.cancel(watch) }
  if heap.collect().notices_queued != objects { panic("each object should have given one notice") }
  heap
}

fn main() -> u8 {
  var quiet = heap_after(1), once_busy = heap_after(peak), once_watched = heap_after_watching(peak)
  usual = time_collections(edit quiet)
  after_peak = time_collections(edit once_busy)
  after_watches = time_collections(edit once_watched)
  Console.print("100 collections of one object: {usual}, and after {peak} roots: {after_peak}")
  Console.print("after {2 * peak} watches: {after_watches}")
  if max(after_peak, after_watches) <= usual * 10 + 1ms { 0 } else { 1 }
}
