// Checks that a collection takes as long as what's in the heap now, and not what was there once.
import compactor { ObjectHeap, Root }

const peak = 1_000_000

// The best of several tries, so that a busy machine can't fail the check.
fn time_collections(edit heap: ObjectHeap) -> Duration {
  var best = 1h
  for _ in 0..20 {
    start = Clock.monotonic()
    for _ in 0..100 { heap.collect() }
    best = min(best, Clock.monotonic() - start)
  }

  best
}

// Holds this many objects at once, and then releases all but the last.
fn heap_after(objects: Int) -> ObjectHeap {
  var heap = ObjectHeap(2 * peak), roots = List<Root>()
  for _ in 0..objects { roots.push(heap.hold(heap.allocate(2))) }
  for root in roots[..objects - 1] { heap.release(root) }
  heap.collect()
  heap
}

fn main() -> u8 {
  var quiet = heap_after(1), once_busy = heap_after(peak)
  usual = time_collections(edit quiet)
  after_peak = time_collections(edit once_busy)
  Console.print("100 collections of one object: {usual}, and after {peak} roots: {after_peak}")
  if after_peak <= usual * 10 + 1ms { 0 } else { 1 }
}
