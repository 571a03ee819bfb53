// Collects a million objects that each have a weak reference and a watch, of which half are dead.
// The results go to standard output, and the time to the log.
import compactor { ObjectHeap, Ref }
import /support/checking { check }

const objects = 1_000_000

// Each odd object holds its own number, and the even ones are gone.
fn check_weak_refs(heap: ObjectHeap, weak: Ref, kept: Ref) {
  for number in 0..objects {
    check(heap.is_weak(weak, number) == (number % 2 == 1), "which words are weak")
    if heap.read_ref(weak, number) is some(object) {
      check(heap.read_ref(kept, number / 2) == object, "a weak reference")
      check(heap.read_number(object, 1) == u64(number), "a survivor's number")
    } else {
      check(number % 2 == 0 and heap.read_number(weak, number) == 0, "a cleared word")
    }
  }
}

fn main() {
  var heap = ObjectHeap(4 * objects)
  weak = heap.hold(heap.allocate(objects))
  kept = heap.hold(heap.allocate(objects / 2))
  for number in 0..objects {
    object = heap.allocate(2)
    heap.write_number(object, 1, u64(number))
    heap.write_weak_ref(heap.get(weak), number, object)
    heap.watch(object, u64(number))
    if number % 2 == 1 { heap.write_ref(heap.get(kept), number / 2, object) }
  }

  start = Clock.monotonic()
  report = heap.collect()
  Log.line("the collection took {(Clock.monotonic() - start).ms()} ms")

  check(heap.take_notices() == List.filled_by(objects / 2, half => u64(2 * half)), "the notices")
  check_weak_refs(heap, heap.get(weak), heap.get(kept))
  Console.print("{report.bytes_moved} bytes moved, {report.live_words} words live")
  Console.print("{report.weak_refs_cleared} cleared, {report.notices_queued} notices")
}
