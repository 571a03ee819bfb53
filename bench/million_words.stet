// Copies an object of a million words, and compares the time with doing that by hand. The results
// go to standard output, and the times to the log.
import compactor { ObjectHeap, Ref }
import /support/checking { check }

pub const words = 1_000_000

// What the original's words hold. `items` are references to objects that nothing else refers to.
pub type Contents = mixed | numbers | ordinary | weak | items

// Whether the copy has to collect, and if so whether anything holds the original.
type Setting = with_room | held | unheld

fn Contents.at(self, offset: Int) -> Contents {
  if self == :mixed { [Contents.numbers, :ordinary, :weak][offset % 3] } else { self }
}

// Allocates an original whose references are to `target`, unless they're to items.
pub fn allocate_original(edit heap: ObjectHeap, contents: Contents, target: Ref) -> Ref {
  original = heap.allocate(words)
  for offset in 0..words {
    match contents.at(offset) {
      :ordinary => heap.write_ref(original, offset, target)
      :items => heap.write_ref(original, offset, heap.allocate(1))
      :weak => heap.write_weak_ref(original, offset, target)
      else => heap.write_number(original, offset, u64(offset))
    }
  }

  original
}

// The target is at address 0.
fn check_copy(heap: ObjectHeap, twin: Ref, contents: Contents) {
  for offset in 0..words {
    kind = contents.at(offset)
    check(heap.is_weak(twin, offset) == (kind == :weak), "which words are weak")
    if kind == :numbers {
      check(heap.read_number(twin, offset) == u64(offset), "a number")
    } else if kind == :items {
      check(heap.read_ref(twin, offset)?.address == twin.address - words + offset, "an item")
    } else {
      check(heap.read_ref(twin, offset)?.address == 0, "a reference")
    }
  }

  for offset in words..heap.size_of(twin) { check(heap.read_number(twin, offset) == 0, "a zero") }
}

fn copy_and_collect() {
  var heap = ObjectHeap(4 * words)
  target = heap.allocate(1)
  original = allocate_original(edit heap, :mixed, target)
  twin = heap.copy_object(original, size: 2 * words)
  root = heap.hold(twin)
  report = heap.collect()
  check_copy(heap, heap.get(root), :mixed)
  Console.print("a copy of {heap.size_of(heap.get(root))} words at {twin.address}")
  Console.print("{report.bytes_moved} bytes moved, {report.live_words} words live")
  Console.print("{report.weak_refs_cleared} cleared")
}

pub fn copy_by_hand(edit heap: ObjectHeap, ref: Ref) -> Ref {
  root = heap.hold(ref)
  twin = heap.allocate(words)
  original = heap.get(root)
  heap.release(root)
  for offset in 0..words {
    if heap.read_ref(original, offset) is some(target) {
      if heap.is_weak(original, offset) {
        heap.write_weak_ref(twin, offset, target)
      } else {
        heap.write_ref(twin, offset, target)
      }
    } else {
      heap.write_number(twin, offset, heap.read_number(original, offset))
    }
  }

  twin
}

fn time_copy(contents: Contents, setting: Setting, is_by_hand: Bool) -> Duration {
  var heap = ObjectHeap(if contents == :items { 4 * words } else { 3 * words })
  target = heap.allocate(1)
  _ = heap.hold(target)
  if setting != :with_room { _ = heap.allocate(words) }
  original = allocate_original(edit heap, contents, target)
  if setting == :held { _ = heap.hold(original) }

  start = Clock.monotonic()
  twin = if is_by_hand { copy_by_hand(edit heap, original) } else { heap.copy_object(original) }
  elapsed = Clock.monotonic() - start

  check(heap.collections == Int(setting != :with_room), "whether it collected")
  check_copy(heap, twin, contents)
  elapsed
}

// Goes by the best of several tries, so that a busy machine can't fail the check.
fn compare_times(contents: Contents, setting: Setting) {
  var in_one_call = 1h, by_hand = 1h
  for _ in 0..10 {
    in_one_call = min(in_one_call, time_copy(contents, setting, is_by_hand: false))
    by_hand = min(by_hand, time_copy(contents, setting, is_by_hand: true))
  }

  Log.line("{contents}, {setting}: {in_one_call.micros()} us, and by hand {by_hand.micros()} us")

  // The other times are mostly a collection's, which varies by more than the copy takes.
  if setting == :with_room { check(in_one_call <= by_hand, "it's slower than by hand") }
}

fn main() {
  copy_and_collect()
  for contents in Contents.all {
    for setting in Setting.all { compare_times(contents, setting) }
  }
}
