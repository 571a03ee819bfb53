// Copies an object of a million words, and compares the time with doing that by hand. The results
// go to standard output, and the times to the log.
import compactor { ObjectHeap, Ref }
import /support/checking { check }
import /support/copy_race { Contents, allocate_original, most_rounds, race, time_copy, words }

// Whether the copy has to collect, and if so whether anything holds the original.
type Setting = with_room | held | unheld

// The target is at address 0.
fn check_copy(heap: ObjectHeap, twin: Ref, contents: Contents) {
  for offset in 0..words {
    kind = contents.at(offset)
    check(heap.is_weak(twin, offset) == (kind == :weak), "which words are weak")
    if kind == :numbers {
      check(heap.read_number(twin, offset) == u64(offset), "a number")
    } else if kind == :items {
      check(heap.read_ref(twin, offset)?.address == twin.address - words + offset, "an item")
    } else {
      check(heap.read_ref(twin, offset)?.address == 0, "a reference")
    }
  }

  for offset in words..heap.size_of(twin) { check(heap.read_number(twin, offset) == 0, "a zero") }
}

fn copy_and_collect() {
  var heap = ObjectHeap(4 * words)
  target = heap.allocate(1)
  original = allocate_original(edit heap, :mixed, target)
  twin = heap.copy_object(original, size: 2 * words)
  root = heap.hold(twin)
  report = heap.collect()
  check_copy(heap, heap.get(root), :mixed)
  Console.print("a copy of {heap.size_of(heap.get(root))} words at {twin.address}")
  Console.print("{report.bytes_moved} bytes moved, {report.live_words} words live")
  Console.print("{report.weak_refs_cleared} cleared")
}

fn time_setting(contents: Contents, setting: Setting, is_by_hand: Bool) -> Duration {
  var heap = ObjectHeap(if contents == :items { 4 * words } else { 3 * words })
  target = heap.allocate(1)
  _ = heap.hold(target)
  if setting != :with_room { _ = heap.allocate(words) }
  original = allocate_original(edit heap, contents, target)
  if setting == :held { _ = heap.hold(original) }

  (twin, elapsed) = time_copy(edit heap, original, is_by_hand, Int(setting != :with_room))
  check_copy(heap, twin, contents)
  elapsed
}

// With room, the call has to win most rounds. The other times are mostly a collection's, and are
// only logged. crowded_copies.stet judges copies that collect.
fn compare_times(contents: Contents, setting: Setting) {
  has_won = race(
    "{contents}, {setting}",
    wins_needed: most_rounds / 2 + 1,
    time: is_by_hand => time_setting(contents, setting, is_by_hand),
  )

  if setting == :with_room { check(has_won, "the call is slower than by hand") }
}

fn main() {
  copy_and_collect()
  for contents in Contents.all {
    for setting in Setting.all { compare_times(contents, setting) }
  }
}
