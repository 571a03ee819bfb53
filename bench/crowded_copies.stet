// Times a copy of a million words that has to collect, in a heap where much else is alive, against
// doing that by hand. The times go to the log.
import compactor { ObjectHeap, Ref }
import ./million_words { allocate_original, check, copy_by_hand, words }

// Most of either time is a collection's, which varies by more than the copy takes. So the two are
// timed in turn, and the call only has to win a few rounds. If it's slower, it wins hardly any.
const wins_needed = 4
const most_rounds = 24

fn race<E>(name: Str, time: fn(Bool) -> Duration fails E) fails E {
  var wins = 0, in_one_call = 1h, by_hand = 1h
  for _ in 0..most_rounds {
    (call, hand) = (time(false), time(true))
    (in_one_call, by_hand) = (min(in_one_call, call), min(by_hand, hand))
    wins += Int(call <= hand)
    if wins == wins_needed { break }
  }

  Log.line("{name}: {in_one_call.micros()} us, and by hand {by_hand.micros()} us")
  check(wins == wins_needed, "it's slower than by hand")
}

// Fills the heap with garbage first, so that the copy has to collect.
fn time_copy(edit heap: ObjectHeap, original: Ref, is_by_hand: Bool) -> (Ref, Duration) {
  _ = heap.allocate(heap.capacity() - heap.used())
  start = Clock.monotonic()
  twin = if is_by_hand { copy_by_hand(edit heap, original) } else { heap.copy_object(original) }
  elapsed = Clock.monotonic() - start
  check(heap.collections == 1, "how often it collected")
  (twin, elapsed)
}

// An unheld original of numbers lies above the held objects, so nothing moves either way.
fn time_above(objects: Int, size: Int, is_by_hand: Bool) -> Duration {
  held = objects * size
  var heap = ObjectHeap(held + 2 * words)
  var last = heap.allocate(size)
  _ = heap.hold(last)
  for _ in 1..objects {
    last = heap.allocate(size)
    _ = heap.hold(last)
  }

  original = allocate_original(edit heap, :numbers, last)
  (twin, elapsed) = time_copy(edit heap, original, is_by_hand)
  for offset in 0..words {
    check(heap.read_number(twin, offset) == u64(offset), "a number")
  }

  if not is_by_hand {
    report = heap.last_report else panic("it didn't collect")
    check(twin.address == held and report.bytes_moved == 0, "its address")
    check(report.live_words == held and report.reclaimed_words == 2 * words, "the report")
  }

  elapsed
}

fn main() {
  race("above 4 million objects", is_by_hand => time_above(4_000_000, 2, is_by_hand))
  race("above 130 million words", is_by_hand => time_above(1, 130_000_000, is_by_hand))
}
