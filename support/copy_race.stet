// Races a copy of a million words that's made in one call against one that's made by hand.
import compactor { ObjectHeap, Ref }
import ./checking { check }

pub const words = 1_000_000
pub const most_rounds = 24

// What the original's words hold. `items` are references to objects that nothing else refers to.
pub type Contents = mixed | numbers | ordinary | weak | items

pub fn Contents.at(self, offset: Int) -> Contents {
  if self == :mixed { [Contents.numbers, :ordinary, :weak][offset % 3] } else { self }
}

// Allocates an original whose references are to `target`, unless they're to items.
pub fn allocate_original(edit heap: ObjectHeap, contents: Contents, target: Ref) -> Ref {
  original = heap.allocate(words)
  for offset in 0..words {
    match contents.at(offset) {
      :ordinary => heap.write_ref(original, offset, target)
      :items => heap.write_ref(original, offset, heap.allocate(1))
      :weak => heap.write_weak_ref(original, offset, target)
      else => heap.write_number(original, offset, u64(offset))
    }
  }

  original
}

fn copy_by_hand(edit heap: ObjectHeap, ref: Ref) -> Ref {
  root = heap.hold(ref)
  twin = heap.allocate(words)
  original = heap.get(root)
  heap.release(root)
  for offset in 0..words {
    if heap.read_ref(original, offset) is some(target) {
      if heap.is_weak(original, offset) {
        heap.write_weak_ref(twin, offset, target)
      } else {
        heap.write_ref(twin, offset, target)
      }
    } else {
      heap.write_number(twin, offset, heap.read_number(original, offset))
    }
  }

  twin
}

// `collections` is how many the heap should have had once the copy is made.
pub fn time_copy(
  edit heap: ObjectHeap,
  original: Ref,
  is_by_hand: Bool,
  collections: Int,
) -> (Ref, Duration) {
  start = Clock.monotonic()
  twin = if is_by_hand { copy_by_hand(edit heap, original) } else { heap.copy_object(original) }
  elapsed = Clock.monotonic() - start
  check(heap.collections == collections, "how often it collected")
  (twin, elapsed)
}

// Times the call and then the copy by hand, round after round, so that a busy machine slows both.
// Returns whether the call won enough of the rounds, and logs the best times.
pub fn race<E>(name: Str, wins_needed: Int, time: fn(Bool) -> Duration fails E) -> Bool fails E {
  var wins = 0, rounds = 0, in_one_call = 1h, by_hand = 1h
  while wins < wins_needed and rounds < most_rounds {
    (call, hand) = (time(false), time(true))
    (in_one_call, by_hand) = (min(in_one_call, call), min(by_hand, hand))
    wins += Int(call <= hand)
    rounds += 1
  }

  Log.line("{name}: {in_one_call.micros()} us, and by hand {by_hand.micros()} us")
  Log.line("  the call won {wins} of {rounds} rounds")
  wins == wins_needed
}
