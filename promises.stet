// The promises to a user that no one call can claim, since they follow from several claims or are
// about several calls. Each is proved for its own sake, whether or not anything calls it.
part of compactor

// Survivors keep their order, never collide and never move up.
pub proof fn survivors_keep_their_order(heap: Snapshot, low: Size, high: Size, prefix: Size) {
  require heap.is_reachable(low), low < high
  claim heap.destination(low, prefix) < heap.destination(high, prefix)
  claim heap.destination(low, prefix) <= low
}

// An object that's reached at any word survives whole, with each word at the offset that it had.
pub proof fn objects_move_whole(
  heap: ObjectHeap,
  before: Snapshot,
  prefix: Int,
  start: Int,
  end: Int,
  reached: Int,
) {
  require heap.has_survivors_of(before, prefix), before.space.is_object(start, end)
  require start <= reached < end, before.is_reachable(reached)

  spec moved = before.destination(start, prefix)
  claim heap.space.is_object(moved, moved + end - start)
  claim every from in start..end {
    before.is_reachable(from) and before.destination(from, prefix) == moved + from - start
  }

  prove every from in start..end { before.destination(from, prefix) == moved + from - start }
  prove every to in moved..moved + end - start {
    heap.has_word_of(before, start + to - moved, prefix)
  }

  prove heap.has_word_of(before, start, prefix) and heap.has_word_of(before, end - 1, prefix)
}

// A weak reference that a collection leaves can't lead to garbage, or to another survivor's word.
pub proof fn weak_reference_stays_true(heap: ObjectHeap, before: Snapshot, prefix: Int, from: Int) {
  require heap.has_survivors_of(before, prefix), before.is_reachable(from)
  require not before.is_copying()
  require before.kind_of(from) == :weak, heap.kind_of(before.destination(from, prefix)) != :number

  spec target = heap.space.value(before.destination(from, prefix))
  claim heap.is_reachable(target)
  claim every other in 0..before.used() {
    if before.is_reachable(other) {
      (before.destination(other, prefix) == target) == (other == before.space.value(from))
    }
  } by {
    spec was = before.space.value(from)
    if other < was { survivors_keep_their_order(before, other, was, prefix) }
    if other > was { survivors_keep_their_order(before, was, other, prefix) }
  }

  survivors_stay_reachable(heap, before, prefix)
}

// Writing a weak reference brings nothing within reach, and so can't cause a request to be refused.
pub proof fn weak_reference_keeps_nothing_alive(heap: ObjectHeap, before: ObjectHeap, at: Int) {
  require heap.is_only_written_at(before, at), heap.kind_of(at) == :weak
  claim every word in 0..heap.used() {
    if heap.is_reachable(word) { before.is_reachable(word) }
  }

  claim heap.live_words() <= before.live_words()

  spec set = range_list(0, heap.used()).map(word => before.is_reachable(word))
  prove every word in 0..heap.used() { heap.space.object_of(word) == before.space.object_of(word) }
  prove every word in 0..heap.used() { set[heap.space.object_of(word)] == set[word] }
  prove every word in 0..heap.used() {
    if heap.roots.holds(word) { set[word] }
  } by {
    reachability.root_is_reachable(before.space, before.snapshot().roots, word)
  }

  prove every word in 0..heap.used() {
    if heap.space.is_reference(word) and set[word] { set[heap.space.value(word)] }
  } by {
    reachability.target_is_reachable(before.space, before.snapshot().roots, word)
  }

  reachability.closed_set_has_all(heap.space, heap.snapshot().roots, set)
  prove every word in 0..heap.used() + 1 {
    heap.snapshot().live_below(word) <= before.snapshot().live_below(word)
  }
}

// If the original is alive, a copy's collection keeps just what any other would.
pub proof fn live_original_keeps_no_more(heap: ObjectHeap, start: Size, end: Size) {
  require end <= heap.used(), heap.is_reachable(start)
  require every at in start + 1..end { not heap.space.is_start(at) }

  spec plain = heap.snapshot()
  spec copying = heap.snapshot_with(Span { start, end })
  claim every at: Int { copying.is_reachable(at) == plain.is_reachable(at) }
  claim every at in 0..heap.used() + 1 { copying.live_below(at) == plain.live_below(at) }

  reachability.more_roots_reach_more(heap.space, plain.roots, copying.roots)
  reachability.more_roots_reach_more(heap.space, copying.roots, plain.roots)
}

// A copy that's refused succeeds at the size that was available, if that's the next call.
//
// A lemma can't make calls that edit a heap, so this is an ordinary function that's never run. It
// makes both calls, and returns false if the second is refused. Its claim is that it never does.
internal fn retried_copy_succeeds(edit heap: ObjectHeap, ref: Ref, size: Int?) -> Bool
    fails Misuse {
  claim if succeeds { result }

  spec before = heap
  _ = heap.copy_object(ref, size) catch OutOfMemory(refusal) {
    if refusal.available == 0 { return true }
    spec start = heap.space.object_of(ref.address)
    spec whole = heap.space.end_of(ref.address) - start
    proof fewer_words_keep_no_more(
      heap.snapshot_with(Span { start, end: start + min(refusal.available, whole) }),
      before.snapshot_with(Span { start, end: start + min(refusal.requested, whole) }),
    )

    _ = heap.copy_object(ref, refusal.available) catch _ { return false }
  }

  true
}
