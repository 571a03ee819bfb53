// Why marking, choosing a prefix and sliding add up to the collection that rules.stet describes.
part of compactor

// Whether just the live words have been marked, and they've been counted.
spec fn ObjectHeap.is_marked(self, marking: Marking) -> Bool {
  if marking.copied.end > @used() { return false }
  found = @snapshot_with(marking.copied)
  reachability.marks_the_reachable(@space, found.roots, @live)
    and marking.live_words == found.live_words()
}

// Whether just the prefix and the reachable words are marked.
spec fn Snapshot.is_kept_by(self, live: LiveMap, prefix: Int) -> Bool {
  0 <= prefix <= @used()
    and @space.is_start(prefix)
    and every at in 0..@used() { live.is_marked(at) == (at < prefix or @is_reachable(at)) }
}

// Whether a Space is this heap's, but for the references in dead words, and has none of those in
// the prefix. Its weak references already hold what they will after the slide.
spec fn Snapshot.is_cleared_in(self, space: Space, prefix: Int) -> Bool {
  space.top == @used()
    and (every at in 0..@used() + 1 { space.is_start(at) == @space.is_start(at) })
    and every at in 0..@used() {
      if @is_reachable(at) {
        space.is_reference(at) == @space.is_reference(at)
          and space.value(at) == @value_to_slide(at, prefix)
      } else {
        at >= prefix or not space.is_reference(at)
      }
    }
}

spec fn Snapshot.value_to_slide(self, at: Int, prefix: Int) -> Int {
  value = @space.value(at)
  if not @weak.is_weak(at) { return value }
  if @is_reachable(value) { @destination(value, prefix) } else { 0 }
}

// Whether a word holds a weak reference that a collection keeps.
spec fn Snapshot.stays_weak(self, at: Int) -> Bool {
  @weak.is_weak(at) and @is_reachable(at) and @is_reachable(@space.value(at))
}

// Whether the marks give the new address of each word that was in the heap.
spec fn Snapshot.is_forwarded_by(self, live: LiveMap, prefix: Int) -> Bool {
  live.is_added_up(@used())
    and every at in 0..@used() + 1 { live.marked_below(at) == @destination(at, prefix) }
}

// A prefix that `choose` returns ends between objects, and the marks give the report's counts.
proof fn marks_describe_the_prefix(heap: Snapshot, live: LiveMap, prefix: Int) {
  spec top = heap.used()

  require reachability.marks_the_reachable(heap.space, heap.roots, live), 0 <= prefix <= top
  require prefix == 0 or live.is_marked(prefix - 1), prefix == top or not live.is_marked(prefix)

  claim heap.space.is_start(prefix)
  claim every at in 0..top + 1 { live.marked_below(at) == heap.live_below(at) }
  claim heap.moved_below(top, prefix) == heap.live_words() - heap.live_below(prefix)
  claim heap.weak.broken_below(heap.space, live, top) == heap.cleared_below(top)

  if 0 < prefix < top and not heap.space.is_start(prefix) { neighbors_share_a_fate(heap, prefix) }
  survivors_above_hole_move(heap, prefix, top)
}

// The weak words that were kept end up where the slide puts their contents.
proof fn weak_words_follow(
  before: Snapshot,
  unbroken: WeakWords,
  cleared: Space,
  weak: WeakWords,
  space: Space,
  live: LiveMap,
  prefix: Int,
) {
  require before.is_kept_by(live, prefix), before.is_cleared_in(cleared, prefix)
  require every at: Int { unbroken.is_weak(at) == before.stays_weak(at) }
  require space.is_compaction_of(cleared, live), weak.are_relocated(unbroken, live, before.used())
  claim weak.are_in(space)
  claim before.has_weak_words_in(weak, live)

  prove every from in 0..before.used() {
    if live.is_marked(from) {
      weak.is_weak(live.marked_below(from)) == before.stays_weak(from)
    }
  } by {
    live_map.origin_undoes_count(live, before.used(), from)
  }

  prove every to: Int {
    if weak.is_weak(to) {
      to < space.top and space.value(to) < space.top and not space.is_reference(to)
    }
  } by {
    spec from = live.origin(to, before.used())
    live_map.origin_undoes_count(live, before.used(), before.space.value(from))
    marks_count_to_destination(before, live, prefix, before.space.value(from))
  }
}

spec fn Snapshot.has_weak_words_in(self, weak: WeakWords, live: LiveMap) -> Bool {
  every from in 0..@used() {
    if live.is_marked(from) { weak.is_weak(live.marked_below(from)) == @stays_weak(from) }
  }
}

proof fn neighbors_share_a_fate(heap: Snapshot, at: Int) {
  require 1 <= at < heap.used(), not heap.space.is_start(at)
  claim heap.is_reachable(at) == heap.is_reachable(at - 1)
}

proof fn kept_words_are_closed(heap: Snapshot, space: Space, live: LiveMap, prefix: Int) {
  require heap.is_kept_by(live, prefix), heap.is_cleared_in(space, prefix)
  claim space.is_closed(live)

  prove every at in 1..space.top {
    if not space.is_start(at) { live.is_marked(at) == live.is_marked(at - 1) }
  }

  prove every at in 0..space.top {
    if live.is_marked(at) and space.is_reference(at) { live.is_marked(space.value(at)) }
  } by {
    reachability.target_is_reachable(heap.space, heap.roots, at)
  }
}

proof fn marks_count_to_destination(heap: Snapshot, live: LiveMap, prefix: Int, address: Int) {
  require heap.is_kept_by(live, prefix), 0 <= address <= heap.used()
  claim live.marked_below(address) == heap.destination(address, prefix)

  if address > 0 { marks_count_to_destination(heap, live, prefix, address - 1) }
}

// Above a prefix that's followed by a hole, every survivor moves.
proof fn survivors_above_hole_move(heap: Snapshot, prefix: Int, address: Int) {
  require prefix >= 0, not heap.is_reachable(prefix)
  claim heap.moved_below(address, prefix)
    == if address <= prefix { 0 } else { heap.live_below(address) - heap.live_below(prefix) }
  decreases max(address, 0)

  if address > 0 { survivors_above_hole_move(heap, prefix, address - 1) }
  if address > prefix + 1 {
    reachability.count_between(heap.space, heap.roots, prefix + 1, address - 1)
  }
}

// Counting the marks gives each word's destination, which for a root is still in the heap.
proof fn marks_give_new_addresses(heap: Snapshot, live: LiveMap, prefix: Int) {
  require heap.is_kept_by(live, prefix)
  claim every at in 0..heap.used() + 1 { live.marked_below(at) == heap.destination(at, prefix) }
  claim every held in 0..heap.used() {
    if heap.roots.holds(held) { live.marked_below(held) < live.marked_below(heap.used()) }
  } by {
    reachability.root_is_reachable(heap.space, heap.roots, held)
    live_map.origin_undoes_count(live, heap.used(), held)
  }

  claim 0 <= live.marked_below(heap.used()) <= heap.used()
}

// An object that ended at a word still does, since the next word that's kept starts another.
proof fn end_is_kept(space: Space, before: Space, live: LiveMap, from: Int) {
  require space.is_compaction_of(before, live),
    before.has_whole_objects(live),
    space.is_start(space.top)
  require 0 <= from < before.top, live.is_marked(from), before.is_start(before.top)
  claim space.is_start(live.marked_below(from) + 1) == before.is_start(from + 1)

  spec to = live.marked_below(from + 1)
  live_map.origin_undoes_count(live, before.top, from)
  if from + 1 < before.top and live.is_marked(from + 1) {} else if to < space.top {
    spec next = live.origin(to, before.top)
    if next <= from { live_map.marks_between(live, next + 1, from + 1) }
    live_map.marks_between(live, from + 1, next - 1)
  }
}

proof fn slide_keeps_survivors(heap: ObjectHeap, before: Snapshot, cleared: Space, prefix: Int) {
  spec live = heap.live

  require before.is_kept_by(live, prefix), before.is_cleared_in(cleared, prefix)
  require cleared.is_closed(live), heap.space.is_compaction_of(cleared, live)
  require heap.roots.are_relocated(before.roots.held, live),
    before.has_weak_words_in(heap.weak, live)

  claim heap.has_survivors_of(before, prefix)

  prove every at in 0..before.used() + 1 { live.marked_below(at) == before.destination(at, prefix) }

  prove every from in 0..before.used() {
    if before.is_reachable(from) { heap.has_word_of(before, from, prefix) }
  } by {
    live_map.origin_undoes_count(live, before.used(), from)
    end_is_kept(heap.space, cleared, live, from)
  }
}

// Adding an object leaves the survivors as the collection did.
proof fn adding_keeps_the_collection(
  heap: ObjectHeap,
  collected: ObjectHeap,
  before: Snapshot,
  size: Int,
) {
  spec address = collected.used()

  require collected.has_collected_for(before, size, address)
  require heap.has_only_added_to(collected, address)
  require address < heap.used(), heap.space.is_start(address)

  claim heap.has_collected_for(before, size, address)

  prove every from in 0..before.used() {
    if before.is_reachable(from) { heap.has_word_of(before, from, heap.last_prefix()) }
  }
}
