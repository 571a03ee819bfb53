// Why a copy that collects ends up with the words that rules.stet describes.
part of compactor

// Whether a draft is this heap's, as a collection leaves it.
spec fn ObjectHeap.leaves_draft(self, draft: Draft, prefix: Int) -> Bool {
  was = @roots.draft
  draft.has_size_of(was) and every offset: Int {
    value = was.value(offset)
    draft.is_ordinary(offset) == was.is_ordinary(offset)
      and draft.is_weak(offset) == (was.is_weak(offset) and @is_reachable(value))
      and if draft.is_reference(offset) {
        @is_reachable(value) and draft.value(offset) == @destination(value, prefix)
      } else {
        draft.value(offset) == if was.is_weak(offset) { 0 } else { value }
      }
  }
}

spec fn ObjectHeap.has_draft_of(self, before: ObjectHeap, prefix: Int) -> Bool {
  before.leaves_draft(@roots.draft, prefix)
}

// Whether it differs from another heap only in which words are references.
spec fn ObjectHeap.has_values_of(self, other: ObjectHeap) -> Bool {
  identical(self, ObjectHeap { ..other, space: @space, weak: @weak })
    and @used() == other.used()
    and @capacity() == other.capacity()
    and every at: Int {
      @space.value(at) == other.space.value(at) and @space.is_start(at) == other.space.is_start(at)
    }
}

proof fn draft_follows(
  before: ObjectHeap,
  cleared: Draft,
  draft: Draft,
  live: LiveMap,
  prefix: Int,
) {
  require reachability.marks_the_reachable(before.space, before.roots, before.live)
  require cleared.is_cleared(before.roots.draft, before.live), draft.is_relocated(cleared, live)
  require before.is_kept_by(live, prefix)
  claim before.leaves_draft(draft, prefix) and draft.is_below(live.marked_below(before.used()))

  prove every offset: Int {
    target = cleared.value(offset)
    if cleared.is_reference(offset) {
      before.is_reachable(target)
        and live.marked_below(target) == before.destination(target, prefix)
        and live.marked_below(target) < live.marked_below(before.used())
    }
  } by {
    spec target = cleared.value(offset)
    if cleared.is_ordinary(offset) {
      reachability.root_is_reachable(before.space, before.roots, target)
    }

    if cleared.is_reference(offset) {
      marks_count_to_destination(before, live, prefix, target)
      live_map.origin_undoes_count(live, before.used(), target)
    }
  }
}

// The first words of a survivor are still in a row, and what they refer to has survived too.
proof fn words_move_together(
  heap: ObjectHeap,
  before: ObjectHeap,
  prefix: Int,
  start: Int,
  end: Int,
) {
  require heap.has_survivors_of(before, prefix), before.is_reachable(start)
  require start < end <= before.used(), every at in start + 1..end { not before.space.is_start(at) }

  spec moved = before.destination(start, prefix)
  claim moved + end - start <= heap.used()
  claim every from in start..end {
    before.is_reachable(from)
      and before.destination(from, prefix) == moved + from - start
      and heap.has_word_of(before, from, prefix)
      and if before.space.is_reference(from) { before.is_reachable(before.space.value(from)) }
  }

  decreases end - start

  if start + 1 < end {
    words_move_together(heap, before, prefix, start, end - 1)
    neighbors_share_a_fate(before, end - 1)
  }

  if before.space.is_reference(end - 1) {
    reachability.target_is_reachable(before.space, before.roots, end - 1)
  }
}

// Taking the draft and adding an object leave the survivors as the collection did.
proof fn adding_keeps_the_collection(
  heap: ObjectHeap,
  collected: ObjectHeap,
  before: ObjectHeap,
  size: Int,
  address: Int,
) {
  require collected.has_collected_for(before, size, address), address == collected.used()
  require identical(heap, ObjectHeap {
    ..collected,
    space: heap.space,
    weak: heap.weak,
    roots: heap.roots,
  })

  require identical(heap.roots, collected.roots.with_draft(heap.roots.draft))
  require address < heap.used(),
    heap.space.is_start(address),
    every at in 0..address {
      heap.space.has_same_word(collected.space, at) and heap.kind_of(at) == collected.kind_of(at)
    }

  claim heap.has_collected_for(before, size, address)

  prove every from in 0..before.used() {
    if before.is_reachable(from) { heap.has_word_of(before, from, heap.last_prefix()) }
  } by {
    if before.is_reachable(from) {
      prove collected.has_word_of(before, from, heap.last_prefix())
    }
  }
}

proof fn copy_ignores_marks(
  heap: ObjectHeap,
  marked: ObjectHeap,
  before: ObjectHeap,
  size: Int,
  address: Int,
  start: Int,
  end: Int,
) {
  require heap.has_collected_for(marked, size, address),
    heap.has_collected_copy_at(address, marked, start, end)
  require identical(marked, ObjectHeap { ..before, live: marked.live })
  claim heap.has_collected_for(before, size, address)
  claim heap.has_collected_copy_at(address, before, start, end)

  if heap.last_report is some(report) { marks_are_ignored(heap, marked, before, report) }
}
