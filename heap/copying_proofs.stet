// Why a copy that collects ends up with the words that rules.stet describes.
part of compactor

// Whether its words are all there, and its references point into the heap.
spec fn Original.is_in(self, heap: ObjectHeap) -> Bool {
  match self {
    :in_heap(words) => words.start <= words.end <= heap.used()
    :in_draft(draft) =>
      draft.is_below(heap.used()) and draft.kinds.size == (draft.values.size + 63) / 64
  }
}

// These three describe the word at an offset, which is the number 0 beyond the original's end.
spec fn Original.value(self, heap: ObjectHeap, offset: Int) -> Int {
  match self {
    :in_heap(words) => if 0 <= offset < words.size() {
      heap.space.value(words.start + offset)
    } else {
      0
    }
    :in_draft(draft) => draft.value(offset)
  }
}

spec fn Original.is_ordinary(self, heap: ObjectHeap, offset: Int) -> Bool {
  match self {
    :in_heap(words) => 0 <= offset < words.size() and heap.space.is_reference(words.start + offset)
    :in_draft(draft) => draft.is_ordinary(offset)
  }
}

spec fn Original.is_weak(self, heap: ObjectHeap, offset: Int) -> Bool {
  match self {
    :in_heap(words) => 0 <= offset < words.size() and heap.weak.is_weak(words.start + offset)
    :in_draft(draft) => draft.is_weak(offset)
  }
}

// Whether it holds the words that were copied from `before`, as the last collection leaves them.
spec fn Original.has_followed(self, heap: ObjectHeap, before: Snapshot) -> Bool {
  copied = before.roots.copied
  every offset: Int {
    from = copied.start + offset
    was = before.space.value(from)
    @is_ordinary(heap, offset) == (copied.has(from) and before.space.is_reference(from))
      and @is_weak(heap, offset)
        == (copied.has(from) and before.weak.is_weak(from) and before.is_reachable(was))
      and if @is_ordinary(heap, offset) or @is_weak(heap, offset) {
        before.is_reachable(was)
          and @value(heap, offset) == before.destination(was, heap.last_prefix())
      } else {
        @value(heap, offset)
          == if copied.has(from) and not before.weak.is_weak(from) { was } else { 0 }
      }
  }
}

// Whether it differs from another heap only in which words are references.
spec fn ObjectHeap.has_values_of(self, other: ObjectHeap) -> Bool {
  identical(self, ObjectHeap { ..other, space: @space, weak: @weak })
    and @used() == other.used()
    and @capacity() == other.capacity()
    and every at: Int {
      @space.value(at) == other.space.value(at) and @space.is_start(at) == other.space.is_start(at)
    }
}

proof fn draft_follows(
  heap: ObjectHeap,
  before: Snapshot,
  marked: LiveMap,
  taken: Draft,
  cleared: Draft,
  draft: Draft,
) {
  spec words = before.roots.copied
  spec live = heap.live
  spec prefix = heap.last_prefix()

  require reachability.marks_the_reachable(before.space, before.roots, marked)
  require taken.has_words_of(before.space, before.weak, words)
  require cleared.is_cleared(taken, marked), draft.is_relocated(cleared, live)
  require before.is_forwarded_by(live, prefix), 0 <= prefix <= before.used()

  claim Original.in_draft(draft).has_followed(heap, before)
  claim draft.is_below(before.destination(before.used(), prefix))

  prove every offset: Int {
    target = cleared.value(offset)
    if cleared.is_reference(offset) {
      before.is_reachable(target)
        and live.marked_below(target) == before.destination(target, prefix)
        and before.destination(target, prefix) < before.destination(before.used(), prefix)
    }
  } by {
    if cleared.is_ordinary(offset) {
      reachability.target_is_reachable(before.space, before.roots, words.start + offset)
    }

    if cleared.is_reference(offset) {
      survivors_keep_their_order(before, cleared.value(offset), before.used(), prefix)
    }
  }
}

// The first words of a survivor are still in a row, and what they refer to has survived too.
proof fn words_move_together(heap: ObjectHeap, before: Snapshot, prefix: Int, words: Span) {
  spec start = words.start
  spec end = words.end

  require heap.has_survivors_of(before, prefix), before.is_reachable(start)
  require start < end <= before.used(), every at in start + 1..end { not before.space.is_start(at) }

  spec moved = before.destination(start, prefix)
  claim moved + end - start <= heap.used()
  claim every from in start..end {
    before.is_reachable(from)
      and before.destination(from, prefix) == moved + from - start
      and heap.has_word_of(before, from, prefix)
      and if before.space.is_reference(from) { before.is_reachable(before.space.value(from)) }
  }

  decreases end - start

  if start + 1 < end {
    words_move_together(heap, before, prefix, Span { start, end: end - 1 })
    neighbors_share_a_fate(before, end - 1)
  }

  if before.space.is_reference(end - 1) {
    reachability.target_is_reachable(before.space, before.roots, end - 1)
  }
}

proof fn fewer_words_keep_no_more(fewer: Snapshot, more: Snapshot) {
  require identical(fewer.space, more.space), identical(fewer.roots.held, more.roots.held)
  require every at: Int {
    if fewer.roots.copied.has(at) { more.roots.copied.has(at) }
  }

  claim fewer.live_words() <= more.live_words()

  reachability.more_roots_reach_more(more.space, fewer.roots, more.roots)
}
