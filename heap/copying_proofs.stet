// Why a copy that collects ends up with the words that rules.stet describes.
part of compactor

// Whether a draft holds some of this heap's words, as a collection leaves them.
spec fn ObjectHeap.leaves_draft(self, draft: Draft, words: Span, prefix: Int) -> Bool {
  every offset: Int {
    from = words.start + offset
    was = @space.value(from)
    draft.is_ordinary(offset) == (words.has(from) and @space.is_reference(from))
      and draft.is_weak(offset) == (words.has(from) and @weak.is_weak(from) and @is_reachable(was))
      and if draft.is_reference(offset) {
        @is_reachable(was) and draft.value(offset) == @destination(was, prefix)
      } else {
        draft.value(offset) == if words.has(from) and not @weak.is_weak(from) { was } else { 0 }
      }
  }
}

// Whether it differs from another heap only in which words are references.
spec fn ObjectHeap.has_values_of(self, other: ObjectHeap) -> Bool {
  identical(self, ObjectHeap { ..other, space: @space, weak: @weak })
    and @used() == other.used()
    and @capacity() == other.capacity()
    and every at: Int {
      @space.value(at) == other.space.value(at) and @space.is_start(at) == other.space.is_start(at)
    }
}

proof fn draft_follows(
  before: ObjectHeap,
  taken: Draft,
  cleared: Draft,
  draft: Draft,
  live: LiveMap,
  prefix: Int,
) {
  spec words = before.roots.copied

  require reachability.marks_the_reachable(before.space, before.roots, before.live)
  require taken.has_words_of(before.space, before.weak, words.start, words.end)
  require cleared.is_cleared(taken, before.live), draft.is_relocated(cleared, live)
  require before.is_forwarded_by(live, prefix), 0 <= prefix <= before.used()

  claim before.leaves_draft(draft, words, prefix)
  claim draft.is_below(before.destination(before.used(), prefix))

  prove every offset: Int {
    target = cleared.value(offset)
    if cleared.is_reference(offset) {
      before.is_reachable(target)
        and live.marked_below(target) == before.destination(target, prefix)
        and before.destination(target, prefix) < before.destination(before.used(), prefix)
    }
  } by {
    if cleared.is_ordinary(offset) {
      reachability.target_is_reachable(before.space, before.roots, words.start + offset)
    }

    if cleared.is_reference(offset) {
      survivors_keep_their_order(before, cleared.value(offset), before.used(), prefix)
    }
  }
}

// The first words of a survivor are still in a row, and what they refer to has survived too.
proof fn words_move_together(
  heap: ObjectHeap,
  before: ObjectHeap,
  prefix: Int,
  start: Int,
  end: Int,
) {
  require heap.has_survivors_of(before, prefix), before.is_reachable(start)
  require start < end <= before.used(), every at in start + 1..end { not before.space.is_start(at) }

  spec moved = before.destination(start, prefix)
  claim moved + end - start <= heap.used()
  claim every from in start..end {
    before.is_reachable(from)
      and before.destination(from, prefix) == moved + from - start
      and heap.has_word_of(before, from, prefix)
      and if before.space.is_reference(from) { before.is_reachable(before.space.value(from)) }
  }

  decreases end - start

  if start + 1 < end {
    words_move_together(heap, before, prefix, start, end - 1)
    neighbors_share_a_fate(before, end - 1)
  }

  if before.space.is_reference(end - 1) {
    reachability.target_is_reachable(before.space, before.roots, end - 1)
  }
}

// Adding an object leaves the survivors as the collection did.
proof fn adding_keeps_the_collection(
  heap: ObjectHeap,
  collected: ObjectHeap,
  before: ObjectHeap,
  size: Int,
  address: Int,
) {
  require collected.has_collected_for(before, size, address), address == collected.used()
  require heap.has_only_added_to(collected, address)
  require address < heap.used(), heap.space.is_start(address)
  claim heap.has_collected_for(before, size, address)

  prove every from in 0..before.used() {
    if before.is_reachable(from) { heap.has_word_of(before, from, heap.last_prefix()) }
  } by {
    if before.is_reachable(from) {
      prove collected.has_word_of(before, from, heap.last_prefix())
    }
  }
}

proof fn copy_ignores_marks(
  heap: ObjectHeap,
  marked: ObjectHeap,
  before: ObjectHeap,
  size: Int,
  address: Int,
  start: Int,
  end: Int,
) {
  require heap.has_collected_for(marked, size, address),
    heap.has_collected_copy_at(address, marked, start, end)
  require identical(marked, ObjectHeap { ..before, live: marked.live })
  claim heap.has_collected_for(before, size, address)
  claim heap.has_collected_copy_at(address, before, start, end)

  if heap.last_report is some(report) { marks_are_ignored(heap, marked, before, report) }
}

proof fn fewer_words_keep_no_more(fewer: ObjectHeap, more: ObjectHeap) {
  require identical(fewer.space, more.space)
  require identical(fewer.roots, more.roots.with_copied(fewer.roots.copied))
  require every at: Int {
    if fewer.roots.copied.has(at) { more.roots.copied.has(at) }
  }

  claim fewer.live_words() <= more.live_words()

  reachability.more_roots_reach_more(more.space, fewer.roots, more.roots)
}
