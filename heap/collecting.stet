// A collection has two halves, `mark` and `compact`. Marking changes nothing that a caller can see,
// so a request can still be refused between them.
part of compactor

// What `mark` tells `compact`, besides the marks in the heap's live map.
type Marking { live_words: Size, copied: ProofOnly<Span> }

// Begins a collection. It also keeps what the ordinary references in `copied` lead to.
fn ObjectHeap.mark(edit self, copied: Span = Span {}) -> Marking {
  proved require copied.end <= @used()
  claim identical(self, ObjectHeap { ..old self, live: @live })
  claim result.copied == copied and @is_marked(result)

  live_words = mark_reachable(@space, @roots, edit @live, @sharing, copied)
  Marking { live_words, copied: proof_only(copied) }
}

// Finishes a collection.
fn ObjectHeap.compact(edit self, marking: Marking, allowance: Size) -> Report {
  proved require @is_marked(marking)

  spec before = (old self).snapshot_with(marking.copied)
  claim @is_collected(before, result) and @used() == marking.live_words + result.dead_words
  claim before.is_forwarded_by(@live, result.prefix_words)
  claim result.dead_words <= allowance
    and before.has_longest_prefix_in(result, allowance)
    and @allowance == old @allowance
    and @capacity() == (old self).capacity()

  // 1. Choose the prefix that stays where it is.
  old_top = @used()
  prefix = dense_prefix.choose(@live, old_top, allowance)
  proof marks_describe_the_prefix(before, @live, prefix.end)

  // 2. Deal with the dead, while the marks still tell those in the prefix from the living.
  weak_refs_cleared = @weak.clear_dead(edit @space, @live)
  notices_queued = @watches.end_dead(@live, proof_only(old_top))
  spec unbroken = @weak

  // 3. Work out the new addresses. Once the prefix's holes count as live, none of it moves.
  prefix.keep_holes(edit @space, edit @live)
  @live.add_up(old_top)
  proof marks_give_new_addresses(before, @live, prefix.end)

  // 4. Rewrite the addresses that the slide doesn't know of.
  @roots.relocate(@live, proof_only(old_top))
  @watches.relocate(@live, proof_only(old_top))
  @weak.relocate(edit @space, @live)
  spec cleared = @space
  proof kept_words_are_closed(before, cleared, @live, prefix.end)

  // 5. Slide the survivors together, and rewrite their ordinary references.
  @space.slide(@live, prefix.end, @sharing.chunk_blocks)
  proof weak_words_follow(before, unbroken, cleared, @weak, @space, @live, prefix.end)

  // 6. Say what was done.
  report = Report {
    bytes_moved: (@used() - prefix.end) * word_bytes,
    live_words: marking.live_words,
    reclaimed_words: old_top - @used(),
    prefix_words: prefix.end,
    dead_words: prefix.dead_words,
    weak_refs_cleared,
    notices_queued,
  }

  @record(report)
  proof slide_keeps_survivors(self, before, cleared, prefix.end)
  report
}

// Counting the collection is what makes the earlier Refs stale.
inline fn ObjectHeap.record(edit self, report: Report) {
  @collections += 1
  @total_bytes_moved = @total_bytes_moved.checked_add(report.bytes_moved)
    else panic("the heap has moved 2^63 bytes in all")
  @last_report = report
}

// Collects, so that an object of this size fits.
fn ObjectHeap.make_room(edit self, size: ObjectSize) fails OutOfMemory {
  spec before = (old self).snapshot()
  claim fails == (size > before.available())
  claim @allowance == old @allowance and @capacity() == (old self).capacity()
  claim if fails problem {
    problem.requested == size
      and problem.available == before.available()
      and identical(self, ObjectHeap { ..old self, live: @live })
  } else {
    @has_collected_for(before, size, @used())
  }

  marking = @mark_for(size)
  @compact_for(size, marking)
}

// Begins a collection for a request, which it refuses if the live words leave too little room.
fn ObjectHeap.mark_for(edit self, size: ObjectSize, copied: Span = Span {}) -> Marking
    fails OutOfMemory {
  proved require copied.end <= @used()

  spec before = (old self).snapshot_with(copied)
  claim identical(self, ObjectHeap { ..old self, live: @live })
  claim fails == (size > before.available())
  claim if fails problem {
    problem.requested == size and problem.available == before.available()
  } else {
    succeeds and result.copied == copied and @is_marked(result)
  }

  marking = @mark(copied)
  available = @capacity() - marking.live_words
  if size > available { fail OutOfMemory { requested: size, available } }
  marking
}

// Finishes a collection for a request.
fn ObjectHeap.compact_for(edit self, size: ObjectSize, marking: Marking) {
  proved require @is_marked(marking) and size <= @capacity() - marking.live_words

  spec before = (old self).snapshot_with(marking.copied)
  claim @allowance == old @allowance and @capacity() == (old self).capacity()
  claim @has_collected_for(before, size, @used()) and size <= @capacity() - @used()
  claim before.is_forwarded_by(@live, @last_prefix())

  spare = @capacity() - marking.live_words - size
  _ = @compact(marking, dense_prefix.allowance_for_request(@allowance, spare))
}
