// A collection has two halves, `mark` and `compact`. Marking changes nothing that a caller can see,
// so a request can still be refused between them.
part of compactor

// Begins a collection, and returns how many words are live. It also keeps what the ordinary
// references in `copied` lead to.
fn ObjectHeap.mark(edit self, copied: Span = Span {}) -> Size {
  proved require copied.end <= @used()
  claim not (old self).is_copying()
  claim identical(self, ObjectHeap { ..(old self).with_copied(copied), live: @live })
  claim reachability.marks_the_reachable(@space, @roots, @live) and result == @live_words()

  if @roots.copied != Span {} { panic("an earlier copy has left its roots") }
  @roots.set_copied(copied)
  mark_reachable(@space, @roots, edit @live, @sharing)
}

// Finishes a collection, once the live words have been marked.
fn ObjectHeap.compact(edit self, live_words: Size, allowance: Size) -> Report {
  proved require reachability.marks_the_reachable(@space, @roots, @live)
    and live_words == @live_words()
  claim @is_collected(old self, result) and @used() == live_words + result.dead_words
  claim not @is_copying() and (old self).is_forwarded_by(@live, result.prefix_words)
  claim result.dead_words <= allowance
    and (old self).has_longest_prefix_in(result, allowance)
    and @allowance == old @allowance
    and @capacity() == (old self).capacity()

  old_top = @space.top
  prefix = dense_prefix.choose(@live, old_top, allowance)
  proof reachability.marks_count_the_reachable(@space, @roots, @live, prefix.end)
  proof reachability.count_between(@space, @roots, 0, prefix.end)
  proof if 0 < prefix.end < old_top and not @space.is_start(prefix.end) {
    neighbors_share_a_fate(self, prefix.end)
  }

  proof survivors_above_hole_move(self, prefix.end, old_top)

  // These have to come while the marks still tell the dead in the prefix from the living.
  proof broken_words_are_cleared(self, old_top)
  weak_refs_cleared = @weak.clear_dead(edit @space, @live)
  notices_queued = @watches.end_dead(@live, proof_only(old_top))

  // Once the prefix's holes count as live, each address in it is its own new address.
  prefix.keep_holes(edit @space, edit @live)
  @live.add_up(old_top)
  spec unbroken = @weak
  @weak.relocate(edit @space, @live)
  spec cleared = @space
  proof marks_count_to_destinations(old self, @live, prefix.end)
  proof kept_words_are_closed(old self, cleared, @live, prefix.end)
  proof held_words_stay_below_top(old self, @live, prefix.end)
  @roots.relocate(@live, proof_only(old_top))
  @watches.relocate(@live, proof_only(old_top))
  @space.slide(@live, prefix.end, @sharing.chunk_blocks)
  proof weak_words_follow(old self, unbroken, cleared, @weak, @space, @live, prefix.end)

  report = Report {
    bytes_moved: (@space.top - prefix.end) * word_bytes,
    live_words,
    reclaimed_words: old_top - @space.top,
    prefix_words: prefix.end,
    dead_words: prefix.dead_words,
    weak_refs_cleared,
    notices_queued,
  }

  @collections += 1
  @total_bytes_moved = @total_bytes_moved.checked_add(report.bytes_moved)
    else panic("the heap has moved 2^63 bytes in all")
  @last_report = report
  proof slide_keeps_survivors(self, old self, cleared, prefix.end)
  report
}

// Collects, so that an object of this size fits.
fn ObjectHeap.make_room(edit self, size: ObjectSize) fails OutOfMemory {
  spec spare = (old self).capacity() - (old self).live_words() - size
  claim fails == (spare < 0)
    and @allowance == old @allowance
    and @capacity() == (old self).capacity()
  claim if fails problem {
    problem.requested == size and problem.available == spare + size
  }

  claim if fails {
    identical(self, ObjectHeap { ..old self, live: @live })
  } else {
    @last_report is some(report)
      and @is_collected(old self, report)
      and not (old self).is_copying()
      and not @is_copying()
      and @used() == report.live_words + report.dead_words
      and report.dead_words <= min(@allowance, spare / 2)
      and (old self).has_longest_prefix_in(report, min(@allowance, spare / 2))
  }

  live_words = @mark_for(size)
  spec marked = self
  @compact_for(size, live_words)
  proof if @last_report is some(report) { marks_are_ignored(self, marked, old self, report) }
}

// Begins a collection for a request, which it refuses if the live words leave too little room.
fn ObjectHeap.mark_for(edit self, size: ObjectSize, copied: Span = Span {}) -> Size
    fails OutOfMemory {
  proved require copied.end <= @used()

  spec before = (old self).with_copied(copied)
  claim not (old self).is_copying() and fails == (size > before.capacity() - before.live_words())
  claim if fails problem {
    problem.requested == size
      and problem.available == before.capacity() - before.live_words()
      and identical(self, ObjectHeap { ..old self, live: @live })
  } else {
    succeeds
      and identical(self, ObjectHeap { ..before, live: @live })
      and reachability.marks_the_reachable(@space, @roots, @live)
      and result == @live_words()
  }

  live_words = @mark(copied)
  available = @capacity() - live_words
  if size > available {
    @roots.set_copied(Span {})
    fail OutOfMemory { requested: size, available }
  }

  live_words
}

// Finishes a collection for a request, once the live words have been marked.
fn ObjectHeap.compact_for(edit self, size: ObjectSize, live_words: Size) {
  proved require @is_marked_for(size, live_words)
  claim @allowance == old @allowance and @capacity() == (old self).capacity() and not @is_copying()
  claim @has_collected_for(old self, size, @used()) and size <= @capacity() - @used()
  claim (old self).is_forwarded_by(@live, @last_prefix())

  spare = @capacity() - live_words - size
  _ = @compact(live_words, dense_prefix.allowance_for_request(@allowance, spare))
}
