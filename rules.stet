// The terms in which compactor.stet and promises.stet claim the rules of NOTES.md. None of them
// depends on a bitmap's totals, a link or a thread. They look at one word at a time.
part of compactor

// What a word holds: a number, or one of the two kinds of reference.
spec type Kind = number | ordinary | weak

// A heap as a collection finds it. If a copy started that, its words are among the roots. They're
// no part of the heap itself, so a copy can't keep anything alive once its call is over.
spec type Snapshot {
  space: Space,
  roots: RootSet,
  weak: WeakWords,
  watches: Watches,
  allowance: Size,
  collections: Int,
  total_bytes_moved: Int,
}
  claim @space.is_valid() and @roots.are_below(@space.top)
  claim @weak.are_in(@space) and @watches.are_below(@space.top)

spec fn ObjectHeap.snapshot(self) -> Snapshot { @snapshot_with(Span {}) }

spec fn ObjectHeap.snapshot_with(self, copied: Span) -> Snapshot {
  require copied.end <= @used()

  Snapshot {
    space: @space,
    roots: RootSet { held: @roots, copied },
    weak: @weak,
    watches: @watches,
    allowance: @allowance,
    collections: @collections,
    total_bytes_moved: @total_bytes_moved,
  }
}

spec fn Snapshot.used(self) -> Size { @space.top }

spec fn Snapshot.is_copying(self) -> Bool { @roots.copied != Span {} }

spec fn Snapshot.kind_of(self, address: Int) -> Kind {
  if @space.is_reference(address) {
    :ordinary
  } else if @weak.is_weak(address) {
    :weak
  } else {
    :number
  }
}

// Only roots and ordinary references count.
spec fn Snapshot.is_reachable(self, address: Int) -> Bool {
  reachability.is_reachable(@space, @roots, address)
}

spec fn Snapshot.live_below(self, address: Int) -> Int {
  reachability.reachable_below(@space, @roots, address)
}

spec fn Snapshot.live_words(self) -> Int { @live_below(@used()) }

// What a full compaction would leave free.
spec fn Snapshot.available(self) -> Int { @space.capacity - @live_words() }

spec fn ObjectHeap.kind_of(self, address: Int) -> Kind { @snapshot().kind_of(address) }

spec fn ObjectHeap.is_reachable(self, address: Int) -> Bool { @snapshot().is_reachable(address) }

spec fn ObjectHeap.live_words(self) -> Int { @snapshot().live_words() }

// Where a word goes in a collection that leaves a prefix of this size where it is.
spec fn Snapshot.destination(self, address: Int, prefix: Int) -> Int {
  if address < prefix { address } else { prefix + @live_below(address) - @live_below(prefix) }
}

// How many reachable words below an address such a collection moves.
spec fn Snapshot.moved_below(self, address: Int, prefix: Int) -> Int {
  if address <= 0 { return 0 }
  last = address - 1
  @moved_below(last, prefix) + Int(@is_reachable(last) and @destination(last, prefix) != last)
}

// Whether a collection has to clear a word, as a survivor's weak reference to the dead.
spec fn Snapshot.is_to_be_cleared(self, address: Int) -> Bool {
  @kind_of(address) == :weak and @is_reachable(address) and not @is_reachable(@space.value(address))
}

spec fn Snapshot.cleared_below(self, address: Int) -> Int {
  if address <= 0 { return 0 }
  @cleared_below(address - 1) + Int(@is_to_be_cleared(address - 1))
}

// Whether every word that was reachable is at its destination, and every root has followed.
spec fn ObjectHeap.has_survivors_of(self, before: Snapshot, prefix: Int) -> Bool {
  opaque
  0 <= prefix <= before.used()
    and (every from in 0..before.used() {
      if before.is_reachable(from) { @has_word_of(before, from, prefix) }
    })
    and every root: Root {
      if before.roots.held.get(root) is some(was) {
        @roots.get(root) is some(now) and now == before.destination(was, prefix)
      } else {
        @roots.get(root) is none
      }
    }
}

// Whether a word is at its destination, and starts or ends an object only if it did. A number must
// be the same, and a reference must point at its target's destination, unless it had to be
// cleared.
spec fn ObjectHeap.has_word_of(self, before: Snapshot, from: Int, prefix: Int) -> Bool {
  to = before.destination(from, prefix)
  was = before.space
  0 <= to < @used()
    and @space.is_start(to) == was.is_start(from)
    and @space.is_start(to + 1) == was.is_start(from + 1)
    and if before.is_to_be_cleared(from) {
      @kind_of(to) == :number and @space.value(to) == 0
    } else if before.kind_of(from) == :number {
      @kind_of(to) == :number and @space.value(to) == was.value(from)
    } else {
      @kind_of(to) == before.kind_of(from)
        and @space.value(to) == before.destination(was.value(from), prefix)
    }
}

// Whether just the watches on the dead have ended, each with one notice that's queued in order
// after the earlier ones, and the other watches have followed their objects.
spec fn ObjectHeap.has_notices_for(self, before: Snapshot, report: Report) -> Bool {
  opaque
  if not before.watches.queue.is_prefix_of(@watches.queue) { return false }
  queued = @watches.queue[before.watches.queue.size..]
  report.notices_queued == queued.size
    and watches.are_in_order(queued)
    and (every entry in queued {
      before.watches.get(entry.watch) == entry and not before.is_reachable(entry.object)
    })
    and every watch: Watch {
      @watches.has_made(watch) == before.watches.has_made(watch)
        and match before.watches.get(watch) {
          some(was) if before.is_reachable(was.object) => @watches.get(watch) is some(now)
            and now.tag == was.tag
            and now.object == before.destination(was.object, report.prefix_words)
          some(was) => @watches.has_ended(watch) and queued.has(was)
          none => @watches.get(watch) is none
        }
    }
}

// Whether a report tells the truth about collecting this heap.
spec fn Snapshot.is_reported_by(self, report: Report) -> Bool {
  report.live_words == @live_words()
    and report.dead_words == report.prefix_words - @live_below(report.prefix_words)
    and report.reclaimed_words == @used() - report.live_words - report.dead_words
    and report.bytes_moved == 8 * @moved_below(@used(), report.prefix_words)
    and report.weak_refs_cleared == @cleared_below(@used())
}

// Whether no stretch just above a report's prefix is both nearly full and within an allowance.
spec fn Snapshot.has_longest_prefix_in(self, report: Report, allowance: Int) -> Bool {
  every end in report.prefix_words + 1..@used() + 1 {
    dead_words = end - @live_below(end)
    dead_words > allowance or 8 * (dead_words - report.dead_words) > end - report.prefix_words
  }
}

// Whether there has been one collection since `before`, which this report describes.
spec fn ObjectHeap.is_collected(self, before: Snapshot, report: Report) -> Bool {
  @has_survivors_of(before, report.prefix_words)
    and @has_notices_for(before, report)
    and before.is_reported_by(report)
    and 8 * report.dead_words <= report.prefix_words
    and @collections == before.collections + 1
    and @total_bytes_moved == before.total_bytes_moved + report.bytes_moved
    and @last_report == report
}

// Whether there has been one collection since `before`, which made room at an address for a request
// and left no more dead space than a request may.
spec fn ObjectHeap.has_collected_for(self, before: Snapshot, size: Int, address: Int) -> Bool {
  allowance = min(before.allowance, (before.available() - size) / 2)
  @last_report is some(report)
    and @is_collected(before, report)
    and address == report.live_words + report.dead_words
    and report.dead_words <= allowance
    and before.has_longest_prefix_in(report, allowance)
}

spec fn ObjectHeap.last_prefix(self) -> Int { @last_report?.prefix_words else 0 }

// Whether a Ref points at the first word of an object of this size, at the top of the heap.
spec fn ObjectHeap.is_new_object(self, ref: Ref, size: Int) -> Bool {
  not @is_stale(ref) and ref.address + size == @used() and @space.is_object(ref.address, @used())
}

// Whether it's `before`, with more words from an address on.
spec fn ObjectHeap.has_only_added_to(self, before: ObjectHeap, address: Int) -> Bool {
  address == before.used()
    and @capacity() == before.capacity()
    and identical(self, ObjectHeap { ..before, space: @space, weak: @weak })
    and every at in 0..address {
      @space.has_same_word(before.space, at) and @kind_of(at) == before.kind_of(at)
    }
}

// Whether the words from an address on are those that were copied, and then zeros.
spec fn ObjectHeap.has_copy_at(self, address: Int, before: ObjectHeap, copied: Span) -> Bool {
  every to in address..@used() {
    from = to - address + copied.start
    if from < copied.end {
      @kind_of(to) == before.kind_of(from) and @space.value(to) == before.space.value(from)
    } else {
      @kind_of(to) == :number and @space.value(to) == 0
    }
  }
}

// The same after a collection, so each reference has followed its target, unless it was a weak one
// to the dead.
spec fn ObjectHeap.has_collected_copy_at(self, address: Int, before: Snapshot) -> Bool {
  copied = before.roots.copied
  every to in address..@used() {
    from = to - address + copied.start
    was = before.space.value(from)
    if from >= copied.end or (before.kind_of(from) == :weak and not before.is_reachable(was)) {
      @kind_of(to) == :number and @space.value(to) == 0
    } else if before.kind_of(from) == :number {
      @kind_of(to) == :number and @space.value(to) == was
    } else {
      @kind_of(to) == before.kind_of(from)
        and before.is_reachable(was)
        and @space.value(to) == before.destination(was, @last_prefix())
    }
  }
}

// Whether a Ref is from before the last collection. One from another heap may not look it.
spec fn ObjectHeap.is_stale(self, ref: Ref) -> Bool {
  ref.collections != @collections or ref.address >= @used()
}

spec fn ObjectHeap.points_at(self, ref: Ref, address: Int) -> Bool {
  not @is_stale(ref) and ref.address == address
}

// What's wrong with using the word at an offset from a Ref, if anything.
spec fn ObjectHeap.misuse(self, ref: Ref, offset: Int) -> Misuse? {
  if @is_stale(ref) { return :stale_reference }
  at = ref.address + offset
  if 0 <= at < @used() and @space.object_of(at) == @space.object_of(ref.address) { return none }
  :outside_object
}

// Whether every object of `before` has the bounds that it had.
spec fn ObjectHeap.has_objects_of(self, before: ObjectHeap) -> Bool {
  before.used() <= @used()
    and every at in 0..before.used() + 1 { @space.is_start(at) == before.space.is_start(at) }
}

spec fn ObjectHeap.is_only_written_at(self, before: ObjectHeap, address: Int) -> Bool {
  @space.is_only_written_at(before.space, address)
    and (every other: Int {
      other == address or @weak.is_weak(other) == before.weak.is_weak(other)
    })
    and identical(self, ObjectHeap { ..before, space: @space, weak: @weak })
}

spec fn ObjectHeap.changes_only_root(self, before: ObjectHeap, root: Root) -> Bool {
  identical(self, ObjectHeap { ..before, roots: @roots }) and every other: Root {
    other == root or @roots.get(other) == before.roots.get(other)
  }
}

spec fn ObjectHeap.changes_only_watch(self, before: ObjectHeap, watch: Watch) -> Bool {
  identical(self, ObjectHeap { ..before, watches: @watches })
    and @watches.queue == before.watches.queue
    and every other: Watch {
      other == watch or @watches.get(other) == before.watches.get(other)
    }
}
