// Why the words that can be reached after a collection are just the survivors.
part of compactor

spec fn Snapshot.is_survivor_at(self, to: Int, prefix: Int) -> Bool {
  opaque
  any from in 0..@used() { @is_reachable(from) and @destination(from, prefix) == to }
}

proof fn start_follows_word(heap: ObjectHeap, before: Snapshot, prefix: Int, from: Int) {
  require heap.has_survivors_of(before, prefix), before.is_reachable(from)

  spec start = before.space.object_of(from)
  claim before.is_reachable(start) and heap.has_word_of(before, from, prefix)
  claim heap.space.object_of(before.destination(from, prefix)) == before.destination(start, prefix)

  decreases from

  if not before.space.is_start(from) { start_follows_word(heap, before, prefix, from - 1) }
}

proof fn roots_follow(heap: ObjectHeap, before: Snapshot, prefix: Int) {
  require heap.has_survivors_of(before, prefix)
  claim every from in 0..before.used() {
    if before.roots.holds(from) { heap.roots.holds(before.destination(from, prefix)) }
  } by {
    roots.held_address_has_a_root(before.roots.held, from)
  }

  claim every to in 0..heap.used() {
    if heap.roots.holds(to) { before.is_survivor_at(to, prefix) }
  } by {
    roots.held_address_has_a_root(heap.roots, to)
    prove every root: Root {
      if heap.roots.get(root) == to { before.is_survivor_at(to, prefix) }
    } by {
      if before.roots.held.get(root) is some(from) {
        reachability.root_is_reachable(before.space, before.roots, from)
      }
    }
  }
}

proof fn survivors_stay_reachable(heap: ObjectHeap, before: Snapshot, prefix: Int) {
  require heap.has_survivors_of(before, prefix), not before.is_copying()
  claim every from in 0..before.used() {
    if before.is_reachable(from) { heap.is_reachable(before.destination(from, prefix)) }
  }

  spec set = range_list(0, before.used())
    .map(from => before.is_reachable(from) and heap.is_reachable(before.destination(from, prefix)))
  prove every from in 0..before.used() { set[before.space.object_of(from)] == set[from] } by {
    if before.is_reachable(from) { start_follows_word(heap, before, prefix, from) }
  }

  roots_follow(heap, before, prefix)
  prove every from in 0..before.used() {
    if before.roots.holds(from) { set[from] }
  } by {
    reachability.root_is_reachable(before.space, before.roots, from)
  }

  prove every from in 0..before.used() {
    if before.space.is_reference(from) and set[from] { set[before.space.value(from)] }
  } by {
    reachability.target_is_reachable(before.space, before.roots, from)
  }

  reachability.closed_set_has_all(before.space, before.roots, set)
}

// The rest of a survivor's object is made of survivors, and so is what it refers to.
proof fn survivor_leads_to_survivors(heap: ObjectHeap, before: Snapshot, prefix: Int, to: Int) {
  require heap.has_survivors_of(before, prefix), before.is_survivor_at(to, prefix)
  claim before.is_survivor_at(heap.space.object_of(to), prefix)
  claim heap.space.is_start(to + 1) or before.is_survivor_at(to + 1, prefix)
  claim if heap.space.is_reference(to) { before.is_survivor_at(heap.space.value(to), prefix) }

  if range_list(0, before.used())
        .first_where(from => before.is_reachable(from) and before.destination(from, prefix) == to)
      is some(from) {
    start_follows_word(heap, before, prefix, from)
    if before.space.is_reference(from) {
      reachability.target_is_reachable(before.space, before.roots, from)
    }

    if not heap.space.is_start(to + 1) {
      neighbors_share_a_fate(before, from + 1)
      prove before.destination(from + 1, prefix) == to + 1
    }
  }
}

proof fn survivors_fill_objects(heap: ObjectHeap, before: Snapshot, prefix: Int, to: Int) {
  require heap.has_survivors_of(before, prefix),
    to >= 0,
    before.is_survivor_at(heap.space.object_of(to), prefix)
  claim before.is_survivor_at(to, prefix)
  decreases to

  if to > 0 and not heap.space.is_start(to) {
    survivors_fill_objects(heap, before, prefix, to - 1)
    survivor_leads_to_survivors(heap, before, prefix, to - 1)
  }
}

proof fn only_survivors_are_reachable(heap: ObjectHeap, before: Snapshot, prefix: Int) {
  require heap.has_survivors_of(before, prefix), not before.is_copying()
  claim every to in 0..heap.used() {
    if heap.is_reachable(to) { before.is_survivor_at(to, prefix) }
  }

  spec set = range_list(0, heap.used()).map(to => before.is_survivor_at(to, prefix))
  prove every to in 0..heap.used() { set[heap.space.object_of(to)] == set[to] } by {
    if set[to] { survivor_leads_to_survivors(heap, before, prefix, to) }
    if set[heap.space.object_of(to)] { survivors_fill_objects(heap, before, prefix, to) }
  }

  prove every to in 0..heap.used() {
    if heap.space.is_reference(to) and set[to] { set[heap.space.value(to)] }
  } by {
    survivor_leads_to_survivors(heap, before, prefix, to)
  }

  roots_follow(heap, before, prefix)
  reachability.closed_set_has_all(heap.space, heap.snapshot().roots, set)
}

proof fn live_words_stay(heap: ObjectHeap, before: Snapshot, prefix: Int) {
  spec end = before.destination(before.used(), prefix)

  require heap.has_survivors_of(before, prefix), not before.is_copying(), end <= heap.used()

  claim heap.live_words() == before.live_words()

  survivors_stay_reachable(heap, before, prefix)
  only_survivors_are_reachable(heap, before, prefix)
  prove every from in 0..before.used() {
    if before.is_reachable(from) {
      before.destination(from, prefix) < end
        and (from < prefix or before.destination(from, prefix) >= prefix)
    }
  } by {
    survivors_keep_their_order(before, from, before.used(), prefix)
  }

  prove every at in 0..prefix { heap.is_reachable(at) == before.is_reachable(at) }
  prove every from in 0..before.used() + 1 {
    heap.snapshot().live_below(before.destination(from, prefix)) == before.live_below(from)
  }

  prove every to in end..heap.used() + 1 {
    heap.snapshot().live_below(to) == heap.snapshot().live_below(end)
  }
}
