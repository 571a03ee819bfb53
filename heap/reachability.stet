// What it means for a word to be reachable. This is written from SPEC.md, and only proofs use it.
import ./live_map { LiveMap }
import ./roots { Roots }
import ./space { Space }
import ./span { Span }

// Where a collection starts from: the caller's roots, and the words that a copy is about to take.
// The ordinary references in those count as roots, though their own object may be dead.
pub spec data RootSet { held: Roots, copied: Span }

pub spec fn RootSet.holds(self, address: Int) -> Bool { @held.holds(address) }

pub spec fn RootSet.are_below(self, top: Int) -> Bool {
  @held.are_below(top) and @copied.end <= top
}

spec data Steps { count: Int }

// Whether a root and then this many references lead into the object that starts at an address. A
// reference that's being copied needs nothing to lead to it.
spec fn is_reached(space: Space, roots: RootSet, object: Int, steps: Int) -> Bool {
  decreases max(steps, 0)

  if steps <= 0 {
    return any held in 0..space.top { roots.holds(held) and space.object_of(held) == object }
  }

  any field in 0..space.top {
    space.is_reference(field)
      and space.object_of(space.value(field)) == object
      and (roots.copied.has(field) or is_reached(space, roots, space.object_of(field), steps - 1))
  }
}

pub spec fn is_reachable(space: Space, roots: RootSet, address: Int) -> Bool {
  opaque

  claim if result { 0 <= address < space.top }

  0 <= address < space.top and any steps: Steps {
    is_reached(space, roots, space.object_of(address), steps.count)
  }
}

// How many words below an address are reachable, counted one at a time.
pub spec fn reachable_below(space: Space, roots: RootSet, address: Int) -> Int {
  claim 0 <= result <= max(address, 0)

  if address <= 0 { return 0 }
  reachable_below(space, roots, address - 1) + Int(is_reachable(space, roots, address - 1))
}

pub spec fn marks_the_reachable(space: Space, roots: RootSet, live: LiveMap) -> Bool {
  every at in 0..space.top { live.is_marked(at) == is_reachable(space, roots, at) }
}

pub proof fn root_is_reachable(space: Space, roots: RootSet, held: Int) {
  require roots.holds(held), roots.are_below(space.top)
  claim is_reachable(space, roots, held)
}

pub proof fn target_is_reachable(space: Space, roots: RootSet, field: Int) {
  require space.has_no_dangling_reference(), space.is_reference(field), field < space.top
  require is_reachable(space, roots, field) or roots.copied.has(field)
  claim is_reachable(space, roots, space.value(field))

  spec target = space.value(field)
  if roots.copied.has(field) {
    reached_is_reachable(space, roots, target, Steps { count: 1 })
  }

  prove every steps: Steps {
    if is_reached(space, roots, space.object_of(field), steps.count) {
      is_reachable(space, roots, target)
    }
  } by {
    spec count = max(steps.count, 0)
    prove is_reached(space, roots, space.object_of(field), count)
    prove is_reached(space, roots, space.object_of(target), count + 1)
    reached_is_reachable(space, roots, target, Steps { count: count + 1 })
  }
}

pub proof fn object_is_reachable_whole(space: Space, roots: RootSet, address: Int) {
  require is_reachable(space, roots, address)
  claim every other in 0..space.top {
    if space.object_of(other) == space.object_of(address) { is_reachable(space, roots, other) }
  }

  claim is_reachable(space, roots, space.object_of(address))
}

proof fn reached_is_reachable(space: Space, roots: RootSet, address: Int, steps: Steps) {
  require 0 <= address < space.top, is_reached(space, roots, space.object_of(address), steps.count)
  claim is_reachable(space, roots, address)
}

// A set of objects that takes in the roots, and that no reference leads out of, has all that's
// reachable.
pub proof fn closed_set_has_all(space: Space, roots: RootSet, set: [Bool]) {
  require is_closed_set(space, roots, set)
  claim every at in 0..space.top {
    if is_reachable(space, roots, at) { set[space.object_of(at)] }
  } by {
    prove every steps: Steps {
      if is_reached(space, roots, space.object_of(at), steps.count) { set[space.object_of(at)] }
    } by {
      reached_is_in_set(space, roots, set, space.object_of(at), steps.count)
    }
  }
}

pub proof fn more_roots_reach_more(space: Space, fewer: RootSet, roots: RootSet) {
  require space.has_no_dangling_reference(), roots.are_below(space.top)
  require every at in 0..space.top {
    (if fewer.holds(at) { roots.holds(at) })
      and if fewer.copied.has(at) { roots.copied.has(at) or is_reachable(space, roots, at) }
  }

  claim every at in 0..space.top {
    if is_reachable(space, fewer, at) { is_reachable(space, roots, at) }
  }

  spec set = range_list(0, space.top).map(at => is_reachable(space, roots, at))

  prove every at in 0..space.top {
    if space.is_reference(at) and (set[at] or roots.copied.has(at)) { set[space.value(at)] }
  } by {
    target_is_reachable(space, roots, at)
  }

  closed_set_has_all(space, fewer, set)
}

// An object is in the set if its first word is.
pub spec fn is_closed_set(space: Space, roots: RootSet, set: [Bool]) -> Bool {
  set.size == space.top and every at in 0..space.top {
    (if roots.holds(at) { set[space.object_of(at)] })
      and if space.is_reference(at) and (set[space.object_of(at)] or roots.copied.has(at)) {
        0 <= space.value(at) < space.top and set[space.object_of(space.value(at))]
      }
  }
}

proof fn reached_is_in_set(space: Space, roots: RootSet, set: [Bool], object: Int, steps: Int) {
  require is_closed_set(space, roots, set), is_reached(space, roots, object, steps)
  claim 0 <= object < space.top and set[object]
  decreases max(steps, 0)

  if steps > 0 {
    prove every field in 0..space.top {
      if is_reached(space, roots, space.object_of(field), steps - 1) { set[space.object_of(field)] }
    } by {
      reached_is_in_set(space, roots, set, space.object_of(field), steps - 1)
    }
  }
}

pub proof fn marks_count_the_reachable(space: Space, roots: RootSet, live: LiveMap, address: Int) {
  require marks_the_reachable(space, roots, live), address <= space.top
  claim live.marked_below(address) == reachable_below(space, roots, address)

  if address > 0 { marks_count_the_reachable(space, roots, live, address - 1) }
}

// The count rises by at most one for each word, and by that much only if all are reachable.
pub proof fn count_between(space: Space, roots: RootSet, from: Int, to: Int) {
  require 0 <= from <= to

  spec count = reachable_below(space, roots, to) - reachable_below(space, roots, from)
  claim 0 <= count <= to - from
  claim if count == to - from {
    every at in from..to { is_reachable(space, roots, at) }
  }

  if from < to { count_between(space, roots, from, to - 1) }
}
