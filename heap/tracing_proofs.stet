// What tracing keeps true: it finds nothing that isn't reachable, and forgets nothing it has found.
part of tracing

// The objects that have been marked, and the work that's waiting. `marks` starts with the block of
// `low`.
pub spec data Findings { low: Int, marks: [u64], addresses: [Size], groups: [Group] }

pub spec fn Tracer.stack(self) -> [Group] { @groups[..@waiting] }

pub spec fn Tracer.findings(self, marks: [u64], batch: [Size]) -> Findings {
  Findings { low: @low, marks, addresses: @inbox + @outbox + batch, groups: @stack() }
}

// Whether it has a mark for each word of its range, and only has what's reachable.
pub spec fn Tracer.can_trace(
  self,
  space: Space,
  roots: RootSet,
  marks: [u64],
  batch: [Size],
) -> Bool {
  @low % 64 == 0
    and @copied == roots.copied
    and min(@high, space.top) <= @low + 64 * marks.size
    and (every address in @outbox { not @low <= address < @high })
    and @findings(marks, batch).is_sound(space, roots)
}

pub spec fn Tracer.has_traced(
  self,
  earlier: Tracer,
  space: Space,
  roots: RootSet,
  marks: [u64],
  earlier_marks: [u64],
) -> Bool {
  @has_range_of(earlier)
    and @can_trace(space, roots, marks, [])
    and @findings(marks, []).follows(earlier.findings(earlier_marks, []), space, roots)
}

pub spec fn Tracer.has_addresses_of(self, other: Tracer) -> Bool {
  @has_range_of(other) and @inbox == other.inbox and @outbox == other.outbox
}

// Whether only reachable addresses have been added, each to the list that its range calls for.
spec fn has_sorted(
  inbox: [Size],
  outbox: [Size],
  old_inbox: [Size],
  old_outbox: [Size],
  low: Int,
  high: Int,
  space: Space,
  roots: RootSet,
) -> Bool {
  old_inbox.is_prefix_of(inbox)
    and old_outbox.is_prefix_of(outbox)
    and (every at in old_inbox.size..inbox.size {
      is_reachable(space, roots, inbox[at]) and low <= inbox[at] < high
    })
    and every at in old_outbox.size..outbox.size {
      is_reachable(space, roots, outbox[at]) and not low <= outbox[at] < high
    }
}

// Whether it has the same range, and the same words to leave out.
pub spec fn Tracer.has_range_of(self, other: Tracer) -> Bool {
  @low == other.low and @high == other.high and @copied == other.copied
}

pub spec fn has_mark(marks: [u64], low: Int, start: Int) -> Bool {
  0 <= start - low < 64 * marks.size and bits.has(marks[(start - low) / 64], (start - low) % 64)
}

pub spec fn Findings.is_marked(self, start: Int) -> Bool { has_mark(@marks, @low, start) }

pub spec fn Findings.has_found(self, space: Space, object: Int) -> Bool {
  opaque
  @is_marked(object) or any address in @addresses { space.object_of(address) == object }
}

pub spec fn Group.has(self, field: Int) -> Bool {
  opaque
  bits.has_at(@references, @first, field)
}

pub spec fn has_field(groups: [Group], field: Int) -> Bool {
  opaque
  any group in groups { group.has(field) }
}

// Whether the reference in a word is waiting to be followed, or its target has been found.
pub spec fn Findings.has_seen(self, space: Space, field: Int) -> Bool {
  has_field(@groups, field) or @has_found(space, space.object_of(space.value(field)))
}

pub spec fn Group.is_sound(self, space: Space, roots: RootSet) -> Bool {
  opaque
  @references != 0 and every field: Int {
    if @has(field) {
      space.is_reference(field) and (is_reachable(space, roots, field) or roots.copied.has(field))
    }
  }
}

pub spec fn has_sound_marks(marks: [u64], low: Int, space: Space, roots: RootSet) -> Bool {
  opaque
  every start: Int {
    if has_mark(marks, low, start) { space.is_start(start) and is_reachable(space, roots, start) }
  }
}

// Whether it has only what's reachable.
pub spec fn Findings.is_sound(self, space: Space, roots: RootSet) -> Bool {
  has_sound_marks(@marks, @low, space, roots)
    and (every address in @addresses { is_reachable(space, roots, address) })
    and every group in @groups { group.is_sound(space, roots) }
}

// Whether nothing has been lost since `earlier`, nor any reference in what's been marked since.
// Those that are being copied were waiting from the start.
pub spec fn Findings.follows(self, earlier: Findings, space: Space, roots: RootSet) -> Bool {
  opaque
  (every start in 0..space.top {
    if earlier.is_marked(start) { @is_marked(start) }
  })
    and (every object in 0..space.top {
      if earlier.has_found(space, object) { @has_found(space, object) }
    })
    and every field in 0..space.top {
      object = space.object_of(field)
      is_new = @is_marked(object) and not earlier.is_marked(object) and not roots.copied.has(field)
      if space.is_reference(field) and (is_new or has_field(earlier.groups, field)) {
        @has_seen(space, field)
      }
    }
}

pub proof fn follows_in_turn(
  first: Findings,
  second: Findings,
  third: Findings,
  space: Space,
  roots: RootSet,
) {
  require space.has_no_dangling_reference(),
    second.follows(first, space, roots),
    third.follows(second, space, roots)
  claim third.follows(first, space, roots)
}

// Handing work on, or reading a reference and keeping its target, loses nothing.
pub proof fn kept_work_follows(earlier: Findings, later: Findings, space: Space, roots: RootSet) {
  require later.low == earlier.low, later.marks == earlier.marks
  require every address in earlier.addresses { later.addresses.has(address) }
  require every field in 0..space.top {
    if has_field(earlier.groups, field) {
      has_field(later.groups, field) or has_target(later.addresses, space, field)
    }
  }

  claim later.follows(earlier, space, roots)
}

pub spec fn has_target(addresses: [Size], space: Space, field: Int) -> Bool {
  any address in addresses { address == space.value(field) }
}

// The first reference of a group leads to something reachable, and the rest are a sound group too.
pub proof fn group_splits(group: Group, space: Space, roots: RootSet) {
  require space.is_valid(), group.is_sound(space, roots)

  spec field = group.first + group.references.trailing_zeros()
  spec rest = Group { first: group.first, references: bits.without_lowest(group.references) }
  claim group.references != 0 and field < space.top and space.is_reference(field)
  claim is_reachable(space, roots, space.value(field))
  claim every other: Int { group.has(other) == (other == field or rest.has(other)) }
  claim if rest.references == 0 {
    every other: Int { not rest.has(other) }
  } else {
    rest.is_sound(space, roots)
  }

  prove group.has(field)
  reachability.target_is_reachable(space, roots, field)
}

// Whether `groups` is `earlier` with groups added for all of an object's references, but for those
// that are being copied.
spec fn adds_object(
  groups: [Group],
  earlier: [Group],
  space: Space,
  roots: RootSet,
  start: Int,
) -> Bool {
  earlier.is_prefix_of(groups)
    and (every at in earlier.size..groups.size { groups[at].is_sound(space, roots) })
    and every field in 0..space.top {
      if space.is_reference(field) and space.object_of(field) == start {
        has_field(groups, field) or roots.copied.has(field)
      }
    }
}

// The same, for all the references in some words.
pub spec fn adds_words(
  groups: [Group],
  earlier: [Group],
  space: Space,
  roots: RootSet,
  words: Span,
) -> Bool {
  earlier.is_prefix_of(groups)
    and (every at in earlier.size..groups.size { groups[at].is_sound(space, roots) })
    and every field in words.start..words.end {
      if space.is_reference(field) { has_field(groups, field) }
    }
}

// Looking at the first address of a batch, and so dropping it, loses nothing.
proof fn marking_follows(
  earlier: Findings,
  later: Findings,
  space: Space,
  roots: RootSet,
  target: Int,
) {
  spec start = space.object_of(target)

  require space.is_valid(),
    earlier.is_sound(space, roots),
    is_reachable(space, roots, target),
    later.low == earlier.low
  require every at: Int { at == start or later.is_marked(at) == earlier.is_marked(at) }
  require if earlier.is_marked(start) { later.is_marked(start) }
  require later.has_found(space, start)
  require every address in earlier.addresses { address == target or later.addresses.has(address) }
  require every address in later.addresses { address == start or earlier.addresses.has(address) }
  require if later.is_marked(start) and not earlier.is_marked(start) {
    adds_object(later.groups, earlier.groups, space, roots, start)
  } else {
    later.groups == earlier.groups
  }

  claim later.is_sound(space, roots) and later.follows(earlier, space, roots)
}
