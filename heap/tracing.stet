// Follows references within one range of the heap, and marks the first word of each object found.
//
// Following them one at a time would mostly wait for memory, and for mispredicted branches. So a
// batch of references is read, and then the batch of their targets is marked. Each half prefetches
// what the other will need, and neither branches on an object's size or on how many references it
// has.
part tracing_proofs

import ./bits { block_of, block_words, position_of }
import ./reachability { RootSet, is_reachable }
import ./space { Space }
import ./span { Span }

const batch_size = 64
const narrow_batch = 8

// A group with more references than this has them all read at once, instead of one in each batch.
const few_references = 4

// References that haven't been followed. Bit n is for the word at `first + n`.
pub data Group { first: Size = 0, references: u64 = 0 }

pub type Tracer {
  // It marks only the objects that start from `low` up to `high`.
  pub readonly low: Size,
  pub readonly high: Size,
  // The words that a copy is about to take. Their references are added before tracing starts.
  pub readonly copied: Span,
  // Addresses that have been reached, and those that were found to be outside the range.
  pub inbox: List<Size> = [],
  pub outbox: List<Size> = [],
  // A stack of `waiting` groups, with spare room above them. With this in place of recursion, a
  // long chain of objects can't overflow the call stack.
  groups: List<Group> = [],
  waiting: Size = 0,
}
  claim @waiting <= @groups.size

pub fn Tracer.new(low: Size, high: Size, copied: Span) -> Tracer { Tracer { low, high, copied } }

// How many addresses and groups it has yet to look at.
pub fn Tracer.backlog(self) -> Int { @inbox.size + @waiting }

// Any tracer can follow any group, whatever its range.
pub fn Tracer.add_group(edit self, group: Group) {
  claim @stack() == (old self).stack() + [group] and @has_addresses_of(old self)

  @groups.grow_to(@waiting + 1, Group {})
  @groups[@waiting] = group
  @waiting += 1
}

// Adds the references that are being copied, which are read where they lie.
pub fn Tracer.add_copied(edit self, space: Space, roots: ProofOnly<RootSet>) {
  proved require space.is_valid() and roots.are_below(space.top) and @copied == roots.copied
  claim adds_words(@stack(), (old self).stack(), space, roots, roots.copied)
  claim @has_addresses_of(old self)

  @waiting = push_words(edit @groups, @waiting, space, @copied, roots)
}

pub fn Tracer.add_work_of(edit self, other: Tracer) {
  claim @inbox == old @inbox + other.inbox and @stack() == (old self).stack() + other.stack()
  claim @outbox == old @outbox and @has_range_of(old self)

  @inbox.extend(other.inbox)
  @groups.truncate(@waiting)
  @groups.extend(other.groups[..other.waiting])
  @waiting = @groups.size
}

pub fn Tracer.take_group(edit self) -> Group? {
  claim @has_addresses_of(old self)
  claim (old self).stack() == if result is some(group) { @stack() + [group] } else { [] }
  claim if result is none { @stack().is_empty() }

  if @waiting == 0 { return none }
  @waiting -= 1
  @groups[@waiting]
}

// Works until there's nothing left, or `should_pause` says so. `marks` starts with the block of
// `low`.
pub inline fn Tracer.trace(
  edit self,
  space: Space,
  edit marks: [u64],
  roots: ProofOnly<RootSet>,
  should_pause: fn(Tracer) -> Bool,
) {
  proved require space.is_valid() and @can_trace(space, roots, marks, [])
  claim @has_traced(old self, space, roots, marks, old marks)

  var batch: [Size; batch_size] = [0; batch_size]
  spec start = @findings(marks, [])
  while @backlog() > 0 and not should_pause(self) {
    spec earlier = @findings(marks, [])
    read = @read_references(space, marks, edit batch, roots)
    proof follows_in_turn(start, earlier, @findings(marks, batch[..read]), space, roots)
    count = @read_inbox(space, marks, edit batch, read, roots)
    @mark_targets(space, edit marks, batch[..count], roots)
  }
}

// Takes one reference from each of the top groups, and returns how many it put in the batch.
inline fn Tracer.read_references(
  edit self,
  space: Space,
  marks: [u64],
  edit batch: [Size; batch_size],
  roots: ProofOnly<RootSet>,
) -> Size {
  proved require space.is_valid() and @can_trace(space, roots, marks, [])
  claim result <= batch_size
    and @has_range_of(old self)
    and @can_trace(space, roots, marks, batch[..result])
  claim @findings(marks, batch[..result]).follows((old self).findings(marks, []), space, roots)

  bottom = max(@waiting - batch_size, 0)
  edit groups = @groups[bottom..@waiting]
  spec unread = (old @groups)[bottom..old @waiting]
  var kept = 0
  for index in 0..groups.size {
    invariant has_sorted(@inbox, @outbox, old @inbox, old @outbox, @low, @high, space, roots)
    invariant every at in 0..index, field in 0..space.top {
      if unread[at].has(field) {
        has_field(groups[..kept], field)
          or batch[at] == space.value(field)
          or has_target(@inbox + @outbox, space, field)
      }
    }

    Group { first, references } = groups[index]
    proof group_splits(groups[index], space, roots)
    target = space.target(first + references.trailing_zeros())
    batch[index] = target
    prefetch_tables(space, marks, @low, target)

    // With so little else to do, it's worth guessing that the target has references near there.
    if groups.size <= narrow_batch { space.prefetch_word(target) }

    spec earlier = @inbox + @outbox
    var rest = Group { first, references: bits.without_lowest(references) }
    if rest.references.count_ones() >= few_references {
      read_all(rest, space, @low, @high, edit @inbox, edit @outbox, roots)
      rest.references = 0
    }

    prove every field in 0..space.top {
      if has_target(earlier, space, field) { has_target(@inbox + @outbox, space, field) }
    }

    groups[kept] = rest
    kept += Int(rest.references != 0)
  }

  count = groups.size
  spec kept_groups = groups[..kept]
  @waiting = bottom + kept
  prove @stack() == (old @groups)[..bottom] + kept_groups
  prove (old self).stack() == (old @groups)[..bottom] + unread
  proof kept_work_follows(
    (old self).findings(marks, []),
    @findings(marks, batch[..count]),
    space,
    roots,
  )
  count
}

// Sorts the targets of all of a group's references by whether they're in a range.
inline fn read_all(
  group: Group,
  space: Space,
  low: Size,
  high: Size,
  edit inbox: List<Size>,
  edit outbox: List<Size>,
  roots: ProofOnly<RootSet>,
) {
  proved require space.is_valid() and group.is_sound(space, roots)
  claim has_sorted(inbox, outbox, old inbox, old outbox, low, high, space, roots)
  claim every field in 0..space.top {
    if group.has(field) { has_target(inbox + outbox, space, field) }
  }

  var rest = group
  while rest.references != 0 {
    invariant every field in 0..space.top {
      if group.has(field) { rest.has(field) or has_target(inbox + outbox, space, field) }
    }

    decreases rest.references

    proof group_splits(rest, space, roots)
    other = space.target(rest.first + rest.references.trailing_zeros())
    if low <= other < high { inbox.push(other) } else { outbox.push(other) }
    rest.references = bits.without_lowest(rest.references)
  }
}

// Fills the rest of the batch from the inbox, and returns how many addresses it then has.
inline fn Tracer.read_inbox(
  edit self,
  space: Space,
  marks: [u64],
  edit batch: [Size; batch_size],
  read: Size,
  roots: ProofOnly<RootSet>,
) -> Size {
  proved require read <= batch_size and @can_trace(space, roots, marks, batch[..read])
  claim result <= batch_size
    and @has_range_of(old self)
    and @can_trace(space, roots, marks, batch[..result])
  claim @findings(marks, batch[..result])
    .follows((old self).findings(marks, (old batch)[..read]), space, roots)

  var count = read
  while count < batch_size and @inbox.pop() is some(address) {
    batch[count] = address
    prefetch_tables(space, marks, @low, address)
    count += 1
  }

  spec earlier = (old self).findings(marks, (old batch)[..read])
  proof kept_work_follows(earlier, @findings(marks, batch[..count]), space, roots)
  count
}

inline fn prefetch_tables(space: Space, marks: [u64], low: Size, target: Size) {
  space.prefetch_blocks(target)
  marks.prefetch(block_of(target) - block_of(low))
}

inline fn Tracer.mark_targets(
  edit self,
  space: Space,
  edit marks: [u64],
  targets: [Size],
  roots: ProofOnly<RootSet>,
) {
  proved require space.is_valid()
    and targets.size <= batch_size
    and @can_trace(space, roots, marks, targets)
  claim @has_range_of(old self) and @can_trace(space, roots, marks, [])
  claim @findings(marks, []).follows((old self).findings(old marks, targets), space, roots)

  (low, high) = (@low, @high)
  var waiting = @waiting
  @groups.grow_to(waiting + targets.size, Group {})
  spec start = (old self).findings(old marks, targets)
  spec var now = start
  for index, target in targets {
    invariant @waiting <= waiting and waiting + targets.size - index <= @groups.size
    invariant now.low == low and now.marks == marks and now.groups == @groups[..waiting]
    invariant now.addresses == @inbox + @outbox + targets[index..]

    // So far, nothing that's out of reach has been found, and nothing has been lost.
    invariant now.is_sound(space, roots) and now.follows(start, space, roots)

    spec earlier = now
    waiting = mark_target(
      target,
      space,
      low,
      high,
      @copied,
      edit marks,
      edit @outbox,
      edit @groups,
      waiting,
      roots,
    )
    spec now = Findings {
      low,
      marks,
      addresses: @inbox + @outbox + targets[index + 1..],
      groups: @groups[..waiting],
    }

    proof marking_follows(earlier, now, space, roots, target)
    proof follows_in_turn(start, earlier, now, space, roots)
  }

  @waiting = waiting
}

// Marks the object that an address is in, or sends it on, and returns how many groups are waiting.
inline fn mark_target(
  target: Size,
  space: Space,
  low: Size,
  high: Size,
  copied: Span,
  edit marks: [u64],
  edit outbox: List<Size>,
  edit groups: List<Group>,
  waiting: Size,
  roots: ProofOnly<RootSet>,
) -> Size {
  spec object = space.object_of(target)
  spec is_mine = low <= object and target < high
  proved require space.is_valid() and is_reachable(space, roots, target) and waiting < groups.size
  proved require low % 64 == 0 and min(high, space.top) <= low + 64 * marks.size
  proved require copied == roots.copied
  claim waiting <= result and groups.size - result >= min(old groups.size - waiting, batch_size) - 1
  claim every at: Int {
    has_mark(marks, low, at) == (has_mark(old marks, low, at) or (is_mine and at == object))
  }

  claim if is_mine {
    outbox == old outbox
  } else {
    outbox.size == old outbox.size + 1
      and (old outbox).is_prefix_of(outbox)
      and outbox[outbox.size - 1] == if low <= target < high { object } else { Int(target) }
  }

  claim if is_mine and not has_mark(old marks, low, object) {
    adds_object(groups[..result], (old groups)[..waiting], space, roots, object)
  } else {
    result == waiting and groups == old groups
  }

  if not low <= target < high {
    outbox.push(target)
    return waiting
  }

  small = space.small_object_at(target)
  start = if small is some(found) { found.start } else { space.start_of(target) }
  if start < low {
    outbox.push(start)
    return waiting
  }

  edit block = marks[block_of(start) - block_of(low)]
  if bits.has(block, position_of(start)) { return waiting }
  block |= bits.only(position_of(start))

  proof reachability.object_is_reachable_whole(space, roots, target)
  references =
    small?.references else return push_large(edit groups, waiting, space, start, copied, roots)

  // The group is always stored, but it only counts if it has a reference.
  field = start + references.trailing_zeros()
  space.prefetch_word(if references == 0 { 0 } else { field })
  groups[waiting] = Group { first: start, references }
  prove every at: Int {
    groups[waiting].has(at) == (space.is_reference(at) and space.object_of(at) == start)
  }

  waiting + Int(references != 0)
}

// Adds a large object's references, and returns how many groups are now waiting. It isn't inline,
// which keeps this rare case out of the inner loop.
fn push_large(
  edit groups: List<Group>,
  waiting: Size,
  space: Space,
  start: Size,
  copied: Span,
  roots: ProofOnly<RootSet>,
) -> Size {
  proved require space.is_valid()
    and is_reachable(space, roots, start)
    and space.is_start(start)
    and waiting < groups.size
    and copied == roots.copied
  claim waiting <= result and groups.size - result >= min(old groups.size - waiting, batch_size - 1)
  claim adds_object(groups[..result], (old groups)[..waiting], space, roots, start)

  push_words(edit groups, waiting, space, words_to_follow(space, start, copied), roots)
}

// The words of a large object whose references haven't been added yet. That's all of them, unless
// it's a copy's original. Following the copied ones again would give the same marks, but would
// double that work and its memory, and make the copy slower than one by hand.
inline fn words_to_follow(space: Space, start: Size, copied: Span) -> Span {
  proved require space.is_valid() and start < space.top

  is_original = copied.start <= start < copied.end
  Span { start: if is_original { copied.end } else { start }, end: space.end_of(start) }
}

// Adds a group for each block of some words, and returns how many groups are now waiting. It leaves
// room for the rest of the batch.
inline fn push_words(
  edit groups: List<Group>,
  waiting: Size,
  space: Space,
  words: Span,
  roots: ProofOnly<RootSet>,
) -> Size {
  proved require space.is_valid() and words.end <= space.top and waiting <= groups.size
  proved require every at in words.start..words.end {
    is_reachable(space, roots, at) or roots.copied.has(at)
  }

  claim waiting <= result and groups.size - result >= min(old groups.size - waiting, batch_size - 1)
  claim adds_words(groups[..result], (old groups)[..waiting], space, roots, words)

  Span { start, end } = words
  if start >= end { return waiting }
  var count = waiting
  for block in block_of(start)..block_of(end - 1) + 1 {
    invariant groups[..waiting] == (old groups)[..waiting]
    invariant every at in waiting..count { groups[at].is_sound(space, roots) }
    invariant every field in start..min(64 * block, end) {
      if space.is_reference(field) { has_field(groups[..count], field) }
    }

    group = Group { first: block * block_words, references: space.references_in(block, start, end) }
    prove every field: Int {
      group.has(field)
        == (field / 64 == block and start <= field < end and space.is_reference(field))
    }

    if group.references == 0 { continue }
    groups.grow_to(count + batch_size, Group {})
    groups[count] = group
    count += 1
  }

  count
}
