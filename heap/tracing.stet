// Follows references within one range of the heap, and marks the first word of each object found.
//
// Following them one at a time would mostly wait for memory, and for mispredicted branches. So a
// batch of references is read, and then the batch of their targets is marked. Each half prefetches
// what the other will need, and neither branches on an object's size or on how many references it
// has.
import ./bits { block_of, block_words, position_of }
import ./space { Space }

const batch_size = 64
const narrow_batch = 8

// A group with more references than this has them all read at once, instead of one in each batch.
const few_references = 4

// References that haven't been followed. Bit n is for the word at `first + n`.
pub data Group { first: Size = 0, references: u64 = 0 }

pub type Tracer {
  // It marks only the objects that start from `low` up to `high`.
  low: Size,
  high: Size,
  // Addresses that have been reached, and those that were found to be outside the range.
  pub inbox: List<Size> = [],
  pub outbox: List<Size> = [],
  // A stack of `waiting` groups, with spare room above them. With this in place of recursion, a
  // long chain of objects can't overflow the call stack.
  groups: List<Group> = [],
  waiting: Size = 0,
}

pub fn Tracer.new(low: Size, high: Size) -> Tracer { Tracer { low, high } }

// How many addresses and groups it has yet to look at.
pub fn Tracer.backlog(self) -> Int { @inbox.size + @waiting }

// Any tracer can follow any group, whatever its range.
pub fn Tracer.add_group(edit self, group: Group) {
  @groups.grow_to(@waiting + 1, Group {})
  @groups[@waiting] = group
  @waiting += 1
}

pub fn Tracer.take_group(edit self) -> Group? {
  if @waiting == 0 { return none }
  @waiting -= 1
  @groups[@waiting]
}

// Works until there's nothing left, or `should_pause` says so. `marks` starts with the block of
// `low`.
pub inline fn Tracer.trace(
  edit self,
  space: Space,
  edit marks: [u64],
  should_pause: fn(Tracer) -> Bool,
) {
  var batch: [Size; batch_size] = [0; batch_size]
  while @backlog() > 0 and not should_pause(self) {
    var count = @read_references(space, marks, edit batch)
    while count < batch_size and @inbox.pop() is some(address) {
      batch[count] = address
      prefetch_tables(space, marks, @low, address)
      count += 1
    }

    @mark_targets(space, edit marks, batch[..count])
  }
}

// Takes one reference from each of the top groups, and returns how many it put in the batch.
inline fn Tracer.read_references(
  edit self,
  space: Space,
  marks: [u64],
  edit batch: [Size; batch_size],
) -> Size {
  bottom = max(@waiting - batch_size, 0)
  edit groups = @groups[bottom..@waiting]
  var kept = 0
  for index in 0..groups.size {
    Group { first, references } = groups[index]
    target = space.target(first + references.trailing_zeros())
    batch[index] = target
    prefetch_tables(space, marks, @low, target)

    // With so little else to do, it's worth guessing that the target has references near there.
    if groups.size <= narrow_batch { space.prefetch_word(target) }

    var rest = references & (references -% 1)
    if rest.count_ones() >= few_references {
      while rest != 0 {
        other = space.target(first + rest.trailing_zeros())
        if @low <= other < @high { @inbox.push(other) } else { @outbox.push(other) }
        rest &= rest - 1
      }
    }

    groups[kept] = Group { first, references: rest }
    kept += Int(rest != 0)
  }

  count = groups.size
  @waiting = bottom + kept
  count
}

inline fn prefetch_tables(space: Space, marks: [u64], low: Size, target: Size) {
  space.prefetch_blocks(target)
  marks.prefetch(block_of(target) - block_of(low))
}

inline fn Tracer.mark_targets(edit self, space: Space, edit marks: [u64], targets: [Size]) {
  (low, high) = (@low, @high)
  var waiting = @waiting
  @groups.grow_to(waiting + targets.size, Group {})
  for target in targets {
    if not low <= target < high {
      @outbox.push(target)
      continue
    }

    small = space.small_object_at(target)
    start = if small is some(object) { object.start } else { space.start_of(target) }
    if start < low {
      @outbox.push(start)
      continue
    }

    edit block = marks[block_of(start) - block_of(low)]
    if bits.has(block, position_of(start)) { continue }
    block |= bits.only(position_of(start))

    references = small?.references else {
      waiting = push_large(edit @groups, waiting, space, start)
      continue
    }

    // The group is always stored, but it only counts if it has a reference.
    field = start + references.trailing_zeros()
    space.prefetch_word(if references == 0 { 0 } else { field })
    @groups[waiting] = Group { first: start, references }
    waiting += Int(references != 0)
  }

  @waiting = waiting
}

// Adds a group for each block of a large object, and returns how many groups are now waiting. It
// leaves room for the rest of the batch.
fn push_large(edit groups: List<Group>, waiting: Size, space: Space, start: Size) -> Size {
  var count = waiting
  space.each_block_of(start, (first, references) => {
    if references == 0 { return }
    groups.grow_to(count + batch_size, Group {})
    groups[count] = Group { first, references }
    count += 1
  })

  count
}
