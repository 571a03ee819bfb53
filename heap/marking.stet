// Finds the objects that can be reached from the roots.
//
// Threads can't share a bitmap, so the heap is cut into regions. In each round, every region
// follows its own references, and then those that lead elsewhere are delivered. A round costs too
// much when there's little to follow, as along a list, so then one tracer takes the whole heap.
import parallel
import ./bits { block_of, block_words, position_of }
import ./live_map { LiveMap }
import ./roots { Roots }
import ./sharing { Sharing }
import ./space { Space }
import ./tracing { Tracer }

// Each round visits every region, so a larger heap gets larger regions instead of more.
const most_regions = 256

// Marks every word of every reachable object, and returns how many words that is.
pub fn mark_reachable(
  space: Space,
  roots: Roots,
  edit live: LiveMap,
  sharing: Sharing = Sharing {},
) -> Size {
  live.clear(space.top)
  edit marks = live.marks[..block_of(space.top) + 1]
  region_blocks = max(sharing.region_blocks, 1 << u64(marks.size / most_regions).bit_width())

  var whole = Tracer(0, space.top)
  whole.inbox = roots.addresses()
  most_alone = if marks.size > region_blocks { sharing.backlog } else { Int.max_value() }
  while whole.backlog() > 0 {
    trace_alone(edit whole, space, edit marks, most_alone, proof_only(roots))
    if whole.backlog() > 0 {
      trace_in_regions(edit whole, space, edit marks, region_blocks, sharing, proof_only(roots))
    }
  }

  spread_marks(space, edit marks, region_blocks)
}

simd fn trace_alone(
  edit whole: Tracer,
  space: Space,
  edit marks: [u64],
  most_backlog: Int,
  roots: ProofOnly<Roots>,
) {
  proved require space.is_valid() and whole.can_trace(space, roots, marks, [])
  claim whole.has_traced(old whole, space, roots, marks, old marks)

  whole.trace(space, edit marks, roots, tracer => tracer.backlog() >= most_backlog)
}

simd fn trace_region(
  edit region: Tracer,
  space: Space,
  edit marks: [u64],
  most_outbox: Size,
  roots: ProofOnly<Roots>,
) {
  proved require space.is_valid() and region.can_trace(space, roots, marks, [])
  claim region.has_traced(old region, space, roots, marks, old marks)

  region.trace(space, edit marks, roots, tracer => tracer.outbox.size >= most_outbox)
}

// Deals out the work of `whole`, and gives back what's left once that's too little to share.
fn trace_in_regions(
  edit whole: Tracer,
  space: Space,
  edit marks: [u64],
  region_blocks: Size,
  sharing: Sharing,
  roots: ProofOnly<Roots>,
) {
  region_words = region_blocks * block_words
  shift = region_words.trailing_zeros()
  var regions = List.filled_by(
    marks.size.ceil_div(region_blocks),
    index => Tracer(index * region_words, (index + 1) * region_words),
  )
  for address in whole.inbox.take() { regions[address >> shift].inbox.push(address) }
  while whole.take_group() is some(group) { regions[group.first >> shift].add_group(group) }

  loop {
    parallel.each_index(regions.size, index => {
      trace_region(
        edit regions[index],
        space,
        edit marks.chunk_up_to(index, region_blocks),
        sharing.outbox,
        roots,
      )
    })

    for index in 0..regions.size {
      var outbox = regions[index].outbox.take()
      for address in outbox { regions[address >> shift].inbox.push(address) }
      outbox.clear()
      regions[index].outbox = outbox
    }

    if regions.sum(region => region.backlog()) <= sharing.backlog / 4 { break }
  }

  for edit region in regions {
    whole.inbox.extend(region.inbox)
    while region.take_group() is some(group) { whole.add_group(group) }
  }
}

// Extends each mark from an object's first word to all of its words, and returns how many words are
// then marked.
fn spread_marks(space: Space, edit marks: [u64], region_blocks: Size) -> Size {
  if marks.size <= region_blocks { return spread_in_region(space, edit marks, 0, false) }

  var totals = List.filled(marks.size.ceil_div(region_blocks), 0)
  begins_marked = List.filled_by(totals.size, index => {
    first = index * region_blocks * block_words
    first < space.top and is_marked(marks, space.start_of(first))
  })

  parallel.each_index(totals.size, index => {
    totals[index] = spread_in_region(
      space,
      edit marks.chunk_up_to(index, region_blocks),
      index * region_blocks,
      begins_marked[index],
    )
  })

  totals.sum()
}

fn is_marked(marks: [u64], start: Size) -> Bool {
  bits.has(marks[block_of(start)], position_of(start))
}

simd fn spread_in_region(
  space: Space,
  edit marks: [u64],
  first_block: Size,
  begins_marked: Bool,
) -> Size {
  var words = 0, carry = u64(begins_marked)
  for index, edit block in marks {
    block = bits.spread(block | carry, space.starts_in(first_block + index) & ~block)
    carry = block >> 63
    words += block.count_ones()
  }

  words
}
