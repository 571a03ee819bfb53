// Finds the objects that can be reached from the roots.
//
// Threads can't share a bitmap, so the heap is cut into regions. In each round, every region
// follows its own references, and then those that lead elsewhere are delivered. A round costs too
// much when there's little to follow, as along a list, so then one tracer takes the whole heap.
part marking_proofs

import parallel
import ./bits { block_of, block_words, position_of }
import ./live_map { LiveMap, ones }
import ./reachability { RootSet, is_reachable, marks_the_reachable, reachable_below }
import ./roots { Roots }
import ./sharing { Sharing, most_blocks }
import ./space { Space }
import ./span { Span }
import ./tracing { Findings, Tracer, has_field, has_mark }

// Each round visits every region, so a larger heap gets larger regions instead of more.
const most_regions = 256

// Marks every word of every reachable object, and returns how many words that is. The ordinary
// references in `copied` count as roots.
pub fn mark_reachable(
  space: Space,
  held: Roots,
  edit live: LiveMap,
  sharing: Sharing = Sharing {},
  copied: Span = Span {},
) -> Size {
  spec roots = RootSet { held, copied }
  proved require space.is_valid() and roots.are_below(space.top) and live.covers(space.top)
  claim marks_the_reachable(space, roots, live) and live.has_sizes_of(old live)
  claim result == reachable_below(space, roots, space.top) and not live.is_marked(space.top)

  live.clear(space.top)
  blocks = block_of(space.top) + 1
  region_blocks = max(sharing.region_blocks, 1 << u64(blocks / most_regions).bit_width())
  mark_starts(space, held, copied, edit live.marks[..blocks], region_blocks, sharing)
  proof course_ends_with_the_reachable(
    Findings { low: 0, marks: live.marks[..blocks], addresses: [], groups: [] },
    space,
    roots,
  )

  spec seeds = live.marks[..blocks]
  words = spread_marks(space, edit live.marks[..blocks], region_blocks)
  prove every at in 0..64 * blocks {
    live.is_marked(at) == has_mark(seeds, 0, space.object_of(at))
  } by {
    prove is_spread(live.marks[at / 64], at / 64, seeds, space)
  }

  prove every at in space.top..64 * blocks { not live.is_marked(at) }
  proof live_map.blocks_count_marks(live, blocks)
  proof live_map.marks_between(live, space.top, 64 * blocks)
  proof reachability.marks_count_the_reachable(space, roots, live, space.top)
  words
}

// Marks the first word of every reachable object.
fn mark_starts(
  space: Space,
  held: Roots,
  copied: Span,
  edit marks: [u64],
  region_blocks: Size,
  sharing: Sharing,
) {
  spec roots = RootSet { held, copied }
  proved require space.is_valid()
    and roots.are_below(space.top)
    and is_region_size(region_blocks, marks.size)
  proved require marks.size == space.top / 64 + 1 and every block in marks { block == 0 }
  claim is_on_course(Findings { low: 0, marks, addresses: [], groups: [] }, space, roots)

  var whole = Tracer(0, space.top, copied)
  whole.inbox = held.addresses()
  whole.add_copied(space, proof_only(roots))
  proof roots_start_the_course(whole.findings(marks, []), space, roots)
  most_alone = if marks.size > region_blocks { sharing.backlog } else { Int.max_value() }
  while whole.backlog() > 0 {
    invariant whole.low == 0 and whole.high == space.top and whole.outbox.is_empty()

    spec earlier = whole.findings(marks, [])
    trace_alone(edit whole, space, edit marks, most_alone, proof_only(roots))
    proof stays_complete(earlier, whole.findings(marks, []), space, roots)
    prove if not whole.outbox.is_empty() {
      whole.findings(marks, []).addresses.has(whole.outbox[0])
    }

    if whole.backlog() > 0 {
      trace_in_regions(edit whole, space, edit marks, region_blocks, sharing, proof_only(roots))
    }
  }
}

simd fn trace_alone(
  edit whole: Tracer,
  space: Space,
  edit marks: [u64],
  most_backlog: Int,
  roots: ProofOnly<RootSet>,
) {
  proved require space.is_valid() and whole.can_trace(space, roots, marks, [])
  claim whole.has_traced(old whole, space, roots, marks, old marks)

  whole.trace(space, edit marks, roots, tracer => tracer.backlog() >= most_backlog)
}

simd fn trace_region(
  edit region: Tracer,
  space: Space,
  edit marks: [u64],
  most_outbox: Size,
  roots: ProofOnly<RootSet>,
) {
  proved require space.is_valid() and region.can_trace(space, roots, marks, [])
  claim region.has_traced(old region, space, roots, marks, old marks)

  region.trace(space, edit marks, roots, tracer => tracer.outbox.size >= most_outbox)
}

// Deals out the work of `whole`, and gives back what's left once that's too little to share.
fn trace_in_regions(
  edit whole: Tracer,
  space: Space,
  edit marks: [u64],
  region_blocks: Size,
  sharing: Sharing,
  roots: ProofOnly<RootSet>,
) {
  proved require space.is_valid()
    and marks.size == space.top / 64 + 1
    and is_region_size(region_blocks, marks.size)
  proved require whole.low == 0
    and whole.copied == roots.copied
    and whole.outbox.is_empty()
    and is_on_course(whole.findings(marks, []), space, roots)
  claim whole.has_range_of(old whole) and whole.outbox.is_empty()
  claim is_on_course(whole.findings(marks, []), space, roots)

  region_words = region_blocks * block_words
  shift = region_words.trailing_zeros()
  var regions = List.filled_by(
    marks.size.ceil_div(region_blocks),
    index => Tracer(index * region_words, (index + 1) * region_words, whole.copied),
  )

  prove are_regions(regions, marks.size, region_blocks) and regions.size <= most_regions
  proof shift_finds_region(regions, marks.size, region_blocks, space.top)
  proof work_is_in_heap(whole.findings(marks, []), space, roots)
  spec start = whole.findings(marks, [])
  deal_out(edit whole, edit regions, shift, proof_only(marks), proof_only(space.top))
  proof same_work_stays_on_course(start, findings_of(regions, marks), space, roots)

  loop {
    spec earlier = findings_of(regions, marks)
    trace_round(edit regions, space, edit marks, region_blocks, sharing.outbox, roots)
    spec traced = findings_of(regions, marks)
    proof stays_complete(earlier, traced, space, roots)
    deliver(edit regions, shift, proof_only(marks), proof_only(space.top))
    proof same_work_stays_on_course(traced, findings_of(regions, marks), space, roots)
    if regions.sum(region => region.backlog()) <= sharing.backlog / 4 { break }
  }

  give_back(regions, edit whole, proof_only(marks))
}

fn deal_out(
  edit whole: Tracer,
  edit regions: [Tracer],
  shift: Size,
  marks: ProofOnly<List<u64>>,
  top: ProofOnly<Size>,
) {
  proved require are_found_by(regions, shift, top) and is_below(whole.findings(marks, []), top)
  proved require whole.low == 0 and whole.outbox.is_empty()
  proved require every region in regions { region.backlog() == 0 and region.outbox.is_empty() }
  claim whole.has_range_of(old whole) and whole.backlog() == 0 and whole.outbox.is_empty()
  claim have_ranges_of(regions, old regions)
    and every region in regions { region.outbox.is_empty() }
  claim has_same_work(findings_of(regions, marks), (old whole).findings(marks, []))

  addresses = whole.inbox.take()
  prove findings_of(regions, marks).addresses.is_empty()
    and findings_of(regions, marks).groups.is_empty()
  post(addresses, edit regions, shift, marks, top)
  spec posted = findings_of(regions, marks).addresses
  while whole.take_group() is some(group) {
    invariant whole.has_range_of(old whole) and whole.inbox.is_empty() and whole.outbox.is_empty()
    invariant have_ranges_of(regions, old regions)
      and every region in regions { region.outbox.is_empty() }
    invariant findings_of(regions, marks).addresses == posted
    invariant is_permutation(
      findings_of(regions, marks).groups + whole.stack(),
      (old whole).stack(),
    )
    invariant whole.stack().is_prefix_of((old whole).stack())
    decreases whole.stack().size

    spec was = regions
    regions[group.first >> shift].add_group(group)
    proof one_region_changes(regions, was, group.first >> shift, marks)
  }
}

// Puts each address in the inbox of its region.
inline fn post(
  addresses: [Size],
  edit regions: [Tracer],
  shift: Size,
  marks: ProofOnly<List<u64>>,
  top: ProofOnly<Size>,
) {
  spec earlier = findings_of(old regions, marks)
  proved require are_found_by(regions, shift, top) and every address in addresses { address < top }
  claim have_ranges_of(regions, old regions)
    and every at, region in regions { region.outbox == (old regions)[at].outbox }
  claim findings_of(regions, marks).groups == earlier.groups
  claim is_permutation(findings_of(regions, marks).addresses, earlier.addresses + addresses)

  for index, address in addresses {
    invariant have_ranges_of(regions, old regions)
      and every at, region in regions { region.outbox == (old regions)[at].outbox }
    invariant findings_of(regions, marks).groups == earlier.groups
    invariant is_permutation(
      findings_of(regions, marks).addresses,
      earlier.addresses + addresses[..index],
    )

    spec was = regions
    regions[address >> shift].inbox.push(address)
    proof one_region_changes(regions, was, address >> shift, marks)
    prove addresses[..index + 1] == addresses[..index] + [address]
  }
}

// Has every region follow its own references, at the same time.
fn trace_round(
  edit regions: [Tracer],
  space: Space,
  edit marks: [u64],
  region_blocks: Size,
  most_outbox: Size,
  roots: ProofOnly<RootSet>,
) {
  proved require space.is_valid()
    and space.top <= 64 * marks.size
    and are_regions(regions, marks.size, region_blocks)
  proved require findings_of(regions, marks).is_sound(space, roots)
    and every region in regions { region.outbox.is_empty() and region.copied == roots.copied }
  claim have_ranges_of(regions, old regions)
    and are_regions(regions, marks.size, region_blocks)
    and findings_of(regions, marks).is_sound(space, roots)
  claim findings_of(regions, marks).follows(findings_of(old regions, old marks), space, roots)

  proof regions_can_trace(regions, marks, region_blocks, space, roots)
  parallel.each_index(regions.size, index => {
    invariant every at in index * region_blocks..marks.size { marks[at] == (old marks)[at] }
    invariant every at in 0..index {
      regions[at].has_traced(
        (old regions)[at],
        space,
        roots,
        part_of(marks, regions[at]),
        part_of(old marks, (old regions)[at]),
      ) and regions[at].high <= 64 * (index * region_blocks)
    }

    edit its_marks = marks.chunk_up_to(index, region_blocks)
    edit region = regions[index]
    prove identical(region, (old regions)[index])
    prove every at, block in its_marks { block == (old marks)[index * region_blocks + at] }
    prove its_marks == part_of(old marks, (old regions)[index])
    trace_region(edit region, space, edit its_marks, most_outbox, roots)
  })

  proof regions_add_up(regions, marks, old regions, old marks, region_blocks, space, roots)
}

// Empties each outbox into the inboxes.
fn deliver(edit regions: [Tracer], shift: Size, marks: ProofOnly<List<u64>>, top: ProofOnly<Size>) {
  proved require are_found_by(regions, shift, top) and is_below(findings_of(regions, marks), top)
  claim have_ranges_of(regions, old regions)
    and every region in regions { region.outbox.is_empty() }
  claim has_same_work(findings_of(regions, marks), findings_of(old regions, marks))

  for index in 0..regions.size {
    invariant has_same_work(findings_of(regions, marks), findings_of(old regions, marks))

    spec was = regions
    prove every address in regions[index].outbox {
      findings_of(regions, marks).addresses.has(address)
    }

    var outbox = regions[index].outbox.take()
    proof one_region_changes(regions, was, index, marks)
    post(outbox, edit regions, shift, marks, top)
    prove has_same_work(findings_of(regions, marks), findings_of(was, marks))
    spec posted = regions
    outbox.clear()
    regions[index].outbox = outbox
    prove identical(regions, posted)
  }
}

fn give_back(regions: [Tracer], edit whole: Tracer, marks: ProofOnly<List<u64>>) {
  proved require whole.low == 0 and whole.backlog() == 0 and whole.outbox.is_empty()
  proved require every region in regions { region.outbox.is_empty() }
  claim whole.has_range_of(old whole) and whole.outbox.is_empty()
  claim has_same_work(whole.findings(marks, []), findings_of(regions, marks))

  for index, region in regions {
    invariant identical(whole.findings(marks, []), findings_of(regions[..index], marks))

    whole.add_work_of(region)
  }
}

// Extends each mark from an object's first word to all of its words, and returns how many words are
// then marked.
fn spread_marks(space: Space, edit marks: [u64], region_blocks: Size) -> Size {
  proved require space.is_valid() and marks.size == space.top / 64 + 1 and region_blocks >= 1
  proved require marks_only_starts(marks, space)
  claim every index, block in marks { is_spread(block, index, old marks, space) }
  claim result == ones(marks)

  seeds: ProofOnly<List<u64>> = proof_only(marks)
  if marks.size <= region_blocks { return spread_in_region(space, edit marks, 0, false, seeds) }

  var totals = List.filled(marks.size.ceil_div(region_blocks), Size(0))
  begins_marked = List.filled_by(totals.size, index => {
    first = index * region_blocks * block_words
    first < space.top and is_marked(marks, space.start_of(first))
  })

  parallel.each_index(totals.size, index => {
    invariant every at in 0..min(index * region_blocks, marks.size) {
      is_spread(marks[at], at, seeds, space)
    }

    invariant every at in 0..index {
      at * region_blocks + region_blocks <= index * region_blocks
        and totals[at]
          == ones(marks[at * region_blocks..min(at * region_blocks + region_blocks, marks.size)])
    }

    edit its_marks = marks.chunk_up_to(index, region_blocks)
    prove index * region_blocks < seeds.size
    prove every at, block in its_marks { block == seeds[index * region_blocks + at] }
    totals[index] =
      spread_in_region(space, edit its_marks, index * region_blocks, begins_marked[index], seeds)
  })

  proof chunks_add_up(marks, totals, region_blocks)
  prove totals.sum() == ones(marks) and ones(marks) <= 64 * marks.size
  var words: Size = 0
  for index, total in totals {
    invariant words == totals[..index].sum()

    prove totals[..index + 1].sum() <= totals.sum()
    words += total
  }

  words
}

inline fn is_marked(marks: [u64], start: Size) -> Bool {
  proved require start < 64 * marks.size

  bits.has(marks[block_of(start)], position_of(start))
}

simd fn spread_in_region(
  space: Space,
  edit marks: [u64],
  first_block: Size,
  begins_marked: Bool,
  seeds: ProofOnly<List<u64>>,
) -> Size {
  proved require space.is_valid()
    and seeds.size == space.top / 64 + 1
    and marks_only_starts(seeds, space)
  proved require first_block + marks.size <= seeds.size
    and every at, block in marks { block == seeds[first_block + at] }
  proved require space.is_start(64 * first_block)
    or begins_marked == has_mark(seeds, 0, space.object_of(64 * first_block))
  claim every at, block in marks { is_spread(block, first_block + at, seeds, space) }
  claim result == ones(marks)

  var words = 0, carry = u64(begins_marked)
  for index, edit block in marks {
    invariant every at in 0..index { is_spread(marks[at], first_block + at, seeds, space) }
    invariant every at in index..marks.size { marks[at] == seeds[first_block + at] }

    // The carry says whether an object that runs on into this block is marked.
    invariant space.is_start(64 * (first_block + index))
      or (carry == 1) == has_mark(seeds, 0, space.object_of(64 * (first_block + index)))

    starts = space.starts_in(first_block + index)
    proof block_spreads(seeds, first_block + index, carry, starts, space)
    block = bits.spread(block | carry, starts & ~block)
    carry = block >> 63
    words += block.count_ones()
  }

  words
}
