// How the regions' findings add up to those of the whole heap.
part of marking

spec fn findings_of(regions: [Tracer], marks: [u64]) -> Findings {
  Findings {
    low: 0,
    marks,
    addresses: regions.flat_map(region => region.inbox + region.outbox),
    groups: regions.flat_map(region => region.stack()),
  }
}

// Whether there's a tracer for each chunk of the marks.
spec fn are_regions(regions: [Tracer], blocks: Int, region_blocks: Int) -> Bool {
  region_blocks >= 1
    and (regions.size - 1) * region_blocks < blocks <= regions.size * region_blocks
    and every index, region in regions {
      region.low == 64 * (index * region_blocks) and region.high == region.low + 64 * region_blocks
    }
}

spec fn is_region_size(region_blocks: Size, blocks: Int) -> Bool {
  region_blocks.is_power_of_two()
    and region_blocks <= most_blocks
    and blocks <= most_regions * region_blocks
}

// Whether shifting an address gives the index of its region.
spec fn are_found_by(regions: [Tracer], shift: Int, top: Int) -> Bool {
  0 <= shift < 64 and every address in 0..top {
    index = address >> shift
    0 <= index < regions.size and regions[index].low <= address < regions[index].high
  }
}

spec fn is_below(findings: Findings, top: Int) -> Bool {
  (every address in findings.addresses { address < top })
    and every group in findings.groups { group.first < top }
}

spec fn part_of(marks: [u64], region: Tracer) -> [u64] {
  marks[
    min(region.low / 64, marks.size)..max(
      min(region.high / 64, marks.size),
      min(region.low / 64, marks.size),
    )
  ]
}

spec fn have_ranges_of(regions: [Tracer], others: [Tracer]) -> Bool {
  regions.size == others.size
    and every index, region in regions { region.has_range_of(others[index]) }
}

spec fn has_same_work(one: Findings, other: Findings) -> Bool {
  opaque
  one.low == other.low
    and one.marks == other.marks
    and is_permutation(one.addresses, other.addresses)
    and is_permutation(one.groups, other.groups)
}

// Whether every root has been found, and every reference that's being copied or is in a marked
// object has been seen.
spec fn is_complete(findings: Findings, space: Space, roots: RootSet) -> Bool {
  opaque
  every at in 0..space.top {
    (if roots.holds(at) { findings.has_found(space, space.object_of(at)) })
      and if space.is_reference(at)
          and (findings.is_marked(space.object_of(at)) or roots.copied.has(at)) {
            findings.has_seen(space, at)
          }
  }
}

spec fn is_on_course(findings: Findings, space: Space, roots: RootSet) -> Bool {
  findings.is_sound(space, roots) and is_complete(findings, space, roots)
}

proof fn roots_start_the_course(findings: Findings, space: Space, roots: RootSet) {
  require roots.are_below(space.top), findings.low == 0
  require every block in findings.marks { block == 0 }
  require tracing.adds_words(findings.groups, [], space, roots, roots.copied)
  require every address in findings.addresses { roots.holds(address) }
  require every address: Size {
    if roots.holds(address) { findings.addresses.has(address) }
  }

  claim is_on_course(findings, space, roots)
}

proof fn stays_complete(earlier: Findings, later: Findings, space: Space, roots: RootSet) {
  require space.has_no_dangling_reference(),
    is_complete(earlier, space, roots),
    later.follows(earlier, space, roots)
  claim is_complete(later, space, roots)
}

proof fn same_work_stays_on_course(
  earlier: Findings,
  later: Findings,
  space: Space,
  roots: RootSet,
) {
  require space.has_no_dangling_reference(),
    is_on_course(earlier, space, roots),
    has_same_work(later, earlier)
  claim is_on_course(later, space, roots)

  tracing.kept_work_follows(earlier, later, space, roots)
}

// With no work left, just the reachable objects have their first words marked.
proof fn course_ends_with_the_reachable(findings: Findings, space: Space, roots: RootSet) {
  require space.is_valid(), is_on_course(findings, space, roots), findings.low == 0
  require findings.addresses.is_empty(), findings.groups.is_empty()
  require findings.marks.size == space.top / 64 + 1
  claim marks_only_starts(findings.marks, space)
  claim every at in 0..space.top {
    findings.is_marked(space.object_of(at)) == is_reachable(space, roots, at)
  }

  reachability.closed_set_has_all(
    space,
    roots,
    range_list(0, space.top).map(at => findings.is_marked(at)),
  )
}

// The whole heap gains and loses just the work that one region does.
proof fn one_region_changes(regions: [Tracer], old_regions: [Tracer], index: Int, marks: [u64]) {
  require 0 <= index < regions.size,
    regions.size == old_regions.size,
    identical(regions, old_regions.with_item_at(index, regions[index]))

  spec now = regions[index]
  spec was = old_regions[index]
  spec later = findings_of(regions, marks)
  spec earlier = findings_of(old_regions, marks)
  claim is_permutation(
    later.addresses + was.inbox + was.outbox,
    earlier.addresses + now.inbox + now.outbox,
  )
  claim is_permutation(later.groups + was.stack(), earlier.groups + now.stack())
  claim if now.has_addresses_of(was) { later.addresses == earlier.addresses }
  claim if now.stack() == was.stack() { later.groups == earlier.groups }

  prove identical(regions, old_regions[..index] + [now] + old_regions[index + 1..])
  prove identical(old_regions, old_regions[..index] + [was] + old_regions[index + 1..])
}

// A region's marks are those of the whole heap, within its range.
proof fn part_has_marks(regions: [Tracer], marks: [u64], region_blocks: Int, index: Int) {
  require are_regions(regions, marks.size, region_blocks), 0 <= index < regions.size

  spec region = regions[index]
  claim region.low % 64 == 0 and region.low < 64 * marks.size
  claim min(region.high, 64 * marks.size) == region.low + 64 * part_of(marks, region).size
  claim every at: Int {
    has_mark(part_of(marks, region), region.low, at)
      == (region.low <= at < region.high and has_mark(marks, 0, at))
  }
}

proof fn region_of_address(regions: [Tracer], blocks: Int, region_blocks: Int, address: Int) {
  require are_regions(regions, blocks, region_blocks), 0 <= address < 64 * blocks

  spec index = address / (64 * region_blocks)
  claim 0 <= index < regions.size and regions[index].low <= address < regions[index].high
}

proof fn shift_finds_region(regions: [Tracer], blocks: Int, region_blocks: Size, top: Int) {
  require are_regions(regions, blocks, region_blocks),
    is_region_size(region_blocks, blocks),
    top <= 64 * blocks

  spec shift = (region_blocks * 64).trailing_zeros()
  claim are_found_by(regions, shift, top)

  prove shift < 63 and 1 << shift == region_blocks * 64
}

proof fn work_is_in_heap(findings: Findings, space: Space, roots: RootSet) {
  require space.is_valid(), findings.is_sound(space, roots)
  claim is_below(findings, space.top)
}

// What a region has waiting, the whole heap has.
proof fn part_has_work(
  regions: [Tracer],
  marks: [u64],
  region_blocks: Int,
  index: Int,
  space: Space,
) {
  require are_regions(regions, marks.size, region_blocks), 0 <= index < regions.size

  spec whole = findings_of(regions, marks)
  spec own = regions[index].findings(part_of(marks, regions[index]), [])
  claim every address in own.addresses { whole.addresses.has(address) }
  claim every group in own.groups { whole.groups.has(group) }
  claim every object: Int {
    if own.has_found(space, object) { whole.has_found(space, object) }
  }

  claim every field: Int {
    if has_field(own.groups, field) { has_field(whole.groups, field) }
  }

  part_has_marks(regions, marks, region_blocks, index)
}

proof fn regions_can_trace(
  regions: [Tracer],
  marks: [u64],
  region_blocks: Int,
  space: Space,
  roots: RootSet,
) {
  require are_regions(regions, marks.size, region_blocks), space.top <= 64 * marks.size
  require findings_of(regions, marks).is_sound(space, roots),
    every region in regions { region.outbox.is_empty() and region.copied == roots.copied }
  claim every index, region in regions {
    region.can_trace(space, roots, part_of(marks, region), [])
  } by {
    part_has_work(regions, marks, region_blocks, index, space)
  }
}

// If each region has traced its own part, the heap as a whole has been traced.
proof fn regions_add_up(
  regions: [Tracer],
  marks: [u64],
  old_regions: [Tracer],
  old_marks: [u64],
  region_blocks: Int,
  space: Space,
  roots: RootSet,
) {
  require are_regions(regions, marks.size, region_blocks),
    are_regions(old_regions, marks.size, region_blocks)
  require findings_of(old_regions, old_marks).is_sound(space, roots)
  require regions.size == old_regions.size,
    old_marks.size == marks.size,
    space.top <= 64 * marks.size
  require every index, region in regions {
    region.has_traced(
      old_regions[index],
      space,
      roots,
      part_of(marks, region),
      part_of(old_marks, old_regions[index]),
    )
  }

  spec earlier = findings_of(old_regions, old_marks)
  spec later = findings_of(regions, marks)
  claim later.is_sound(space, roots) and later.follows(earlier, space, roots)

  prove every start in 0..64 * marks.size {
    (if earlier.is_marked(start) and start < space.top { later.is_marked(start) })
      and if later.is_marked(start) { space.is_start(start) and is_reachable(space, roots, start) }
  } by {
    region_of_address(regions, marks.size, region_blocks, start)
  }

  prove later.is_sound(space, roots)
  prove every index, was in old_regions {
    (every address in was.inbox + was.outbox {
      if address < space.top { later.has_found(space, space.object_of(address)) }
    })
      and every field in 0..space.top {
        if space.is_reference(field) and has_field(was.stack(), field) {
          later.has_seen(space, field)
        }
      }
  } by {
    part_has_work(regions, marks, region_blocks, index, space)
    prove every address in was.inbox + was.outbox {
      was.findings(part_of(old_marks, was), []).has_found(space, space.object_of(address))
    }
  }

  prove every address in earlier.addresses {
    if address < space.top { later.has_found(space, space.object_of(address)) }
  }

  prove every group in earlier.groups {
    every field in 0..space.top {
      if space.is_reference(field) and group.has(field) { later.has_seen(space, field) }
    }
  }

  prove every field in 0..space.top {
    object = space.object_of(field)
    is_new = later.is_marked(object) and not earlier.is_marked(object)
    if space.is_reference(field) and is_new and not roots.copied.has(field) {
      later.has_seen(space, field)
    }
  } by {
    spec index = space.object_of(field) / (64 * region_blocks)
    part_has_marks(old_regions, old_marks, region_blocks, index)
    part_has_work(regions, marks, region_blocks, index, space)
  }
}

spec fn marks_only_starts(marks: [u64], space: Space) -> Bool {
  every at in 0..64 * marks.size {
    if has_mark(marks, 0, at) { space.is_start(at) and at < space.top }
  }
}

// Whether a block has a bit for each word whose object's first word is marked in `seeds`.
spec fn is_spread(block: u64, index: Int, seeds: [u64], space: Space) -> Bool {
  opaque
  every at in 0..64 {
    bits.has(block, at) == has_mark(seeds, 0, space.object_of(64 * index + at))
  }
}

// One block is spread rightly, if it's told about the object that has its first word or the word
// before.
proof fn block_spreads(seeds: [u64], index: Int, carry: u64, starts: u64, space: Space) {
  require 0 <= index < seeds.size, marks_only_starts(seeds, space), space.is_start(0), carry <= 1
  require every at in 0..64 { bits.has(starts, at) == space.is_start(64 * index + at) }
  require space.is_start(64 * index)
    or (carry == 1) == has_mark(seeds, 0, space.object_of(64 * index))

  spec block = bits.spread(seeds[index] | carry, starts & ~seeds[index])
  claim is_spread(block, index, seeds, space)

  prove every at in 0..64 {
    bits.has(block, at)
      == if bits.has(starts, at) {
        bits.has(seeds[index], at)
      } else if at == 0 {
        carry == 1
      } else {
        bits.has(block, at - 1)
      }
  }
}

// The totals of a list's chunks add up to the list's own.
proof fn chunks_add_up(marks: [u64], totals: [Int], size: Int) {
  require size >= 1, (totals.size - 1) * size < marks.size
  require every index, total in totals {
    total == ones(marks[index * size..min(index * size + size, marks.size)])
  }

  claim totals.sum() == ones(marks[..min(totals.size * size, marks.size)])

  if totals.size > 0 { chunks_add_up(marks, totals[..totals.size - 1], size) }
}
