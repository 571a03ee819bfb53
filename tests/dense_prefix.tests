import compactor { ObjectHeap, OutOfMemory, Ref, Report, Root }
import ./helpers { failure_text, target_of }

// Returns a full heap with an object for each number. It's held if the number is positive, and is
// garbage of that many words if it's negative.
fn heap_of(layout: [Int], allowance: Size) -> ObjectHeap {
  var heap = ObjectHeap(layout.sum(size => size.abs()), allowance)
  for size in layout {
    object = heap.allocate(size.abs())
    if size > 0 { _ = heap.hold(object) }
  }

  heap
}

// Returns the size of the prefix that a collection skips, and the dead words in it.
fn skipped(layout: [Int], allowance: Size) -> (Int, Int) {
  var heap = heap_of(layout, allowance)
  report = heap.collect()
  (report.prefix_words, report.dead_words)
}

test skipped {
  // The allowance is exact.
  [10, -2, 100, -3, 100], 0 => (10, 0)
  [10, -2, 100, -3, 100], 1 => (10, 0)
  [10, -2, 100, -3, 100], 2 => (112, 2)
  [10, -2, 100, -3, 100], 4 => (112, 2)
  [10, -2, 100, -3, 100], 5 => (215, 5)
  // Seven words in eight is nearly full, and less isn't.
  [-2, 14], 99              => (16, 2)
  [-2, 13], 99              => (0, 0)
  // A full bottom doesn't excuse a sparse part above it, but a full part above it does.
  [1000, -10, 1], 99        => (1000, 0)
  [-10, 1, -1, 1000], 99    => (1012, 11)
  // Garbage at the top is free to reclaim.
  [1000, -1], 99            => (1000, 0)
  [-5], 99                  => (0, 0)
}

test "only what's above the prefix is moved, and a full compaction closes the rest" {
  var heap = heap_of([-1, 100, -50, 10], 1)
  expect heap.collect() == Report {
    bytes_moved: 80,
    live_words: 110,
    reclaimed_words: 50,
    prefix_words: 101,
    dead_words: 1,
  }

  expect heap.collect(allowance: 0) == Report {
    bytes_moved: 880,
    live_words: 110,
    reclaimed_words: 1,
    prefix_words: 0,
    dead_words: 0,
  }

  expect heap.collect().bytes_moved == 0 and heap.allowance == 1
}

test "references out of the prefix are updated, and those of its dead objects are dropped" {
  var heap = ObjectHeap(500, allowance: 1)
  dead = heap.allocate(1)
  dense = heap.allocate(100)
  _ = heap.allocate(300)
  mover = heap.allocate(3)
  heap.write_ref(dead, 0, heap.allocate(1))
  heap.write_ref(dense, 0, heap.interior(mover, 2))
  heap.write_ref(mover, 2, heap.interior(dense, 70))
  root = heap.hold(dense)
  expect heap.collect().dead_words == 1

  moved = target_of(heap, heap.get(root), 0)
  expect moved.address == 103 and heap.read_ref(moved, 0)?.address == 71

  // The only way to a dead object is to misuse a reference from another heap.
  var other = ObjectHeap(1)
  other.collect()
  expect heap.read_ref(other.allocate(1), 0) is none
}

test "every hole in a prefix is left, and loses its references, however far apart they are" {
  gap = each(7, 64, 4095, 4096, 4097)
  var heap = ObjectHeap(3 * gap + 200, allowance: 3)
  var holes = List<Ref>(), roots = List<Root>()
  for _ in 0..3 {
    holes.push(heap.allocate(1))
    roots.push(heap.hold(heap.allocate(gap)))
  }

  _ = heap.allocate(100)
  mover = heap.allocate(1)
  garbage = heap.allocate(90)
  for hole in holes { heap.write_ref(hole, 0, heap.interior(garbage, 89)) }
  for root in roots { heap.write_ref(heap.get(root), 0, mover) }

  report = heap.collect()
  expect report.prefix_words == 3 * (gap + 1) and report.dead_words == 3 and report.bytes_moved == 8
  for index, root in roots {
    expect heap.get(root).address == holes[index].address + 1
    expect heap.read_ref(heap.get(root), 0)?.address == report.prefix_words
  }

  // A Ref from another heap can reach the dead.
  var other = ObjectHeap(heap.capacity())
  other.collect()
  whole = other.allocate(heap.used())
  for hole in holes {
    expect heap.read_ref(other.interior(whole, hole.address), 0) is none
  }
}

test "the allowance never costs a request its room" {
  var heap = heap_of([-4, 100, -6], 99)
  expect heap.allocate(11) fails OutOfMemory { requested: 11, available: 10 }
  size = each(1..=10)
  expect heap.size_of(heap.allocate(size)) == size
}

test "a large allowance doesn't make every small request collect" {
  var heap = heap_of([-100, 1000, -1], 100)
  for _ in 0..100 { _ = heap.allocate(1) }
  expect heap.collections == 1
}

test "with no limit on the allowance, a collection still leaves only what's nearly full" {
  var heap = ObjectHeap(20, allowance: Size.largest())
  _ = heap.allocate(2)
  stays = heap.hold(heap.allocate(14))
  _ = heap.allocate(3)
  moves = heap.hold(heap.allocate(1))

  expect heap.collect() == Report {
    bytes_moved: 8,
    live_words: 15,
    reclaimed_words: 3,
    prefix_words: 16,
    dead_words: 2,
  }

  expect heap.get(stays).address == 2 and heap.get(moves).address == 16
  expect failure_text(() => heap.allocate(6)) == "can't allocate 6 words, as there's room for 5"
}

test "an allowance that's given to a collection is for that one alone" {
  var heap = heap_of([-1, 7], 0)
  report = heap.collect(allowance: 1)
  expect report.bytes_moved == 0 and report.prefix_words == 8 and report.dead_words == 1

  plain = heap.collect()
  expect plain.bytes_moved == 56 and plain.dead_words == 0
}

// Returns where a request's object goes, the bytes that are moved for it and the words left dead.
fn requested(layout: [Int], allowance: Size, size: Int) -> (Int, Int, Int) {
  var heap = heap_of(layout, allowance)
  object = heap.allocate(size)
  report = heap.last_report else panic("it didn't collect")
  (object.address, report.bytes_moved, report.dead_words)
}

test "a request leaves dead at most half of the words that would be spare" {
  expect requested([-4, 28, -8], 10, 4) == (32, 0, 4)
  expect requested([-4, 28, -8], 10, 5) == (28, 224, 0)
}
