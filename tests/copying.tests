import compactor { ObjectHeap, OutOfMemory, Ref, Report }
import sim
import tasks
import ./helpers { target_of }

fn allocate_numbers(edit heap: ObjectHeap, numbers: [u64]) -> Ref {
  object = heap.allocate(numbers.size)
  for offset, number in numbers { heap.write_number(object, offset, number) }
  object
}

fn expect_numbers(heap: ObjectHeap, object: Ref, numbers: [u64]) {
  expect heap.size_of(object) == numbers.size
  for offset, number in numbers { expect heap.read_number(object, offset) == number }
}

test "a copy starts from the original's first word, and is independent of it" {
  var heap = ObjectHeap(100)
  original = allocate_numbers(edit heap, [10, 20, 30])
  twin = heap.copy_object(heap.interior(original, 2))
  expect twin.address == 3 and heap.offset_of(twin) == 0
  expect_numbers(heap, twin, [10, 20, 30])

  heap.write_number(twin, 0, 99)
  heap.write_number(original, 1, 77)
  expect_numbers(heap, original, [10, 77, 30])
  expect_numbers(heap, twin, [99, 20, 30])
  expect heap.used() == 6 and heap.collections == 0
}

test "each word keeps its kind, and a larger copy ends in zeros" {
  var heap = ObjectHeap(100)
  kept = heap.allocate(4)
  dropped = heap.allocate(2)
  original = heap.allocate(3)
  heap.write_ref(original, 0, heap.interior(kept, 2))
  heap.write_weak_ref(original, 1, heap.interior(dropped, 1))
  heap.write_number(original, 2, u64.max_value())

  twin = heap.copy_object(original, size: 5)
  expect twin.address == 9
  expect not heap.is_weak(twin, 0) and heap.read_ref(twin, 0)?.address == 2
  expect heap.is_weak(twin, 1) and heap.read_ref(twin, 1)?.address == 5
  expect heap.read_number(twin, 2) == u64.max_value()
  expect heap.read_number(twin, 3) == 0 and heap.read_number(twin, 4) == 0

  _ = heap.hold(twin)
  report = heap.collect()
  expect report.bytes_moved == 40 and report.live_words == 9 and report.reclaimed_words == 5
  expect report.weak_refs_cleared == 1
}

test "a smaller copy takes only the words that fit" {
  var heap = ObjectHeap(100)
  target = heap.allocate(2)
  original = allocate_numbers(edit heap, [1, 2, 3, 0])
  heap.write_ref(original, 3, target)

  twin = heap.copy_object(heap.interior(original, 3), size: 2)
  expect twin.address == 6
  expect_numbers(heap, twin, [1, 2])
  expect heap.read_number(twin, 2) fails :outside_object

  _ = heap.hold(twin)
  report = heap.collect()
  expect report.bytes_moved == 16 and report.live_words == 2 and report.reclaimed_words == 6
}

test "a reference into the original still points there" {
  var heap = ObjectHeap(100)
  original = heap.allocate(2)
  heap.write_ref(original, 0, heap.interior(original, 1))
  twin = heap.copy_object(original)
  expect twin.address == 2 and heap.read_ref(twin, 0)?.address == 1

  _ = heap.hold(twin)
  report = heap.collect()
  expect report.bytes_moved == 0 and report.live_words == 4
}

test "a watch stays with the original" {
  var heap = ObjectHeap(100)
  original = heap.allocate(2)
  heap.watch(original, 7)
  root = heap.hold(heap.copy_object(original))
  report = heap.collect()
  expect report.bytes_moved == 16 and report.notices_queued == 1 and heap.take_notices() == [7]

  heap.release(root)
  expect heap.collect().notices_queued == 0
}

test "a copy that's refused leaves its Ref good" {
  var heap = ObjectHeap(10)
  original = heap.allocate(4)
  _ = heap.hold(original)
  requested = each(7, Int.max_value())
  expect heap.copy_object(original, size: requested) fails OutOfMemory { requested, available: 6 }
  expect heap.copy_object(original, size: 6).address == 4 and heap.collections == 0
}

test "a stale Ref is refused as stale, whatever the size" {
  var heap = ObjectHeap(100)
  stale = heap.allocate(1)
  _ = heap.hold(stale)
  heap.collect()
  expect heap.copy_object(stale) fails :stale_reference
  expect heap.copy_object(stale, size: each(200, 1, 0, -1)) fails :stale_reference
  expect heap.used() == 1 and heap.collections == 1
}

test "a size of less than one word is a panic" {
  sim.allow_panics(1)
  size = each(0, -1)
  expect tasks.isolated(() => {
    var heap = ObjectHeap(100)
    heap.copy_object(heap.allocate(1), size).address
  }) fails tasks.StopReport { .. }
}

test "a copy that collects follows the original and its targets" {
  var heap = ObjectHeap(12)
  dropped = heap.allocate(5)
  target = heap.allocate(2)
  original = allocate_numbers(edit heap, [6, 0, 0, 0])
  heap.write_ref(original, 1, heap.interior(target, 1))
  heap.write_weak_ref(original, 2, target)
  heap.write_weak_ref(original, 3, dropped)
  root = heap.hold(original)

  twin = heap.copy_object(original)
  expect twin.address == 6 and heap.collections == 1 and heap.last_report?.weak_refs_cleared == 1
  for object in [heap.get(root), twin] {
    expect heap.read_number(object, 0) == 6 and heap.read_number(object, 3) == 0
    expect not heap.is_weak(object, 1) and heap.read_ref(object, 1)?.address == 1
    expect heap.is_weak(object, 2) and heap.read_ref(object, 2)?.address == 0
  }
}

test "a copy can take the place of an original that nothing holds" {
  var heap = ObjectHeap(10)
  original = allocate_numbers(edit heap, [1, 2, 3, 4, 5, 0])
  heap.write_weak_ref(original, 5, original)
  heap.watch(original, 7)

  twin = heap.copy_object(original, size: 10)
  expect twin.address == 0 and heap.take_notices() == [7]
  expect_numbers(heap, twin, [1, 2, 3, 4, 5, 0, 0, 0, 0, 0])
}

test "freeing an original that's low down moves the survivors above it" {
  var heap = ObjectHeap(12)
  original = allocate_numbers(edit heap, [5, 6])
  _ = heap.hold(heap.allocate(8))
  _ = heap.allocate(2)

  twin = heap.copy_object(original)
  report = heap.last_report else panic("it didn't collect")
  expect report.bytes_moved == 64 and report.live_words == 8
  expect report.reclaimed_words == 4 and report.dead_words == 0 and twin.address == 8
  expect_numbers(heap, twin, [5, 6])
}

test "a copy needs room for what its own references lead to, and for no more" {
  var heap = ObjectHeap(10)
  cut_off = heap.allocate(4)
  target = allocate_numbers(edit heap, [8, 9])
  original = heap.allocate(4)
  heap.write_ref(original, 0, target)
  heap.write_ref(original, 3, cut_off)
  expect heap.copy_object(original, size: 5) fails OutOfMemory { requested: 5, available: 4 }

  twin = heap.copy_object(original, size: 3)
  expect twin.address == 2 and heap.last_report?.live_words == 2
  expect_numbers(heap, target_of(heap, twin, 0), [8, 9])
}

test "a dead original's copy follows its references to the held and the unheld" {
  var heap = ObjectHeap(14)
  _ = heap.allocate(2)
  held = heap.allocate(2)
  near = heap.allocate(3)
  far = heap.allocate(2)
  original = heap.allocate(4)
  dropped = heap.allocate(1)
  _ = heap.hold(held)
  heap.write_ref(near, 0, heap.interior(far, 1))
  heap.write_ref(original, 0, heap.interior(held, 1))
  heap.write_ref(original, 1, heap.interior(near, 2))
  heap.write_weak_ref(original, 2, far)
  heap.write_weak_ref(original, 3, dropped)

  twin = heap.copy_object(original)
  report = heap.last_report else panic("it didn't collect")
  expect report.bytes_moved == 56 and report.live_words == 7 and report.reclaimed_words == 7
  expect twin.address == 7
  expect heap.read_ref(twin, 0)?.address == 1 and heap.read_ref(twin, 1)?.address == 4
  expect heap.is_weak(twin, 2) and heap.read_ref(twin, 2)?.address == 5
  expect heap.read_number(twin, 3) == 0
}

test "an original that survives keeps what the words beyond a smaller copy lead to" {
  size = each(1, 64, 100)
  var heap = ObjectHeap(500)
  _ = heap.allocate(100)
  original = heap.allocate(200)
  for offset in 1..200 { heap.write_ref(original, offset, heap.allocate(1)) }
  if each(false, true) { _ = heap.hold(original) } else { heap.write_ref(original, 0, original) }
  _ = heap.allocate(1)

  expect heap.copy_object(original, size).address == 399 and heap.last_report?.live_words == 399
}

test "what's available to a copy leaves out what it would keep alive" {
  var heap = ObjectHeap(10)
  target = heap.allocate(7)
  original = heap.allocate(3)
  heap.write_ref(original, 2, target)
  expect heap.copy_object(original, size: 9) fails OutOfMemory { requested: 9, available: 3 }

  if each(false, true) {
    twin = heap.copy_object(original, size: 3)
    expect twin.address == 7 and heap.read_ref(twin, 2)?.address == 0
  } else {
    expect heap.allocate(10).address == 0
  }
}

test "a refused copy succeeds at the size that was available, and may at a larger one" {
  var heap = ObjectHeap(10)
  original = heap.allocate(6)
  heap.write_ref(original, 5, original)
  expect heap.copy_object(original) fails OutOfMemory { requested: 6, available: 4 }

  if each(false, true) {
    expect heap.copy_object(original, size: 4).address == 6 and heap.collections == 0
  } else {
    expect heap.copy_object(original, size: 5).address == 0
  }
}

test "a copy keeps nothing alive once the call is over" {
  var heap = ObjectHeap(4)
  original = heap.allocate(2)
  heap.write_ref(original, 0, original)
  _ = heap.allocate(1)
  if each(false, true) {
    expect heap.copy_object(original, size: 3) fails OutOfMemory { requested: 3, available: 2 }
  } else {
    expect heap.copy_object(original).address == 2
  }

  expect heap.collect().live_words == 0
}

test "a copy's weak reference to the dead in a skipped prefix is cleared" {
  var heap = ObjectHeap(40, allowance: 4)
  original = heap.allocate(16)
  dropped = heap.allocate(1)
  _ = heap.hold(heap.allocate(16))
  _ = heap.allocate(7)
  _ = heap.hold(original)
  heap.write_weak_ref(original, 0, dropped)

  twin = heap.copy_object(original, size: 1)
  expect twin.address == 33 and heap.last_report?.dead_words == 1
  expect_numbers(heap, twin, [0])
}

test "an original that's left in a skipped prefix dies, and its copy is still made" {
  var heap = ObjectHeap(24, allowance: 2)
  original = allocate_numbers(edit heap, [5, 0])
  _ = heap.hold(heap.allocate(14))
  _ = heap.allocate(8)
  heap.write_weak_ref(original, 1, original)
  heap.watch(original, 7)

  twin = heap.copy_object(original)
  expect heap.last_report == Report {
    bytes_moved: 0,
    live_words: 14,
    reclaimed_words: 8,
    prefix_words: 16,
    dead_words: 2,
    weak_refs_cleared: 0,
    notices_queued: 1,
  }

  expect twin.address == 16 and heap.take_notices() == [7]
  expect_numbers(heap, twin, [5, 0])
}

test "a refused copy leaves a dead original's weak references and watches alone" {
  var heap = ObjectHeap(10)
  target = heap.allocate(6)
  original = heap.allocate(4)
  heap.write_ref(original, 0, target)
  heap.write_weak_ref(original, 1, original)
  watch = heap.watch(original, 7)

  expect heap.copy_object(original, size: 5) fails OutOfMemory { requested: 5, available: 4 }
  expect heap.take_notices().is_empty()
  expect heap.is_weak(original, 1) and target_of(heap, original, 1).address == 6
  heap.cancel(watch)
}

// Of every three words, the first is an ordinary reference, and the second a weak one.
fn allocate_mixed(edit heap: ObjectHeap, size: Int, target: Ref) -> Ref {
  object = heap.allocate(size)
  for offset in 0..size {
    match offset % 3 {
      0 => heap.write_ref(object, offset, target)
      1 => heap.write_weak_ref(object, offset, target)
      else => heap.write_number(object, offset, u64(offset))
    }
  }

  object
}

test "a copy takes none of a neighbor's references, wherever the edges of the blocks fall" {
  gap = each(1, 63, 64)
  original_size = each(1, 63, 64, 65, 129)
  size = each(1, 64, 65, 130)
  var heap = ObjectHeap(1000)
  target = heap.allocate(gap)
  original = allocate_mixed(edit heap, original_size, target)
  _ = allocate_mixed(edit heap, 66, target)
  if each(false, true) { _ = heap.hold(original) }
  if each(false, true) { _ = heap.allocate(heap.capacity() - heap.used()) }

  twin = heap.copy_object(original, size)
  for offset in 0..size {
    is_taken = offset < original_size
    expect heap.is_weak(twin, offset) == (is_taken and offset % 3 == 1)
    if is_taken and offset % 3 != 2 {
      expect heap.read_ref(twin, offset)?.address == 0
    } else {
      expect heap.read_number(twin, offset) == if is_taken { u64(offset) } else { 0 }
    }
  }

  next = heap.allocate(70)
  expect_numbers(heap, next, List.filled(70, u64(0)))
}
