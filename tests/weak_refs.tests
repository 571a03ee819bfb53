import compactor { ObjectHeap, OutOfMemory, Ref }
import ./helpers { target_of }

fn expect_cleared(heap: ObjectHeap, ref: Ref, offset: Int) {
  expect not heap.is_weak(ref, offset)
  expect heap.read_number(ref, offset) == 0 and heap.read_ref(ref, offset) is none
}

test "a weak reference follows a survivor, and is cleared if its target is dead" {
  var heap = ObjectHeap(100)
  _ = heap.allocate(5)
  holder = heap.allocate(2)
  kept = heap.allocate(4)
  dropped = heap.allocate(3)
  root = heap.hold(holder)
  _ = heap.hold(kept)
  heap.write_number(kept, 2, 42)
  heap.write_weak_ref(holder, 0, heap.interior(kept, 2))
  heap.write_weak_ref(holder, 1, heap.interior(dropped, 1))

  report = heap.collect()
  expect report.bytes_moved == 48 and report.live_words == 6 and report.reclaimed_words == 8
  expect report.weak_refs_cleared == 1 and report.notices_queued == 0

  moved = heap.get(root)
  target = target_of(heap, moved, 0)
  expect heap.is_weak(moved, 0) and target.address == 4 and heap.offset_of(target) == 2
  expect heap.read_number(target, 0) == 42
  expect heap.read_number(moved, 0) fails :not_a_number
  expect_cleared(heap, moved, 1)
}

test "a write replaces what the word held, weakness included" {
  var heap = ObjectHeap(100)
  holder = heap.allocate(2)
  dropped = heap.allocate(1)
  kept = heap.allocate(1)
  root = heap.hold(holder)
  heap.write_ref(holder, 0, dropped)
  heap.write_weak_ref(holder, 0, dropped)
  heap.write_weak_ref(holder, 1, kept)
  heap.write_ref(holder, 1, kept)

  report = heap.collect()
  expect report.bytes_moved == 8 and report.live_words == 3 and report.weak_refs_cleared == 1
  expect_cleared(heap, heap.get(root), 0)
  expect not heap.is_weak(heap.get(root), 1) and target_of(heap, heap.get(root), 1).address == 2
}

test "a number that replaces a weak reference is left alone, even if it's the same address" {
  var heap = ObjectHeap(100)
  holder = heap.allocate(1)
  dropped = heap.allocate(1)
  root = heap.hold(holder)
  heap.write_weak_ref(holder, 0, dropped)
  heap.write_number(holder, 0, u64(dropped.address))
  expect heap.collect().weak_refs_cleared == 0
  expect heap.read_number(heap.get(root), 0) == 1
}

test "a weak reference to address 0 isn't taken for a cleared one" {
  var heap = ObjectHeap(100)
  object = heap.allocate(1)
  root = heap.hold(object)
  heap.write_weak_ref(object, 0, object)
  expect heap.collect().weak_refs_cleared == 0
  expect heap.is_weak(heap.get(root), 0) and heap.read_ref(heap.get(root), 0) == heap.get(root)
}

test "an object in the skipped prefix is as dead as any other, and dies only once" {
  var heap = ObjectHeap(100, allowance: 4)
  holder = heap.allocate(16)
  dropped = heap.allocate(1)
  _ = heap.hold(heap.allocate(16))
  root = heap.hold(holder)
  heap.write_weak_ref(holder, 0, dropped)
  heap.write_weak_ref(dropped, 0, dropped)
  heap.watch(dropped, 7)

  report = heap.collect()
  expect report.bytes_moved == 0 and report.prefix_words == 33 and report.dead_words == 1
  expect report.weak_refs_cleared == 1 and report.notices_queued == 1
  expect_cleared(heap, heap.get(root), 0)
  expect heap.take_notices() == [7]

  full = heap.collect(allowance: 0)
  expect full.bytes_moved == 128 and full.weak_refs_cleared == 0 and full.notices_queued == 0
}

test "a request clears weak references and queues notices only if it's met" {
  var heap = ObjectHeap(10)
  holder = heap.allocate(2)
  dropped = heap.allocate(8)
  root = heap.hold(holder)
  heap.write_weak_ref(holder, 0, dropped)
  heap.watch(dropped, 9)

  expect heap.allocate(9) fails OutOfMemory { requested: 9, available: 8 }
  expect heap.read_ref(holder, 0) == dropped and heap.take_notices().is_empty()

  expect heap.allocate(8).address == 2 and heap.last_report?.weak_refs_cleared == 1
  expect_cleared(heap, heap.get(root), 0)
  expect heap.last_report?.notices_queued == 1 and heap.take_notices() == [9]
}

test "a target can be rescued until a collection finds it dead" {
  var heap = ObjectHeap(100)
  holder = heap.allocate(1)
  first = heap.allocate(2)
  second = heap.allocate(3)
  root = heap.hold(holder)
  heap.write_weak_ref(holder, 0, first)
  heap.write_ref(first, 0, second)
  heap.write_ref(second, 0, first)
  heap.watch(first, 1)
  heap.watch(second, 2)

  rescued = heap.hold(target_of(heap, holder, 0))
  report = heap.collect()
  expect report.live_words == 6 and report.weak_refs_cleared == 0 and report.notices_queued == 0

  heap.release(rescued)
  next = heap.collect()
  expect next.live_words == 1 and next.weak_refs_cleared == 1 and next.notices_queued == 2
  expect heap.take_notices() == [1, 2]
  expect_cleared(heap, heap.get(root), 0)
}

test "a new object has none of the weak references that were once in its place" {
  var heap = ObjectHeap(200)
  garbage = heap.allocate(each(1, 63, 64, 65))
  survivor = heap.allocate(70)
  heap.write_weak_ref(garbage, 0, survivor)
  for offset in 0..70 { heap.write_weak_ref(survivor, offset, survivor) }
  _ = heap.hold(survivor)
  expect heap.collect().weak_refs_cleared == 0

  object = heap.allocate(130)
  for offset in 0..130 { expect_cleared(heap, object, offset) }
}

test "the calls on weak references refuse stale Refs and bad offsets, and change nothing" {
  var heap = ObjectHeap(100)
  _ = heap.hold(heap.allocate(1))
  stale = heap.allocate(2)
  root = heap.hold(stale)
  neighbor = heap.hold(heap.allocate(1))
  heap.collect()
  object = heap.get(root)
  heap.write_ref(object, 0, object)

  offset = each(-1, 2, Int.min_value(), Int.max_value())
  expect heap.is_weak(object, offset) fails :outside_object
  expect heap.write_weak_ref(object, offset, object) fails :outside_object
  expect heap.is_weak(stale, 0) fails :stale_reference
  expect heap.write_weak_ref(stale, 0, object) fails :stale_reference
  expect heap.write_weak_ref(object, 0, stale) fails :stale_reference

  expect not heap.is_weak(object, 0) and heap.read_ref(object, 0) == object
  expect_cleared(heap, heap.get(neighbor), 0)
}
