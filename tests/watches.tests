import compactor { ObjectHeap, OutOfMemory }

test "notices are in order of collection, then of allocation, and then of watching" {
  var heap = ObjectHeap(100)
  first = heap.allocate(3)
  second = heap.allocate(3)
  third = heap.allocate(3)
  root = heap.hold(first)
  heap.watch(third, 30)
  heap.watch(heap.interior(second, 2), 21)
  heap.watch(second, 20)
  heap.watch(first, 10)

  expect heap.collect().notices_queued == 3
  heap.release(root)
  expect heap.collect().notices_queued == 1
  expect heap.take_notices() == [21, 20, 30, 10]
  expect heap.take_notices().is_empty()
}

test "a watch that has ended can't be cancelled, or be mistaken for a later one" {
  var heap = ObjectHeap(100)
  object = heap.allocate(1)
  first = heap.watch(object, 1)
  heap.cancel(first)
  second = heap.watch(object, 2)
  expect heap.cancel(first) fails :ended_watch

  heap.collect()
  expect heap.cancel(second) fails :ended_watch
  expect heap.watch(object, 3) fails :stale_reference
  expect heap.take_notices() == [2]
}

test "a watch follows its object, and can be cancelled after it has moved" {
  var heap = ObjectHeap(300)
  _ = heap.allocate(each(1, 64, 100))
  object = heap.allocate(100)
  root = heap.hold(object)
  cancelled = heap.watch(object, 1)
  heap.watch(heap.interior(object, 99), 2)
  expect heap.collect().notices_queued == 0

  // This takes the place of the watched word, and dies at once.
  _ = heap.allocate(100)
  expect heap.collect().notices_queued == 0

  heap.cancel(cancelled)
  expect heap.cancel(cancelled) fails :ended_watch
  heap.release(root)
  expect heap.collect().notices_queued == 1 and heap.take_notices() == [2]
}

test "watches and notices take none of the capacity, and tags may repeat" {
  tag = each(0, u64.max_value())
  var heap = ObjectHeap(1)
  for _ in 0..3 {
    object = heap.allocate(1)
    for _ in 0..100 { heap.watch(object, tag) }
  }

  expect heap.used() == 1 and heap.take_notices() == List.filled(200, tag)
}

test "a refusal queues no notice, so a program that frees room on one has to collect" {
  var heap = ObjectHeap(10)
  heap.watch(heap.allocate(1), 7)
  buffer = heap.hold(heap.allocate(8))
  for _ in 0..3 {
    expect heap.allocate(5) fails OutOfMemory { requested: 5, available: 2 }
    expect heap.take_notices().is_empty()
  }

  expect heap.collect().bytes_moved == 64 and heap.take_notices() == [7]
  heap.release(buffer)
  expect heap.allocate(5).address == 0
}

test "recovering from a refusal takes another round if what's released is watched too" {
  var heap = ObjectHeap(10)
  heap.watch(heap.allocate(1), 7)
  first = heap.hold(heap.allocate(4))
  second = heap.hold(heap.allocate(5))
  heap.watch(heap.get(first), 8)

  expect heap.allocate(6) fails OutOfMemory { requested: 6, available: 1 }
  expect heap.collect().bytes_moved == 72 and heap.take_notices() == [7]
  heap.release(first)

  expect heap.allocate(6) fails OutOfMemory { requested: 6, available: 5 }
  expect heap.collect().bytes_moved == 40 and heap.take_notices() == [8]
  heap.release(second)

  expect heap.allocate(6).address == 0
}
