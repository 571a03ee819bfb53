import compactor { ObjectHeap, Report }
import ./helpers { target_of }

test "survivors slide down in allocation order, whatever order they were held in" {
  var heap = ObjectHeap(100)
  stays = heap.allocate(2)
  _ = heap.allocate(10)
  second = heap.allocate(3)
  _ = heap.allocate(20)
  third = heap.allocate(4)
  heap.write_number(second, 2, 22)
  heap.write_number(third, 0, 33)
  roots = [heap.hold(third), heap.hold(stays), heap.hold(second)]

  expect heap.collect() == Report {
    bytes_moved: 56,
    live_words: 9,
    reclaimed_words: 30,
    prefix_words: 2,
    dead_words: 0,
  }

  expect roots.map(root => heap.get(root).address) == [5, 0, 2]
  expect heap.read_number(heap.get(roots[2]), 2) == 22
  expect heap.read_number(heap.get(roots[0]), 0) == 33
  expect heap.used() == 9 and heap.collect().bytes_moved == 0
}

test "interior references keep their offsets, in roots and in objects" {
  gap = each(1, 63, 64, 65, 200)
  size = each(2, 64, 65, 300)
  var heap = ObjectHeap(1000)
  _ = heap.allocate(gap)
  first = heap.allocate(size)
  _ = heap.allocate(gap)
  second = heap.allocate(size)
  heap.write_ref(first, 0, heap.interior(second, size - 1))
  heap.write_ref(second, size - 1, heap.interior(first, 1))
  root = heap.hold(heap.interior(first, 1))
  heap.collect()

  inside_first = heap.get(root)
  expect heap.offset_of(inside_first) == 1 and heap.size_of(inside_first) == size
  inside_second = target_of(heap, inside_first, -1)
  expect inside_second.address == 2 * size - 1
  expect heap.offset_of(inside_second) == size - 1 and heap.size_of(inside_second) == size
  expect heap.read_ref(inside_second, 0) == inside_first
}

test "reclaimed words come back as zeros, with no trace of the old objects" {
  var heap = ObjectHeap(128)
  for _ in 0..64 {
    garbage = heap.allocate(2)
    heap.write_ref(garbage, 0, garbage)
    heap.write_number(garbage, 1, 9)
  }

  expect heap.collect().reclaimed_words == 128
  object = heap.allocate(128)
  for offset in 0..128 { expect heap.read_number(object, offset) == 0 }
}

test "a reference from before a collection is refused, even if its object didn't move" {
  var heap = ObjectHeap(4)
  stale = heap.allocate(4)
  root = heap.hold(stale)
  heap.collect()
  expect heap.read_number(stale, 0) fails :stale_reference
  expect heap.size_of(stale) fails :stale_reference
  expect heap.offset_of(stale) fails :stale_reference
  expect heap.write_ref(heap.get(root), 0, stale) fails :stale_reference
  expect heap.hold(stale) fails :stale_reference
  expect heap.set(root, stale) fails :stale_reference
}

test "an empty heap can be collected" {
  var heap = ObjectHeap(each(0, 64))
  expect heap.collect()
    == Report { bytes_moved: 0, live_words: 0, reclaimed_words: 0, prefix_words: 0, dead_words: 0 }
}

test "objects are zeros however many are made, and in a copy of the heap too" {
  size = each(1, 7, 600)
  var heap = ObjectHeap(2000)
  _ = heap.allocate(3)
  var twin = copy heap
  for _ in 0..5000 / size {
    object = twin.allocate(size)
    for offset in 0..size {
      expect twin.read_number(object, offset) == 0
      twin.write_ref(object, offset, object)
    }
  }

  expect twin.collections == 2 and heap.used() == 3
}

test "an offset can't reach a neighbor after a collection" {
  var heap = ObjectHeap(20)
  first = heap.hold(heap.allocate(2))
  last = heap.hold(heap.allocate(2))
  heap.collect()
  newer = heap.allocate(9)
  expect heap.read_number(heap.get(each(first, last)), 2) fails :outside_object
  expect heap.read_number(newer, -1) fails :outside_object
}
