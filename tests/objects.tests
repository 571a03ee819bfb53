import compactor { ObjectHeap, OutOfMemory }
import ./helpers { failure_text }

test "objects take exactly the words that were asked for, and start as zeros" {
  var heap = ObjectHeap(10)
  first = heap.allocate(3)
  second = heap.allocate(7)
  expect first.address == 0 and second.address == 3
  expect heap.used() == 10 and heap.capacity() == 10
  for offset in 0..7 {
    expect heap.read_number(second, offset) == 0 and heap.read_ref(second, offset) is none
  }
}

test "a request larger than the heap is refused" {
  capacity = each(0, 1, 64)
  requested = each(capacity + 1, Int.max_value())
  var heap = ObjectHeap(capacity)
  expect heap.allocate(requested) fails OutOfMemory { requested, available: capacity }
}

test "a word holds a number or a reference, whichever was written last" {
  var heap = ObjectHeap(4)
  object = heap.allocate(2)
  heap.write_ref(object, 1, object)
  expect heap.read_ref(object, 1) == object
  expect heap.read_number(object, 1) fails :not_a_number

  heap.write_number(object, 1, u64.max_value())
  expect heap.read_number(object, 1) == u64.max_value() and heap.read_ref(object, 1) is none
}

test "an interior reference reaches all of its object" {
  var heap = ObjectHeap(300)
  _ = heap.allocate(5)
  object = heap.allocate(200)
  middle = heap.interior(object, 100)
  expect heap.offset_of(middle) == 100 and heap.size_of(middle) == 200
  expect heap.interior(middle, -100) == object

  heap.write_number(middle, 99, 42)
  expect heap.read_number(object, 199) == 42
}

test "an offset can't reach a neighbor" {
  var heap = ObjectHeap(9)
  _ = heap.allocate(3)
  middle = heap.interior(heap.allocate(3), 1)
  _ = heap.allocate(3)
  offset = each(-2, 2, Int.min_value(), Int.max_value())
  expect heap.interior(middle, offset) fails :outside_object
  expect heap.read_number(middle, offset) fails :outside_object
  expect heap.read_ref(middle, offset) fails :outside_object
  expect heap.write_number(middle, offset, 1) fails :outside_object
  expect heap.write_ref(middle, offset, middle) fails :outside_object
}

test "a reference from another heap can't point at free space" {
  var heap = ObjectHeap(9), other = ObjectHeap(9)
  object = heap.allocate(3)
  foreign = other.interior(other.allocate(9), 3)
  expect heap.write_ref(object, 0, foreign) fails :stale_reference
}

test "a bad offset is reported before a stale target, and a stale Ref before a released root" {
  var heap = ObjectHeap(10)
  stale = heap.allocate(2)
  root = heap.hold(stale)
  released = heap.hold(stale)
  heap.release(released)
  heap.collect()
  object = heap.get(root)

  expect heap.write_ref(object, 2, stale) fails :outside_object
  expect heap.write_weak_ref(object, 2, stale) fails :outside_object
  expect failure_text(() => heap.write_ref(object, 2, stale)) == "the offset is outside the object"

  expect heap.set(released, stale) fails :stale_reference
  expect failure_text(() => heap.set(released, stale))
    == "the reference is from before a collection, or from another heap"
}
