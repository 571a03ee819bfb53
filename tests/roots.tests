import compactor { ObjectHeap }

test "a root holds the reference that it was last given" {
  var heap = ObjectHeap(8)
  first = heap.allocate(4)
  inside_second = heap.interior(heap.allocate(4), 3)
  root = heap.hold(first)
  other = heap.hold(first)
  heap.set(root, inside_second)
  expect heap.get(root) == inside_second and heap.get(other) == first
}

test "a released root isn't mistaken for the one that takes its place" {
  var heap = ObjectHeap(8)
  first = heap.allocate(4)
  second = heap.allocate(4)
  released = heap.hold(first)
  heap.release(released)
  successor = heap.hold(second)

  expect heap.get(released) fails :released_root
  expect heap.set(released, first) fails :released_root
  expect heap.release(released) fails :released_root
  expect heap.get(successor) == second
}
