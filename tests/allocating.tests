import compactor { ObjectHeap, OutOfMemory, Report }

// Returns a full heap of 100 words, in which every other object of 5 words is held.
fn fragmented_heap() -> ObjectHeap {
  var heap = ObjectHeap(100)
  for _ in 0..10 {
    _ = heap.allocate(5)
    _ = heap.hold(heap.allocate(5))
  }

  heap
}

test "a request that fits in no hole is met by compacting" {
  var heap = fragmented_heap()
  expect heap.collections == 0 and heap.last_report is none
  expect heap.allocate(50).address == 50
  expect heap.collections == 1 and heap.total_bytes_moved == 400
  expect heap.last_report == Report {
    bytes_moved: 400,
    live_words: 50,
    reclaimed_words: 50,
    prefix_words: 0,
    dead_words: 0,
  }
}

test "a request for one word more than compacting would free is refused" {
  var heap = fragmented_heap()
  expect heap.allocate(51) fails OutOfMemory { requested: 51, available: 50 }
}

test "a refused request changes nothing, so references stay good" {
  var heap = ObjectHeap(10)
  unheld = heap.allocate(4)
  heap.write_number(unheld, 3, 7)
  _ = heap.hold(heap.allocate(4))
  expect heap.allocate(7) fails OutOfMemory { requested: 7, available: 6 }
  expect heap.used() == 8 and heap.collections == 0
  expect heap.read_number(unheld, 3) == 7
}
