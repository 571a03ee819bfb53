// A heap that's small enough to compare with the model is collected as one piece. These tests cut
// it up as a large one would be.
import ./tests/agreement {
  Steps, Words, expect_agreement, expect_agreement_over_long_run, expect_agreement_when_crowded,
}

fn finely_shared(capacity: Size, allowance: Size, scale: Size) -> ObjectHeap {
  sharing = Sharing {
    region_blocks: scale,
    backlog: scale * scale,
    outbox: scale,
    chunk_blocks: scale,
  }

  ObjectHeap { ..ObjectHeap(capacity, allowance), sharing }
}

test "shared work agrees with the model" (capacity: Words, allowance: Words, steps: Steps) {
  expect_agreement(finely_shared(capacity, allowance, 1), steps)
}

test "shared work agrees with the model over a long run" {
  set_time_limit(120s)
  seed = each(0..2)
  heap = finely_shared(each(333, 1024, 3000), each(0, 1000), each(1, 2, 4))
  expect_agreement_over_long_run(heap, seed, each(20, 150))
}

test "shared work agrees with the model in a crowded heap" {
  set_time_limit(120s)
  seed = each(0..3)
  heap = finely_shared(each(2048, 5000), each(0, 100), each(1, 2, 8))
  expect_agreement_when_crowded(heap, seed, each(12, 150))
}
