// Fills a heap of 256 MiB, copies a large object in it, and checks the program's peak memory. A
// process has only one peak, so each run takes one case.
import compactor { ObjectHeap, Ref }
import random
import unix { Process }
import ./checking { check }

const capacity = 33_554_432
const mib = 1024 * 1024

fn peak_bytes() -> Int {
  :ok(_, _, peak) = Process.resource_usage() else panic("the peak can't be read")
  peak
}

fn check_peak(most_bytes: Int) {
  peak = peak_bytes()
  Log.line("the peak is {peak / mib} MiB, and may be {most_bytes / mib}")
  check(peak <= most_bytes, "it took too much memory")
}

fn copy_with_one_target() {
  var heap = ObjectHeap(capacity)
  target = heap.allocate(1)
  original = heap.allocate(capacity - 1)
  for offset in 0..capacity - 1 { heap.write_ref(original, offset, target) }

  twin = heap.copy_object(original)
  check(twin.address == 1, "its address")
  for offset in 0..capacity - 1 {
    check(heap.read_ref(twin, offset)?.address == 0, "a reference")
  }

  check(heap.last_report?.bytes_moved == 0 and heap.last_report?.live_words == 1, "the report")
  check_peak(650 * mib)
}

fn copy_with_many_targets() {
  half = capacity / 2
  var heap = ObjectHeap(capacity)
  original = heap.allocate(half)
  for offset in 0..half { heap.write_ref(original, offset, heap.allocate(1)) }

  twin = heap.copy_object(original)
  check(twin.address == half, "its address")
  for offset in 0..half {
    check(heap.read_ref(twin, offset)?.address == offset, "a reference")
  }

  check(heap.last_report?.bytes_moved == 134_217_728, "the report")
  check_peak(475 * mib)
}

// Fills a heap around an original, whose size, place, words and targets are all drawn.
fn draw_original(edit heap: ObjectHeap, edit rng: random.Rng) -> Ref {
  size = 1 << rng.between(22, 24)
  below = heap.allocate(rng.between(1, capacity / 4))
  if rng.chance(0.5) { _ = heap.hold(below) }
  original = heap.allocate(size)

  // Of every eight words, this many are ordinary references. The rest are weak ones, or numbers.
  ordinary = [0, 1, 4, 8, 8][rng.below(5)]
  has_weak = rng.chance(0.5)
  words_per_target = [1, 100, size][rng.below(3)]
  stride = [1, 4099][rng.below(2)]
  var target = below
  for step in 0..size {
    if step % words_per_target == 0 and heap.used() < capacity { target = heap.allocate(1) }
    offset = step * stride % size
    if step % 8 < ordinary {
      heap.write_ref(original, offset, target)
    } else if has_weak {
      heap.write_weak_ref(original, offset, target)
    }
  }

  if heap.used() < capacity { _ = heap.allocate(capacity - heap.used()) }
  original
}

// Prints the peak, for `copy_drawn` to be compared with.
fn collect_drawn(seed: Int) {
  var heap = ObjectHeap(capacity), rng = random.new(seed)
  _ = heap.hold(draw_original(edit heap, edit rng))
  heap.collect()
  Console.print("{peak_bytes()}")
}

// A copy may take 8.25 bytes more for each word that it copies, and a tenth on top of the whole.
fn copy_drawn(seed: Int, collection_peak: Int) {
  var heap = ObjectHeap(capacity), rng = random.new(seed)
  original = draw_original(edit heap, edit rng)
  if rng.chance(0.2) { _ = heap.hold(original) }
  whole = heap.size_of(original)
  size = [whole, whole, whole / 3, whole + 1000, capacity][rng.below(5)]

  var copied = min(size, whole)
  _ = heap.copy_object(original, size) catch _ { copied = 0 }
  check_peak((collection_peak + copied * 33 / 4) * 11 / 10)
}

fn number(text: Str) -> Int { text.to_int() else panic("an argument isn't a number") }

fn main() {
  match Env.args() {
    ["one_target"] => copy_with_one_target()
    ["many_targets"] => copy_with_many_targets()
    ["collect", seed] => collect_drawn(number(seed))
    ["copy", seed, peak] => copy_drawn(number(seed), number(peak))
    else => panic("usage: peak_memory one_target | many_targets | collect SEED | copy SEED PEAK")
  }
}
