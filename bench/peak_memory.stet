// Fills a heap of 256 MiB, copies a large object in it, and checks the program's peak memory. A
// process has only one peak, so each run takes one case.
import compactor { ObjectHeap }
import unix { Process }

const capacity = 33_554_432
const mib = 1024 * 1024

fn check(holds: Bool, what: Str) {
  if not holds { panic("wrong in a copy: {what}") }
}

fn peak_bytes() -> Int {
  :ok(_, _, peak) = Process.resource_usage() else panic("the peak can't be read")
  peak
}

fn check_peak(most_bytes: Int) {
  peak = peak_bytes()
  Log.line("the peak is {peak / mib} MiB, and may be {most_bytes / mib}")
  check(peak <= most_bytes, "it took too much memory")
}

fn copy_with_one_target() {
  var heap = ObjectHeap(capacity)
  target = heap.allocate(1)
  original = heap.allocate(capacity - 1)
  for offset in 0..capacity - 1 { heap.write_ref(original, offset, target) }

  twin = heap.copy_object(original)
  check(twin.address == 1, "its address")
  for offset in 0..capacity - 1 {
    check(heap.read_ref(twin, offset)?.address == 0, "a reference")
  }

  check(heap.last_report?.bytes_moved == 0 and heap.last_report?.live_words == 1, "the report")
  check_peak(650 * mib)
}

fn copy_with_many_targets() {
  half = capacity / 2
  var heap = ObjectHeap(capacity)
  original = heap.allocate(half)
  for offset in 0..half { heap.write_ref(original, offset, heap.allocate(1)) }

  twin = heap.copy_object(original)
  check(twin.address == half, "its address")
  for offset in 0..half {
    check(heap.read_ref(twin, offset)?.address == offset, "a reference")
  }

  check(heap.last_report?.bytes_moved == 134_217_728, "the report")
  check_peak(475 * mib)
}

fn main() {
  match Env.args() {
    ["one_target"] => copy_with_one_target()
    ["many_targets"] => copy_with_many_targets()
    else => panic("usage: peak_memory one_target | many_targets")
  }
}
