// Collects heaps of 2^25 words (256 MiB), checks every survivor, and prints how long it took.
import compactor { ObjectHeap, Ref }
import random
import /support/checking { check }

const capacity = 1 << 25

type Links = chain | tree | scattered

// A survivor's first word is its number, and its next two point at the last words of others.
data Workload {
  name: Text,
  links: Links,
  // The sizes of the objects vary from this up to almost twice as much.
  size: Int,
  // One object in this many is garbage.
  garbage_one_in: Int,
  allowance: Size = 0,
}

const workloads: List<Workload> = [
  Workload { name: "a chain, half dead", links: :chain, size: 3, garbage_one_in: 2 },
  Workload { name: "a tree, half dead", links: :tree, size: 3, garbage_one_in: 2 },
  Workload { name: "a random graph, half dead", links: :scattered, size: 3, garbage_one_in: 2 },
  Workload { name: "large objects, half dead", links: :scattered, size: 500, garbage_one_in: 2 },
  Workload { name: "a tree, 1% dead", links: :tree, size: 20, garbage_one_in: 100 },
  Workload {
    name: "the same, with an allowance",
    links: :tree,
    size: 20,
    garbage_one_in: 100,
    allowance: capacity / 50,
  },
]

// Which survivor a word of another refers to. All of them can be reached from the first.
fn target(links: Links, number: Int, word: Int, count: Int) -> Int {
  match links {
    :chain => min(number + word, count - 1)
    :tree => min(2 * number + word, count - 1)
    :scattered => if word == 1 {
      (number + 1) % count
    } else {
      (number * 2_654_435_761 + 7) % count
    }
  }
}

// Fills the heap without collecting, and returns the survivors in allocation order.
fn populate(edit heap: ObjectHeap, workload: Workload) -> List<Ref> {
  var rng = random.new(1), survivors = List<Ref>()
  while heap.used() + 2 * workload.size <= capacity {
    object = heap.allocate(workload.size + rng.below(workload.size))
    if rng.below(workload.garbage_one_in) != 0 { survivors.push(object) }
  }

  for number, object in survivors {
    heap.write_number(object, 0, u64(number))
    for word in 1..=2 {
      other = survivors[target(workload.links, number, word, survivors.size)]
      heap.write_ref(object, word, heap.interior(other, heap.size_of(other) - 1))
    }
  }

  survivors
}

fn check_survivors(heap: ObjectHeap, first: Ref, links: Links, sizes: [Int]) {
  var found = List<Ref?>.filled(sizes.size, none), end = 0
  found[0] = first
  for number, size in sizes {
    object = found[number] else panic("no earlier survivor refers to {number}")
    check(heap.read_number(object, 0) == u64(number) and heap.size_of(object) == size, "contents")
    check(object.address >= end, "order")
    end = object.address + size

    for word in 1..=2 {
      other = target(links, number, word, sizes.size)
      last_word = heap.read_ref(object, word) else panic("a reference was lost")
      check(heap.offset_of(last_word) == sizes[other] - 1, "an interior offset")
      found[other] = heap.interior(last_word, 1 - sizes[other])
      check(heap.read_number(last_word, 1 - sizes[other]) == u64(other), "a reference")
    }
  }
}

fn run(workload: Workload) {
  var heap = ObjectHeap(capacity, workload.allowance)
  survivors = populate(edit heap, workload)
  sizes = survivors.map(object => heap.size_of(object))
  root = heap.hold(survivors[0])

  start = Clock.monotonic()
  report = heap.collect()
  elapsed = Clock.monotonic() - start

  check(report.live_words == sizes.sum(), "the live words")
  check(heap.used() - sizes.sum() <= workload.allowance, "the dead words")
  check_survivors(heap, heap.get(root), workload.links, sizes)
  Console.print(
    "{workload.name}: {sizes.size} survivors, {report.bytes_moved} bytes moved, {elapsed.ms()} ms"
  )
}

// One object takes a quarter of the heap, and each of its words is given a new object four times.
// This would take hours if reaching a word took longer in a larger object.
fn churn_through_one_array() {
  slots = capacity / 4
  var heap = ObjectHeap(capacity)
  _ = heap.allocate(1)
  array = heap.hold(heap.allocate(slots))

  start = Clock.monotonic()
  for number in 0..4 * slots {
    object = heap.allocate(2)
    heap.write_number(object, 1, u64(number))
    heap.write_ref(heap.get(array), number % slots, object)
  }

  elapsed = Clock.monotonic() - start
  for slot in 0..slots {
    object = heap.read_ref(heap.get(array), slot) else panic("a reference was lost")
    check(heap.read_number(object, 1) == u64(3 * slots + slot), "an array's item")
  }

  Console.print(
    "{4 * slots} objects stored in one array: {heap.collections} collections, {elapsed.ms()} ms"
  )
}

fn main() {
  for workload in workloads { run(workload) }
  churn_through_one_array()
}
