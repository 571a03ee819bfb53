// Uses a heap of 256 MiB as an interpreter would, with no allowance and then with one of 2%. It
// builds long-lived data, and then makes 100 million short-lived objects, or as many as its
// argument says. The results go to standard output, so that builds can be compared, and the times
// to the log.
import compactor { ObjectHeap, Ref, Root }
import random

const capacity = 1 << 25
const structure_count = 10_000
const cache_slots = 500_000

type Shape = tree | list | table

// Long-lived data. A node's first two words refer to its children, where it has them.
data Structure { shape: Shape, root: Root }

type Interpreter {
  heap: ObjectHeap,
  rng: random.Rng,
  structures: List<Structure> = [],
  // A table of references, in which objects are kept until others take their slots.
  cache: Root,
  objects_made: Int = 0,
  checksum: u64 = 0,
}

fn Interpreter.new(allowance: Size) -> Interpreter {
  var heap = ObjectHeap(capacity, allowance)
  cache = heap.hold(heap.allocate(cache_slots))
  Interpreter { heap, rng: random.new(1), cache }
}

// One reference in four points into the middle of its object, which has at least two words.
fn Interpreter.link(edit self, from: Ref, offset: Int, to: Ref) {
  @heap.write_ref(from, offset, @heap.interior(to, Int(@rng.next() & 3 == 0)))
}

fn Interpreter.follow(self, from: Ref, offset: Int) -> Ref? {
  target = try @heap.read_ref(from, offset)
  @heap.interior(target, -@heap.offset_of(target))
}

// Makes an object, and writes and reads back a number at each of its ends.
fn Interpreter.make(edit self, size: Int) -> Ref {
  object = @heap.allocate(size)
  @heap.write_number(object, 0, u64(@objects_made))
  @heap.write_number(object, size - 1, @checksum)
  @checksum = @checksum *% 31 +% @heap.read_number(object, 0)
  @checksum +%= @heap.read_number(object, size - 1) >> 7
  @objects_made += 1
  object
}

fn Interpreter.make_small(edit self) -> Ref { @make(@rng.between(2, 16)) }

// The long-lived data is built before the heap fills, so its Refs stay good without being held.
// Half of the trees are built from the top, and the others from the leaves.
fn Interpreter.build_tree(edit self, nodes: Int, from_top: Bool) -> Ref {
  if nodes <= 1 { return @make_small() }
  early = if from_top { some(@make_small()) } else { none }

  // allow(may-not-terminate): Each call has at most half as many nodes.
  left = @build_tree(nodes / 2, from_top)
  right = if nodes > 2 { some(@build_tree((nodes - 1) / 2, from_top)) } else { none }
  node = early else @make_small()
  @link(node, 0, left)
  if right is some(child) { @link(node, 1, child) }
  node
}

// Half of the lists grow at their ends, and the others at their fronts.
fn Interpreter.build_list(edit self, nodes: Int, at_end: Bool) -> Ref {
  first = @make_small()
  var last = first
  for _ in 1..nodes {
    node = @make_small()
    if at_end { @link(last, 0, node) } else { @link(node, 0, last) }
    last = node
  }

  if at_end { first } else { last }
}

// One entry in four also refers to some other structure.
fn Interpreter.build_table(edit self, entries: Int) -> Ref {
  entry_table = @heap.allocate(entries)
  for slot in 0..entries {
    entry = @make_small()
    if @rng.below(4) == 0 and @rng.choice(@structures) is some(other) {
      @link(entry, 1, @heap.get(other.root))
    }

    @link(entry_table, slot, entry)
  }

  entry_table
}

fn Interpreter.build_long_lived_data(edit self) {
  for index in 0..structure_count {
    words = (capacity / 3 - (@heap.used() - cache_slots)) / (structure_count - index)
    nodes = @rng.between(2, max(words / 5, 2))
    shape = Shape.all[index % 3]
    first = match shape {
      :tree => @build_tree(nodes, index % 2 == 0)
      :list => @build_list(nodes, index % 2 == 0)
      :table => @build_table(nodes)
    }

    @structures.push(Structure { shape, root: @heap.hold(first) })
  }
}

// Puts a new object in the place of one that's some way into a long-lived structure.
fn Interpreter.replace_one(edit self) {
  fresh = @make_small()
  structure = @structures[@rng.below(structure_count)]
  var parent = @heap.get(structure.root)
  (choices, depth) = match structure.shape {
    :tree => (2, 7)
    :list => (1, @rng.below(100))
    :table => (@heap.size_of(parent), 0)
  }

  var slot = @rng.below(choices)
  for _ in 0..depth {
    child = @follow(parent, slot) else break
    next = @rng.below(choices)
    if @follow(child, next) is none { break }
    (parent, slot) = (child, next)
  }

  replaced = @follow(parent, slot) else return
  for offset in 0..2 {
    if @follow(replaced, offset) is some(child) { @link(fresh, offset, child) }
  }

  @link(parent, slot, fresh)
}

// Builds a tree from its leaves, holding each child until its parent has been made.
fn Interpreter.evaluate(edit self, nodes: Int) -> Ref {
  // allow(may-not-terminate): Each call has at most half as many nodes.
  left = if nodes > 1 { some(@heap.hold(@evaluate(nodes / 2))) } else { none }
  right = if nodes > 2 { some(@heap.hold(@evaluate((nodes - 1) / 2))) } else { none }
  node = @make(if @rng.below(1000) == 0 { @rng.between(100, 2000) } else { @rng.between(2, 16) })
  if left is some(child) { @adopt(node, 0, child) }
  if right is some(child) { @adopt(node, 1, child) }
  if @rng.below(10) == 0 { @link(@heap.get(@cache), @rng.below(cache_slots), node) }
  node
}

fn Interpreter.adopt(edit self, node: Ref, offset: Int, child: Root) {
  @link(node, offset, @heap.get(child))
  @heap.release(child)
  written = @heap.read_ref(node, offset) else panic("a reference was lost")
  @checksum +%= u64(written.address) +% u64(@heap.size_of(written))
}

// Reads the last word of everything in the cache, so that the checksum covers what was moved.
fn Interpreter.read_cache(edit self) {
  for slot in 0..cache_slots {
    object = @follow(@heap.get(@cache), slot) else continue
    last = @heap.size_of(object) - 1
    if @heap.read_ref(object, last) is none { @checksum +%= @heap.read_number(object, last) }
  }
}

fn run(allowance: Size, objects: Int) {
  start = Clock.monotonic()
  var interpreter = Interpreter(allowance)
  interpreter.build_long_lived_data()
  long_lived = interpreter.objects_made

  var collections = 0
  while interpreter.objects_made < long_lived + objects {
    _ = interpreter.evaluate(interpreter.rng.between(1, 7))
    if interpreter.heap.collections > collections {
      collections = interpreter.heap.collections
      for _ in 0..long_lived / 1000 { interpreter.replace_one() }
    }
  }

  interpreter.read_cache()
  heap = interpreter.heap
  Console.print("allowance {allowance}: {long_lived} long-lived objects, {collections} collections")
  Console.print("  {heap.total_bytes_moved} bytes moved, checksum {interpreter.checksum.hex(16)}")
  if heap.last_report is some(report) { Console.print("  the last was {report}") }
  Log.line("allowance {allowance} took {(Clock.monotonic() - start).ms()} ms")
}

fn main() {
  objects = match Env.args() {
    [count] => count.to_int() else panic("the argument is a number of objects")
    else => 100_000_000
  }

  for allowance in [0, capacity / 50] { run(allowance, objects) }
}
