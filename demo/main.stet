// Fragments a small heap, and draws it as the collector tidies it. Each character is one word: a
// letter if it's part of a survivor, a dot if it's dead, and an underscore if it's free.
import compactor { ObjectHeap, Root }

// Makes an object with a letter in its first word, and holds it.
fn make(edit heap: ObjectHeap, letter: u8, size: Int) -> Root {
  object = heap.allocate(size)
  heap.write_number(object, 0, u64(letter))
  heap.hold(object)
}

fn draw(heap: ObjectHeap, survivors: [Root], caption: Str) {
  var picture = List.filled(heap.capacity(), u8('_'))
  picture[..heap.used()].fill('.')
  for root in survivors {
    object = heap.get(root)
    letter = u8(heap.read_number(object, 0))
    picture[object.address..object.address + heap.size_of(object)].fill(letter)
  }

  Console.print("{picture.utf8_lossy()}  {caption}")
}

fn main() {
  var heap = ObjectHeap(capacity: 48, allowance: 2), survivors = List<Root>()
  for (letter, size, garbage) in [('A', 8, 1), ('B', 12, 7), ('C', 4, 6), ('D', 5, 5)] {
    survivors.push(make(edit heap, u8(letter), size))
    _ = heap.allocate(garbage)  // Nothing holds this.
  }

  // A's second word points into the middle of D.
  heap.write_ref(heap.get(survivors[0]), 1, heap.interior(heap.get(survivors[3]), 3))
  draw(heap, survivors, "no hole has room for 10 words")

  // This collects. It leaves the hole after A, since closing it would move all of B for one word.
  survivors.push(make(edit heap, 'E', 10))
  draw(heap, survivors, "E fits, with {heap.total_bytes_moved} bytes moved")

  // This needs every spare word, so now that hole is closed too.
  survivors.push(make(edit heap, 'F', 9))
  draw(heap, survivors, "F fits, with {heap.total_bytes_moved} bytes moved in all")

  // A collection makes every Ref stale, so this starts again from a root.
  inside = heap.read_ref(heap.get(survivors[0]), 1) else panic("A holds a reference")
  offset = heap.offset_of(inside)
  Console.print("A still points at word {offset} of {Char(u8(heap.read_number(inside, -offset)))}")

  _ = heap.allocate(1) catch e { Console.print("{e}") }
}
