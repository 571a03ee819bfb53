// What several of the test files need.
import compactor { ObjectHeap, Ref }

// Reads a reference that has to be there.
pub fn target_of(heap: ObjectHeap, ref: Ref, offset: Int) -> Ref {
  heap.read_ref(ref, offset) else panic("the reference was lost")
}

// What a call that has to fail would print.
pub fn failure_text<T, E: Shown>(call: fn() -> T fails E) -> Text {
  _ = call() catch problem { return "{problem}" }
  panic("the call didn't fail")
}
