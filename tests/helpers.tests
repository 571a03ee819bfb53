// What several of the test files need.
import compactor { ObjectHeap, Ref }

// Reads a reference that has to be there.
pub fn target_of(heap: ObjectHeap, ref: Ref, offset: Int) -> Ref {
  heap.read_ref(ref, offset) else panic("the reference was lost")
}
