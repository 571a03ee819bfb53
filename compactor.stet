// A simulated heap of variable-sized objects, with a collector that slides the survivors together.
//
// An object is a row of 64-bit words, and each word holds either a number or a reference. A
// reference may point at any word of any object, and keeps that object alive unless it's weak. All
// sizes and offsets count words.

pub module

// Every index, sum and shift in the package has to be proved safe.
must only panic explicitly

part heap/collecting, heap/copying, promises, rules
part heap/collecting_proofs, heap/copying_proofs, heap/surviving_proofs

import ./heap/bits { block_words }
import ./heap/dense_prefix
import ./heap/draft { Draft, Kinds }
import ./heap/live_map { LiveMap }
import ./heap/marking { mark_reachable }
import ./heap/reachability { RootSet }
import ./heap/roots { Roots }
import ./heap/sharing { Sharing }
import ./heap/space { Space }
import ./heap/span { Span }
import ./heap/watches { Watches }
import ./heap/weak_words { WeakWords }

pub const word_bytes = 8

// An empty object would share its address with the next one.
pub type ObjectSize = Int where it >= 1

// Points at one word of an object, until the next collection. After that it's refused as stale, so
// `hold` what you'll need again. Use it only with the heap that it came from.
pub type Ref { pub readonly address: Size, collections: Int }

Ref is Equal

// Keeps an object alive until it's released, and follows it when it moves.
pub type Root = roots.Root

// Names a watch on an object, so that it can be cancelled.
pub type Watch = watches.Watch

// What one collection did.
pub data Report {
  // The total size of the objects whose address changed.
  bytes_moved: Int,
  live_words: Int,
  reclaimed_words: Int,
  // The size of the bottom of the heap that was left where it was, and how much of that is dead.
  prefix_words: Int,
  dead_words: Int,
  // The weak references in survivors whose targets were dead.
  weak_refs_cleared: Int = 0,
  notices_queued: Int = 0,
}

// A request that doesn't fit. `available` is the room that's left once the live objects, and
// whatever this request would keep alive, are counted. Unless it's 0, a retry at that size
// succeeds. A request that keeps less alive than a refused copy would may have more room.
pub data OutOfMemory { requested: ObjectSize, available: Int }

OutOfMemory is Shown {
  fn text(self) -> Text {
    "can't allocate {Int(@requested).with_noun("word", "words")}, as there's room for {@available}"
  }
}

// A call that fails with one of these has changed nothing.
pub type Misuse = stale_reference | released_root | outside_object | not_a_number | ended_watch

Misuse is Shown {
  fn text(self) -> Text {
    match self {
      :stale_reference => "the reference is from before a collection, or from another heap"
      :released_root => "the root has been released, or is from another heap"
      :outside_object => "the offset is outside the object"
      :not_a_number => "the word holds a reference, not a number"
      :ended_watch => "the watch has already ended, or is from another heap"
    }
  }
}

pub type ObjectHeap {
  space: Space,
  roots: Roots,
  weak: WeakWords = WeakWords(),
  watches: Watches = Watches(),
  // This only means anything during a collection. It's kept to save allocating it for each one.
  live: LiveMap,
  sharing: Sharing = Sharing {},
  pub readonly allowance: Size,
  // These three also cover the collections that `allocate` and `copy_object` start.
  pub readonly collections: Int = 0,
  pub readonly total_bytes_moved: Int = 0,
  pub readonly last_report: Report? = none,
}
  // Every root and every reference points into an object, and the tables say where those are.
  claim @space.is_valid() and @roots.are_below(@space.top) and @live.covers(@space.capacity)
  claim @weak.are_in(@space) and @watches.are_below(@space.top)
  // The limits that the other claims speak of are the ones that the heap was made with.
  claim every pub method {
    @allowance == old @allowance and @capacity() == (old self).capacity()
  }
  claim every pub method {
    // A stale Ref stays stale, and any other stays in its object, which stays where it is.
    @collections >= old @collections
      and if @collections == old @collections { @has_objects_of(old self) }
  }
  claim every pub method {
    // A released Root stays released, whatever takes its place.
    every root: Root {
      if (old self).roots.has_released(root) { @roots.has_released(root) }
    }
  }
  claim every pub method {
    // A watch that has ended stays ended, so it can't give a second notice.
    every watch: Watch {
      if (old self).watches.has_ended(watch) { @watches.has_ended(watch) }
    }
  }

// Makes an empty heap with room for `capacity` words of objects. A collection may leave up to
// `allowance` dead words in a nearly full prefix of the heap, to save moving what's there.
pub fn ObjectHeap.new(capacity: Size, allowance: Size = 0) -> ObjectHeap {
  claim result.capacity() == capacity and result.allowance == allowance and result.used() == 0

  ObjectHeap { space: Space(capacity), roots: Roots(), live: LiveMap(capacity), allowance }
}

pub fn ObjectHeap.capacity(self) -> Size { @space.capacity }

// The words that objects take up, whether they're dead or alive.
pub fn ObjectHeap.used(self) -> Size { @space.top }

// Makes an object whose words all hold the number 0, and returns a reference to its first word. If
// there's no room it collects first, so treat every earlier Ref as stale. It fails only if a full
// compaction wouldn't make room, and then it has changed nothing. So if you free room on a notice,
// call `collect` after a refusal, since that has queued none.
pub inline fn ObjectHeap.allocate(edit self, size: ObjectSize) -> Ref fails OutOfMemory {
  spec before = (old self).snapshot()
  spec available = before.available()
  claim fails == (size > available)
  claim if fails problem { problem.requested == size and problem.available == available }

  // A refusal leaves the objects and the roots alone, and makes no Ref stale.
  claim if fails { identical(self, ObjectHeap { ..old self, live: @live }) }

  // The object is new, and at the top, so addresses are in the order of allocation.
  claim if succeeds {
    not @is_stale(result)
      and result.address + size == @used()
      and @space.is_object(result.address, @used())
      and every at in result.address..@used() { @space.value(at) == 0 and @kind_of(at) == :number }
  }

  // What isn't reachable afterward is the new object, and the dead words that were reported.
  claim if @collections != old @collections and @last_report is some(report) {
    @used() - @live_words() == size + report.dead_words
  }

  // It collects only if it has to, and then leaves at most half of the spare words dead.
  claim if size <= (old self).capacity() - (old self).used() {
    succeeds
      and result.address == (old self).used()
      and identical(self, ObjectHeap { ..old self, space: @space })
      and every at in 0..result.address { @space.has_same_word(old @space, at) }
  } else if succeeds {
    @last_report is some(report)
      and @is_collected(before, report)
      and result.address == report.live_words + report.dead_words
      and report.dead_words <= min(@allowance, (available - size) / 2)
      and before.has_longest_prefix_in(report, min(@allowance, (available - size) / 2))
  }

  if size > @space.room() { @make_room(size) }
  spec collected = self
  address = @space.push(size)
  proof if @collections != old @collections and @last_report is some(report) {
    adding_keeps_the_collection(self, collected, before, size)
    live_words_stay(self, before, report.prefix_words)
  }

  @ref_to(address)
}

// Makes a new object from the first words of the one that `ref` points into, and returns a
// reference to its first word. It has the original's size unless it's given another, and then ends
// in zeros if it's larger. References keep their kind and their target.
//
// It may collect or be refused, as `allocate` does. The original needn't be held. That collection
// keeps what the copy's ordinary references lead to, and clears its weak references to the dead.
pub fn ObjectHeap.copy_object(edit self, ref: Ref, size: Int? = none) -> Ref
    fails Misuse | OutOfMemory {
  claim if (old self).is_stale(ref) {
    fails :stale_reference and identical(self, old self)
  } else {
    start = (old @space).object_of(ref.address)
    whole = (old @space).end_of(ref.address) - start
    requested = size else whole
    copied = Span { start, end: start + min(requested, whole) }

    // A collection has the copy's ordinary references as roots too.
    before = (old self).snapshot_with(copied)
    available = before.available()

    fails == (requested > available)
      and if fails {
        fails OutOfMemory { requested, available }
          and identical(self, ObjectHeap { ..old self, live: @live })
      } else if requested <= (old self).capacity() - (old self).used() {
        @is_new_object(result, requested)
          and @has_only_added_to(old self, result.address)
          and @has_copy_at(result.address, old self, copied)
      } else {
        @is_new_object(result, requested)
          and @has_collected_for(before, requested, result.address)
          and @has_collected_copy_at(result.address, before)
      }
  }

  start = @space.start_of(@address_of(ref))
  whole = @space.end_of(ref.address) - start
  requested = ObjectSize.of(size else whole) else panic("an object can't be empty")
  copied = Span { start, end: start + min(requested, whole) }
  if requested <= @space.room() { return @push_copy(:in_heap(copied), requested) }

  original = @make_room_to_copy(copied, requested)
  spec collected = self
  made = @push_copy(original, requested)
  proof adding_keeps_the_collection(self, collected, (old self).snapshot_with(copied), requested)
  made
}

// Frees what can't be reached from a root, and slides the survivors together in the order that they
// were allocated. Every Ref becomes stale. An allowance that's given here replaces the heap's own
// for this one call, so `collect(allowance: 0)` is a full compaction.
pub fn ObjectHeap.collect(edit self, allowance: Size? = none) -> ignorable Report {
  spec before = (old self).snapshot()
  claim @is_collected(before, result)

  // The dead space that's really left is what's reported, and is within the allowance.
  claim @live_words() == result.live_words and @used() - @live_words() == result.dead_words
  claim @used() - @live_words() <= (allowance else @allowance)

  // It moves nothing that it could have skipped.
  claim before.has_longest_prefix_in(result, allowance else @allowance)

  marking = @mark()
  report = @compact(marking, allowance else @allowance)
  proof live_words_stay(self, before, report.prefix_words)
  report
}

// The size of the whole object, wherever in it the reference points.
pub inline fn ObjectHeap.size_of(self, ref: Ref) -> Int fails Misuse {
  claim if @is_stale(ref) {
    fails :stale_reference
  } else {
    succeeds
      and @space.is_object(@space.object_of(ref.address), @space.object_of(ref.address) + result)
  }

  address = @address_of(ref)
  @space.end_of(address) - @space.start_of(address)
}

// How far the reference points from the start of its object.
pub inline fn ObjectHeap.offset_of(self, ref: Ref) -> Int fails Misuse {
  claim if @is_stale(ref) {
    fails :stale_reference
  } else {
    succeeds and result == ref.address - @space.object_of(ref.address)
  }

  address = @address_of(ref)
  address - @space.start_of(address)
}

// Returns a reference to another word of the same object. Here and below, the offset counts from
// the word that `ref` points at, so it may be negative.
pub inline fn ObjectHeap.interior(self, ref: Ref, offset: Int) -> Ref fails Misuse {
  claim if @misuse(ref, offset) is some(misuse) {
    fails misuse
  } else {
    succeeds and @points_at(result, ref.address + offset)
  }

  @ref_to(@field(ref, offset))
}

pub inline fn ObjectHeap.read_number(self, ref: Ref, offset: Int) -> u64 fails Misuse {
  spec at = ref.address + offset
  claim if @misuse(ref, offset) is some(misuse) {
    fails misuse
  } else if @kind_of(at) != :number {
    fails :not_a_number
  } else {
    succeeds and result == @space.value(at)
  }

  field = @field(ref, offset)
  if @holds_any_reference(field) { fail :not_a_number }
  @space.word(field)
}

// Returns none if the word holds a number, so a new object's words serve as null references. A weak
// reference gives an ordinary Ref, which can be held or stored to keep its target alive.
pub inline fn ObjectHeap.read_ref(self, ref: Ref, offset: Int) -> Ref? fails Misuse {
  spec at = ref.address + offset
  claim if @misuse(ref, offset) is some(misuse) {
    fails misuse
  } else if @kind_of(at) != :number {
    succeeds and result is some(target) and @points_at(target, @space.value(at))
  } else {
    succeeds and result is none
  }

  field = @field(ref, offset)
  if @holds_any_reference(field) { @ref_to(Size(@space.word(field))) } else { none }
}

// Whether the word holds a weak reference. One that has been cleared is just the number 0.
pub inline fn ObjectHeap.is_weak(self, ref: Ref, offset: Int) -> Bool fails Misuse {
  claim if @misuse(ref, offset) is some(misuse) {
    fails misuse
  } else {
    succeeds and result == (@kind_of(ref.address + offset) == :weak)
  }

  @weak.has(@field(ref, offset))
}

// Stores a number, and so drops any reference that the word held.
pub inline fn ObjectHeap.write_number(edit self, ref: Ref, offset: Int, number: u64) fails Misuse {
  spec at = ref.address + offset
  claim if (old self).misuse(ref, offset) is some(misuse) {
    fails misuse and identical(self, old self)
  } else {
    succeeds
      and @is_only_written_at(old self, at)
      and @space.value(at) == number
      and @kind_of(at) == :number
  }

  field = @field(ref, offset)
  @space.put_number(field, number)
  @weak.remove(field)
}

pub inline fn ObjectHeap.write_ref(edit self, ref: Ref, offset: Int, target: Ref) fails Misuse {
  spec at = ref.address + offset
  claim if fails { identical(self, old self) }
  claim if (old self).misuse(ref, offset) is some(misuse) {
    fails misuse
  } else if (old self).is_stale(target) {
    fails :stale_reference
  } else {
    succeeds
      and @is_only_written_at(old self, at)
      and @space.value(at) == target.address
      and @kind_of(at) == :ordinary
  }

  field = @field(ref, offset)
  @space.put_reference(field, @address_of(target))
  @weak.remove(field)
}

// Stores a reference that keeps nothing alive. It follows its target until a collection finds that
// dead, and is then replaced by the number 0.
pub inline fn ObjectHeap.write_weak_ref(edit self, ref: Ref, offset: Int, target: Ref)
    fails Misuse {
  spec at = ref.address + offset
  claim if fails { identical(self, old self) }
  claim if (old self).misuse(ref, offset) is some(misuse) {
    fails misuse
  } else if (old self).is_stale(target) {
    fails :stale_reference
  } else {
    succeeds
      and @is_only_written_at(old self, at)
      and @space.value(at) == target.address
      and @kind_of(at) == :weak
  }

  field = @field(ref, offset)
  @space.put_number(field, u64(@address_of(target)))
  @weak.add(field)
}

// Keeps the whole object that `ref` points into alive, with all that it refers to.
pub inline fn ObjectHeap.hold(edit self, ref: Ref) -> Root fails Misuse {
  claim if (old self).is_stale(ref) {
    fails :stale_reference and identical(self, old self)
  } else {
    succeeds
      and @changes_only_root(old self, result)
      and (old @roots).get(result) is none
      and @roots.get(result) == ref.address
  }

  @roots.add(@address_of(ref))
}

// Returns a reference to where the root's word is now.
pub inline fn ObjectHeap.get(self, root: Root) -> Ref fails Misuse {
  claim if @roots.get(root) is some(address) {
    succeeds and @points_at(result, address)
  } else {
    fails :released_root
  }

  claim if @roots.has_released(root) { fails :released_root }

  address = @roots.get(root) else fail :released_root
  @ref_to(address)
}

// Makes a root hold something else.
pub inline fn ObjectHeap.set(edit self, root: Root, ref: Ref) fails Misuse {
  claim if fails { identical(self, old self) }
  claim if (old self).is_stale(ref) {
    fails :stale_reference
  } else if (old @roots).get(root) is none {
    fails :released_root
  } else {
    succeeds and @changes_only_root(old self, root) and @roots.get(root) == ref.address
  }

  if not @roots.set(root, @address_of(ref)) { fail :released_root }
}

pub inline fn ObjectHeap.release(edit self, root: Root) fails Misuse {
  claim if (old @roots).get(root) is none {
    fails :released_root and identical(self, old self)
  } else {
    succeeds and @changes_only_root(old self, root) and @roots.has_released(root)
  }

  if not @roots.remove(root) { fail :released_root }
}

// Asks for `tag` as a notice from the first collection that finds the object dead. The reference
// may point at any of its words. A watch keeps nothing alive.
pub fn ObjectHeap.watch(edit self, ref: Ref, tag: u64) -> ignorable Watch fails Misuse {
  claim if (old self).is_stale(ref) {
    fails :stale_reference and identical(self, old self)
  } else {
    succeeds
      and @changes_only_watch(old self, result)
      and @watches.get(result) is some(entry)
      and entry.object == @space.object_of(ref.address)
      and entry.tag == tag
  }

  // The handle is a new one.
  claim if succeeds {
    @watches.has_made(result) and (old @watches).get(result) is none and every other: Watch {
      if (old @watches).has_made(other) { other.is_older_than(result) }
    }
  }

  @watches.add(@space.start_of(@address_of(ref)), tag)
}

// Ends a watch with no notice. It's too late once the notice has been queued.
pub fn ObjectHeap.cancel(edit self, watch: Watch) fails Misuse {
  claim if (old @watches).get(watch) is none {
    fails :ended_watch and identical(self, old self)
  } else {
    succeeds and @changes_only_watch(old self, watch) and @watches.has_ended(watch)
  }

  if not @watches.cancel(watch) { fail :ended_watch }
}

// Returns the tags of the watches whose objects have died, and empties the queue. They're in order
// of the collection that found them, then of the objects' allocation, and then of the watches.
pub fn ObjectHeap.take_notices(edit self) -> List<u64> {
  claim result == (old @watches).queue.map(entry => entry.tag) and @watches.queue.is_empty()
  claim @watches.has_watches_of(old @watches)
  claim identical(self, ObjectHeap { ..old self, watches: @watches })

  @watches.take_notices()
}

inline fn ObjectHeap.ref_to(self, address: Size) -> Ref {
  Ref { address, collections: @collections }
}

inline fn ObjectHeap.holds_any_reference(self, address: Size) -> Bool {
  proved require address < @space.top

  @space.holds_reference(address) or @weak.has(address)
}

// Every reference from a caller is checked here.
inline fn ObjectHeap.address_of(self, ref: Ref) -> Size fails Misuse {
  if ref.collections != @collections or ref.address >= @space.top { fail :stale_reference }
  ref.address
}

// Returns the address at an offset from a reference, if it's in the same object.
inline fn ObjectHeap.field(self, ref: Ref, offset: Int) -> Size fails Misuse {
  address = @address_of(ref)
  if not @space.is_in_object(address, offset) { fail :outside_object }
  address + offset
}
