// A simulated heap of variable-sized objects, with a collector that slides the survivors together.
//
// An object is a row of 64-bit words, and each word holds either a number or a reference. A
// reference may point at any word of any object, and keeps that object alive unless it's weak. All
// sizes and offsets count words.

pub module

// Every index, sum and shift in the package has to be proved safe.
must only panic explicitly

part heap/collecting_proofs, heap/surviving_proofs, rules

import ./heap/bits { block_words }
import ./heap/dense_prefix
import ./heap/draft { Draft, Kinds }
import ./heap/live_map { LiveMap }
import ./heap/marking { mark_more, mark_reachable }
import ./heap/reachability
import ./heap/roots { Roots }
import ./heap/sharing { Sharing }
import ./heap/space { Space }
import ./heap/watches { Watches }
import ./heap/weak_words { WeakWords }

pub const word_bytes = 8

// An empty object would share its address with the next one.
pub type ObjectSize = Int where it >= 1

// Points at one word of an object, until the next collection. After that it's refused as stale, so
// `hold` what you'll need again. Use it only with the heap that it came from.
pub type Ref { pub readonly address: Size, collections: Int }

Ref is Equal

// Keeps an object alive until it's released, and follows it when it moves.
pub type Root = roots.Root

// Names a watch on an object, so that it can be cancelled.
pub type Watch = watches.Watch

// What one collection did.
pub data Report {
  // The total size of the objects whose address changed.
  bytes_moved: Int,
  live_words: Int,
  reclaimed_words: Int,
  // The size of the bottom of the heap that was left where it was, and how much of that is dead.
  prefix_words: Int,
  dead_words: Int,
  // The weak references in survivors whose targets were dead.
  weak_refs_cleared: Int = 0,
  notices_queued: Int = 0,
}

// A request that doesn't fit. No object larger than `available` words would.
pub data OutOfMemory { requested: ObjectSize, available: Int }

OutOfMemory is Shown {
  fn text(self) -> Text {
    "can't allocate {Int(@requested).with_noun("word", "words")}, as there's room for {@available}"
  }
}

// A call that fails with one of these has changed nothing.
pub type Misuse = stale_reference | released_root | outside_object | not_a_number | ended_watch

Misuse is Shown {
  fn text(self) -> Text {
    match self {
      :stale_reference => "the reference is from before a collection, or from another heap"
      :released_root => "the root has been released, or is from another heap"
      :outside_object => "the offset is outside the object"
      :not_a_number => "the word holds a reference, not a number"
      :ended_watch => "the watch has already ended, or is from another heap"
    }
  }
}

pub type ObjectHeap {
  space: Space,
  roots: Roots,
  weak: WeakWords = WeakWords(),
  watches: Watches = Watches(),
  // This only means anything during a collection. It's kept to save allocating it for each one.
  live: LiveMap,
  sharing: Sharing = Sharing {},
  pub readonly allowance: Size,
  // These three also cover the collections that `allocate` and `copy_object` start.
  pub readonly collections: Int = 0,
  pub readonly total_bytes_moved: Int = 0,
  pub readonly last_report: Report? = none,
}
  // Every root and every reference points into an object, and the tables say where those are.
  claim @space.is_valid() and @roots.are_below(@space.top) and @live.covers(@space.capacity)
  claim @weak.are_in(@space) and @watches.are_below(@space.top)
  // The limits that the other claims speak of are the ones that the heap was made with.
  claim every pub method {
    @allowance == old @allowance and @capacity() == (old self).capacity()
  }
  claim every pub method {
    // A stale Ref stays stale, and any other stays in its object, which stays where it is.
    @collections >= old @collections
      and if @collections == old @collections { @has_objects_of(old self) }
  }
  claim every pub method {
    // A released Root stays released, whatever takes its place.
    every root: Root {
      if (old self).roots.has_released(root) { @roots.has_released(root) }
    }
  }
  claim every pub method {
    // A watch that has ended stays ended, so it can't give a second notice.
    every watch: Watch {
      if (old self).watches.has_ended(watch) { @watches.has_ended(watch) }
    }
  }

// Makes an empty heap with room for `capacity` words of objects. A collection may leave up to
// `allowance` dead words in a nearly full prefix of the heap, to save moving what's there.
pub fn ObjectHeap.new(capacity: Size, allowance: Size = 0) -> ObjectHeap {
  claim result.capacity() == capacity and result.allowance == allowance and result.used() == 0

  ObjectHeap { space: Space(capacity), roots: Roots(), live: LiveMap(capacity), allowance }
}

pub fn ObjectHeap.capacity(self) -> Size { @space.capacity }

// The words that objects take up, whether they're dead or alive.
pub fn ObjectHeap.used(self) -> Size { @space.top }

// Makes an object whose words all hold the number 0, and returns a reference to its first word. If
// there's no room it collects first, so treat every earlier Ref as stale. It fails only if a full
// compaction wouldn't make room, and then it has changed nothing.
pub inline fn ObjectHeap.allocate(edit self, size: ObjectSize) -> Ref fails OutOfMemory {
  spec available = (old self).capacity() - (old self).live_words()
  claim fails == (size > available)
  claim if fails problem { problem.requested == size and problem.available == available }

  // A refusal leaves the objects and the roots alone, and makes no Ref stale.
  claim if fails { identical(self, ObjectHeap { ..old self, live: @live }) }

  // The object is new, and at the top, so addresses are in the order of allocation.
  claim if succeeds {
    not @is_stale(result)
      and result.address + size == @used()
      and @space.is_object(result.address, @used())
      and every at in result.address..@used() { @space.value(at) == 0 and @kind_of(at) == :number }
  }

  // What isn't reachable afterward is the new object, and the dead words that were reported.
  claim if @collections != old @collections and @last_report is some(report) {
    @used() - @live_words() == size + report.dead_words
  }

  // It collects only if it has to, and then leaves at most half of the spare words dead.
  claim if size <= (old self).capacity() - (old self).used() {
    succeeds
      and result.address == (old self).used()
      and identical(self, ObjectHeap { ..old self, space: @space })
      and every at in 0..result.address { @space.has_same_word(old @space, at) }
  } else if succeeds {
    @last_report is some(report)
      and @is_collected(old self, report)
      and result.address == report.live_words + report.dead_words
      and report.dead_words <= min(@allowance, (available - size) / 2)
      and (old self).has_longest_prefix_in(report, min(@allowance, (available - size) / 2))
  }

  if size > @space.room() { @make_room(size) }
  address = @space.push(size)
  proof if @collections != old @collections and @last_report is some(report) {
    live_words_stay(self, old self, report.prefix_words)
  }

  @ref_to(address)
}

// Makes a new object from the first words of the one that `ref` points into, and returns a
// reference to its first word. It has the original's size unless it's given another, and then ends
// in zeros if it's larger. References keep their kind and their target.
//
// It may collect or be refused, as `allocate` does. The original needn't be held. That collection
// keeps what the copy's ordinary references lead to, and clears its weak references to the dead.
pub fn ObjectHeap.copy_object(edit self, ref: Ref, size: Int? = none) -> Ref
    fails Misuse | OutOfMemory {
  original = @space.start_of(@address_of(ref))
  original_size = @space.end_of(original) - original
  requested = ObjectSize.of(size else original_size) else panic("an object can't be empty")
  taken = min(requested, original_size)

  if requested <= @space.room() { return @push_copy(original, original + taken, requested) }

  live_words = mark_reachable(@space, @roots, edit @live, @sharing)
  if not @live.is_live(original) { return @copy_dead(original, original + taken, requested) }
  @compact_for(requested, live_words)
  moved = @live.new_address(original)
  @push_copy(moved, moved + taken, requested)
}

// Frees what can't be reached from a root, and slides the survivors together in the order that they
// were allocated. Every Ref becomes stale. An allowance that's given here replaces the heap's own
// for this one call, so `collect(allowance: 0)` is a full compaction.
pub fn ObjectHeap.collect(edit self, allowance: Size? = none) -> ignorable Report {
  claim @is_collected(old self, result)

  // The dead space that's really left is what's reported, and is within the allowance.
  claim @live_words() == result.live_words and @used() - @live_words() == result.dead_words
  claim @used() - @live_words() <= (allowance else @allowance)

  // It moves nothing that it could have skipped.
  claim (old self).has_longest_prefix_in(result, allowance else @allowance)

  live_words = mark_reachable(@space, @roots, edit @live, @sharing)
  report = @compact(live_words, allowance else @allowance)
  proof live_words_stay(self, old self, report.prefix_words)
  report
}

// The size of the whole object, wherever in it the reference points.
pub inline fn ObjectHeap.size_of(self, ref: Ref) -> Int fails Misuse {
  claim if @is_stale(ref) {
    fails :stale_reference
  } else {
    succeeds
      and @space.is_object(@space.object_of(ref.address), @space.object_of(ref.address) + result)
  }

  address = @address_of(ref)
  @space.end_of(address) - @space.start_of(address)
}

// How far the reference points from the start of its object.
pub inline fn ObjectHeap.offset_of(self, ref: Ref) -> Int fails Misuse {
  claim if @is_stale(ref) {
    fails :stale_reference
  } else {
    succeeds and result == ref.address - @space.object_of(ref.address)
  }

  address = @address_of(ref)
  address - @space.start_of(address)
}

// Returns a reference to another word of the same object. Here and below, the offset counts from
// the word that `ref` points at, so it may be negative.
pub inline fn ObjectHeap.interior(self, ref: Ref, offset: Int) -> Ref fails Misuse {
  claim if @misuse(ref, offset) is some(misuse) {
    fails misuse
  } else {
    succeeds and @points_at(result, ref.address + offset)
  }

  @ref_to(@field(ref, offset))
}

pub inline fn ObjectHeap.read_number(self, ref: Ref, offset: Int) -> u64 fails Misuse {
  spec at = ref.address + offset
  claim if @misuse(ref, offset) is some(misuse) {
    fails misuse
  } else if @kind_of(at) != :number {
    fails :not_a_number
  } else {
    succeeds and result == @space.value(at)
  }

  field = @field(ref, offset)
  if @holds_any_reference(field) { fail :not_a_number }
  @space.word(field)
}

// Returns none if the word holds a number, so a new object's words serve as null references. A weak
// reference gives an ordinary Ref, which can be held or stored to keep its target alive.
pub inline fn ObjectHeap.read_ref(self, ref: Ref, offset: Int) -> Ref? fails Misuse {
  spec at = ref.address + offset
  claim if @misuse(ref, offset) is some(misuse) {
    fails misuse
  } else if @kind_of(at) != :number {
    succeeds and result is some(target) and @points_at(target, @space.value(at))
  } else {
    succeeds and result is none
  }

  field = @field(ref, offset)
  if @holds_any_reference(field) { @ref_to(Size(@space.word(field))) } else { none }
}

// Whether the word holds a weak reference. One that has been cleared is just the number 0.
pub inline fn ObjectHeap.is_weak(self, ref: Ref, offset: Int) -> Bool fails Misuse {
  claim if @misuse(ref, offset) is some(misuse) {
    fails misuse
  } else {
    succeeds and result == (@kind_of(ref.address + offset) == :weak)
  }

  @weak.has(@field(ref, offset))
}

// Stores a number, and so drops any reference that the word held.
pub inline fn ObjectHeap.write_number(edit self, ref: Ref, offset: Int, number: u64) fails Misuse {
  spec at = ref.address + offset
  claim if (old self).misuse(ref, offset) is some(misuse) {
    fails misuse and identical(self, old self)
  } else {
    succeeds
      and @is_only_written_at(old self, at)
      and @space.value(at) == number
      and @kind_of(at) == :number
  }

  field = @field(ref, offset)
  @space.put_number(field, number)
  @weak.remove(field)
}

pub inline fn ObjectHeap.write_ref(edit self, ref: Ref, offset: Int, target: Ref) fails Misuse {
  spec at = ref.address + offset
  claim if fails { identical(self, old self) }
  claim if (old self).misuse(ref, offset) is some(misuse) {
    fails misuse
  } else if (old self).is_stale(target) {
    fails :stale_reference
  } else {
    succeeds
      and @is_only_written_at(old self, at)
      and @space.value(at) == target.address
      and @kind_of(at) == :ordinary
  }

  field = @field(ref, offset)
  @space.put_reference(field, @address_of(target))
  @weak.remove(field)
}

// Stores a reference that keeps nothing alive. It follows its target until a collection finds that
// dead, and is then replaced by the number 0.
pub inline fn ObjectHeap.write_weak_ref(edit self, ref: Ref, offset: Int, target: Ref)
    fails Misuse {
  spec at = ref.address + offset
  claim if fails { identical(self, old self) }
  claim if (old self).misuse(ref, offset) is some(misuse) {
    fails misuse
  } else if (old self).is_stale(target) {
    fails :stale_reference
  } else {
    succeeds
      and @is_only_written_at(old self, at)
      and @space.value(at) == target.address
      and @kind_of(at) == :weak
  }

  field = @field(ref, offset)
  @space.put_number(field, u64(@address_of(target)))
  @weak.add(field)
}

// Keeps the whole object that `ref` points into alive, with all that it refers to.
pub inline fn ObjectHeap.hold(edit self, ref: Ref) -> Root fails Misuse {
  claim if (old self).is_stale(ref) {
    fails :stale_reference and identical(self, old self)
  } else {
    succeeds
      and @changes_only_root(old self, result)
      and (old @roots).get(result) is none
      and @roots.get(result) == ref.address
  }

  @roots.add(@address_of(ref))
}

// Returns a reference to where the root's word is now.
pub inline fn ObjectHeap.get(self, root: Root) -> Ref fails Misuse {
  claim if @roots.get(root) is some(address) {
    succeeds and @points_at(result, address)
  } else {
    fails :released_root
  }

  claim if @roots.has_released(root) { fails :released_root }

  address = @roots.get(root) else fail :released_root
  @ref_to(address)
}

// Makes a root hold something else.
pub inline fn ObjectHeap.set(edit self, root: Root, ref: Ref) fails Misuse {
  claim if fails { identical(self, old self) }
  claim if (old self).is_stale(ref) {
    fails :stale_reference
  } else if (old @roots).get(root) is none {
    fails :released_root
  } else {
    succeeds and @changes_only_root(old self, root) and @roots.get(root) == ref.address
  }

  if not @roots.set(root, @address_of(ref)) { fail :released_root }
}

pub inline fn ObjectHeap.release(edit self, root: Root) fails Misuse {
  claim if (old @roots).get(root) is none {
    fails :released_root and identical(self, old self)
  } else {
    succeeds and @changes_only_root(old self, root) and @roots.has_released(root)
  }

  if not @roots.remove(root) { fail :released_root }
}

// Asks for `tag` as a notice from the first collection that finds the object dead. The reference
// may point at any of its words. A watch keeps nothing alive.
pub fn ObjectHeap.watch(edit self, ref: Ref, tag: u64) -> ignorable Watch fails Misuse {
  claim if (old self).is_stale(ref) {
    fails :stale_reference and identical(self, old self)
  } else {
    succeeds
      and @changes_only_watch(old self, result)
      and @watches.get(result) is some(entry)
      and entry.object == @space.object_of(ref.address)
      and entry.tag == tag
  }

  // The handle is a new one.
  claim if succeeds {
    @watches.has_made(result) and (old @watches).get(result) is none and every other: Watch {
      if (old @watches).has_made(other) { other.is_older_than(result) }
    }
  }

  @watches.add(@space.start_of(@address_of(ref)), tag)
}

// Ends a watch with no notice. It's too late once the notice has been queued.
pub fn ObjectHeap.cancel(edit self, watch: Watch) fails Misuse {
  claim if (old @watches).get(watch) is none {
    fails :ended_watch and identical(self, old self)
  } else {
    succeeds and @changes_only_watch(old self, watch) and @watches.has_ended(watch)
  }

  if not @watches.cancel(watch) { fail :ended_watch }
}

// Returns the tags of the watches whose objects have died, and empties the queue. They're in order
// of the collection that found them, then of the objects' allocation, and then of the watches.
pub fn ObjectHeap.take_notices(edit self) -> List<u64> {
  claim result == (old @watches).queue.map(entry => entry.tag) and @watches.queue.is_empty()
  claim @watches.has_watches_of(old @watches)
  claim identical(self, ObjectHeap { ..old self, watches: @watches })

  @watches.take_notices()
}

fn ObjectHeap.make_room(edit self, size: ObjectSize) fails OutOfMemory {
  spec spare = (old self).capacity() - (old self).live_words() - size
  claim fails == (spare < 0)
    and @allowance == old @allowance
    and @capacity() == (old self).capacity()
  claim if fails problem {
    problem.requested == size and problem.available == spare + size
  }

  claim if fails {
    identical(self, ObjectHeap { ..old self, live: @live })
  } else {
    @last_report is some(report)
      and @is_collected(old self, report)
      and @used() == report.live_words + report.dead_words
      and report.dead_words <= min(@allowance, spare / 2)
      and (old self).has_longest_prefix_in(report, min(@allowance, spare / 2))
  }

  live_words = mark_reachable(@space, @roots, edit @live, @sharing)
  spec marked = self
  @compact_for(size, live_words)
  proof if @last_report is some(report) { marks_are_ignored(self, marked, old self, report) }
}

// Finishes a collection for a request, once the live words have been marked, or else refuses it.
fn ObjectHeap.compact_for(edit self, size: ObjectSize, live_words: Size) fails OutOfMemory {
  available = @capacity() - live_words
  if size > available { fail OutOfMemory { requested: size, available } }
  _ = @compact(live_words, dense_prefix.allowance_for_request(@allowance, available - size))
}

// Adds an object that starts with the words in start..end.
fn ObjectHeap.push_copy(edit self, start: Size, end: Size, size: ObjectSize) -> Ref {
  address = @space.push(size)
  @space.copy_numbers(start, end, address)
  for row in 0..(end - start).ceil_div(block_words) {
    @put_kinds(address + row * block_words, @kinds_in(start + row * block_words, end))
  }

  @ref_to(address)
}

// The same, once marking has found those words dead, and so about to be overwritten.
fn ObjectHeap.copy_dead(edit self, start: Size, end: Size, size: ObjectSize) -> Ref
    fails OutOfMemory {
  @roots.set_draft(@draft_of(start, end))
  live_words = mark_more(@space, @roots, edit @live, @sharing)
  @compact_for(size, live_words) catch problem {
    _ = @roots.take_draft()
    fail problem
  }

  @push_draft(@roots.take_draft(), size)
}

fn ObjectHeap.draft_of(self, start: Size, end: Size) -> Draft {
  rows = (end - start).ceil_div(block_words)
  Draft {
    values: @space.words_in(start, end),
    kinds: List.filled_by(rows, row => @kinds_in(start + row * block_words, end)),
  }
}

fn ObjectHeap.push_draft(edit self, draft: Draft, size: ObjectSize) -> Ref {
  address = @space.push(size)
  @space.put_numbers(address, draft.values)
  for row, kinds in draft.kinds { @put_kinds(address + row * block_words, kinds) }
  @ref_to(address)
}

// Finishes a collection, once the live words have been marked.
fn ObjectHeap.compact(edit self, live_words: Size, allowance: Size) -> Report {
  proved require reachability.marks_the_reachable(@space, @roots, @live)
    and live_words == @live_words()
  claim @is_collected(old self, result) and @used() == live_words + result.dead_words
  claim result.dead_words <= allowance
    and (old self).has_longest_prefix_in(result, allowance)
    and @allowance == old @allowance
    and @capacity() == (old self).capacity()

  old_top = @space.top
  prefix = dense_prefix.choose(@live, old_top, allowance)
  proof reachability.marks_count_the_reachable(@space, @roots, @live, prefix.end)
  proof reachability.count_between(@space, @roots, 0, prefix.end)
  proof if 0 < prefix.end < old_top and not @space.is_start(prefix.end) {
    neighbors_share_a_fate(self, prefix.end)
  }

  proof survivors_above_hole_move(self, prefix.end, old_top)

  // These have to come while the marks still tell the dead in the prefix from the living.
  proof broken_words_are_cleared(self, old_top)
  weak_refs_cleared = @weak.clear_dead(edit @space, @live)
  @roots.clear_dead(@live, proof_only(old_top))
  notices_queued = @watches.end_dead(@live, proof_only(old_top))

  // Once the prefix's holes count as live, each address in it is its own new address.
  if prefix.dead_words > 0 {
    @space.drop_dead_references(@live, prefix.end)
    @live.mark(0, prefix.end)
  }

  @live.add_up(old_top)
  spec unbroken = @weak
  @weak.relocate(edit @space, @live)
  spec cleared = @space
  proof marks_count_to_destinations(old self, @live, prefix.end)
  proof kept_words_are_closed(old self, cleared, @live, prefix.end)
  proof held_words_stay_below_top(old self, @live, prefix.end)
  @roots.relocate(@live, proof_only(old_top))
  @watches.relocate(@live, proof_only(old_top))
  @space.slide(@live, prefix.end, @sharing.chunk_blocks)
  proof weak_words_follow(old self, unbroken, cleared, @weak, @space, @live, prefix.end)

  report = Report {
    bytes_moved: (@space.top - prefix.end) * word_bytes,
    live_words,
    reclaimed_words: old_top - @space.top,
    prefix_words: prefix.end,
    dead_words: prefix.dead_words,
    weak_refs_cleared,
    notices_queued,
  }

  @collections += 1
  @total_bytes_moved = @total_bytes_moved.checked_add(report.bytes_moved)
    else panic("the heap has moved 2^63 bytes in all")
  @last_report = report
  proof slide_keeps_survivors(self, old self, cleared, prefix.end)
  report
}

inline fn ObjectHeap.ref_to(self, address: Size) -> Ref {
  Ref { address, collections: @collections }
}

inline fn ObjectHeap.holds_any_reference(self, address: Size) -> Bool {
  proved require address < @space.top

  @space.holds_reference(address) or @weak.has(address)
}

// The kinds of the 64 words from an address, but for those from `end` on.
inline fn ObjectHeap.kinds_in(self, address: Size, end: Size) -> Kinds {
  proved require address < end <= @space.top

  wanted = bits.through(min(end - address, block_words) - 1)
  Kinds {
    ordinary: @space.references_from(address) & wanted,
    weak: @weak.bits_from(address) & wanted,
  }
}

// Turns numbers into references to the addresses that they hold.
inline fn ObjectHeap.put_kinds(edit self, address: Size, kinds: Kinds) {
  @space.add_references(address, kinds.ordinary)
  @weak.add_bits(address, kinds.weak)
}

// Every reference from a caller is checked here.
inline fn ObjectHeap.address_of(self, ref: Ref) -> Size fails Misuse {
  if ref.collections != @collections or ref.address >= @space.top { fail :stale_reference }
  ref.address
}

// Returns the address at an offset from a reference, if it's in the same object.
inline fn ObjectHeap.field(self, ref: Ref, offset: Int) -> Size fails Misuse {
  address = @address_of(ref)
  if not @space.is_in_object(address, offset) { fail :outside_object }
  address + offset
}
